# When to Look Again

`lookagain` is a Linux daemon for volunteers who preserve websites, and who can't capture every page every day. You give it pages to watch, a command that captures a page, and a budget of captures for any 24 hours. It learns how often each page changes, and spends the budget where it's likely to find something new. It leaves a pause between visits to a site, and puts sites that are closing first.

## Try it
Build it with `stet release -o out/lookagain`, and put the folder out/ on your PATH. Then run this in an empty folder. It takes about 20 seconds, and uses a stand-in for the capture command, so it needs no network.

```sh
cat > stand-in <<'END'
#!/bin/sh
echo "Visitors: $$"
case $1 in */news) date ;; */gone) exit 1 ;; *) echo "About us" ;; esac
END
chmod +x stand-in

lookagain serve --state state --capture ./stand-in --budget 200 --pause 1s --shortest 2s --longest 5s &
sleep 1
lookagain add https://choir.example/news https://choir.example/about --ignore 'Visitors: *'
lookagain add https://allotments.example/gone
lookagain closing allotments.example 2030-06-30
sleep 20
lookagain report
lookagain overdue
kill $!
```

The report shows that the news page changed at every visit, and that the about page never did, since its visitor counter is ignored. The allotments page always fails, so it's on the overdue list.

With the usual settings, a page's entry in the report looks like this:

    https://choir.example/news
      interval  12h, because it has an even chance of changing in 12h
      evidence  changed in 1 of 1 comparison, over 1d
      site      choir.example, with a pause of 1m
      captured  13h 15m ago
      next      overdue by 1h 15m: the budget is spent, and has room again in 10h 45m
      ignoring  Visitors: *

## Running it on real sites
**The capture command** gets the URL as its one argument, archives the page however you like, and prints what's to be compared. The simplest is a script that runs `curl --silent --show-error --fail --globoff "$1"`. A capture has failed unless the command exits with 0, prints a line that's neither blank nor boilerplate, stays within `--timeout` and `--max-bytes`, and leaves no process behind. The command should leave descriptor 3 open, which holds the lock on its site.

**The socket** is `--socket`, or `$LOOKAGAIN_SOCKET`, or ./lookagain.sock. Anyone who may write to it can use every command, and so have the capture command run on any URL. **They can also read captures,** with `changes`. That includes anything that the capture command can reach and they can't, such as a page on your own network or behind its login. The socket's mode follows the umask, so to share it with a group, start the daemon under `umask 007` with the socket in that group's setgid folder. Other programs can send it a line of JSON, as src/protocol.stet describes.

**The state folder** holds all that the daemon has learned. Each page's last two successful captures are in kept/, uncompressed. So allow twice a page's size on disk, which is at most 2 MiB a page, and 4 GB for 100,000 pages of 20 KB. No capture starts while that disk is full. `remove` deletes a page's captures, and the daemon deletes any other file that it finds in kept/.

## Commands
| Command | What it does |
|-|-|
| `serve --state FOLDER --capture PROGRAM --budget N` | Runs the daemon. `serve --help` lists its other settings |
| `add URL... [--ignore PATTERN]...` | Starts watching pages |
| `remove URL...` | Stops watching pages |
| `now URL...` | Asks for pages to be captured as soon as they can be |
| `ignore URL [PATTERN...]` | Replaces a page's own boilerplate patterns |
| `ignore-site SITE [PATTERN...]` | Replaces the patterns that apply to all of a site's pages |
| `pause SITE [DURATION]` | Gives a site its own pause, or the usual one again |
| `closing SITE [YYYY-MM-DD]`, `staying SITE` | Announces that a site is closing, or takes that back |
| `report [URL...]` | Explains each page's interval |
| `overdue` | Lists the pages that are past their time, and what each is waiting for |
| `noisy` | Lists the pages whose last five comparisons all found a change |
| `changes URL` | Shows the lines that differ between a page's last two captures |

The exit code is 1 if a request is refused or the daemon can't start, 2 for a bad command line, and 3 if the daemon doesn't answer or its answer can't be printed.

### Ignoring boilerplate
A line such as a visitor counter makes a page look changed at every visit, so the page takes more and more of the budget. `noisy` finds such pages, and `changes` shows the line that does it:

    $ lookagain noisy
    https://choir.example/about  every 1h
    https://choir.example/news   every 1h
    $ lookagain changes https://choir.example/about
    - Visitors: 41
    + Visitors: 42

Give a pattern for that line to the whole site, or to one page with `ignore`. Each of those replaces the list that was there, so give the old patterns again too. `changes` goes by the patterns as they are now, so you can check a pattern at once:

    $ lookagain ignore-site choir.example 'Visitors: *'
    choir.example (2 pages) has 1 pattern
    $ lookagain changes https://choir.example/about
    no change

A pattern matches a whole line, apart from the spaces around it. `*` stands for anything, `?` for one character, and `\` makes the next one literal. Keep a pattern narrow: if it leaves only blank lines of both captures, `changes` prints `nothing but boilerplate`. That doesn't make the page due, and its next capture fails if it's swallowed too.

A page's patterns are its own and its site's together. A report lists a site's under the first of its pages that it shows, and each later one has the line `ignoring  the whole site's patterns, as above`.

A page whose patterns change keeps its last capture, and the next one is compared with that under the new patterns, if it was kept. Its comparisons are dropped, and its interval goes back to a day, unless patterns were only added and no comparison had found a change.

### Asking for a capture now
If you know better than the estimate, `now` has a page captured as soon as it can be:

    $ lookagain now https://choir.example/news
    asked for https://choir.example/news

It answers at once. The page is due from then, if it wasn't already, and goes ahead of the backlog in the order that pages were asked for. It doesn't wait for `--shortest`, the delay after a failure or the even pace that's described below. It does wait for its site's pause, the budget and `--jobs`, and unless its own site is closing, for any closing site's page that's ready. Meanwhile its entry in the report has a line like `asked     5m ago`.

The jump is good for one try, and asking again before that try changes nothing. If the try fails, the page stays overdue, and is tried again like any other that has failed. `remove` forgets the request, and changing patterns or restarting the daemon doesn't.

## How it chooses
- A page is due once it has an even chance of having changed, going by its last 20 comparisons. That interval starts as a day, and stays between `--shortest` (an hour) and `--longest` (30 days).
- When several pages are due, those that are asked for go first, then new ones, and then those most likely to have changed. Once half the budget is in use, or closing sites need all that's left, the rest is spent at an even pace over the day.
- A closing site goes ahead of all others, and gets a quarter of the interval. Each of its pages is also due once after the announcement and once on its last day, provided that `--shortest` has passed since it was captured. The last day is the 24 hours before the closing date begins in UTC, including their first moment.
- A page that fails is retried after `--shortest`, and then twice as long each time, up to `--longest`. After a failure on its site's last day, it waits at most four times `--shortest`.
- The budget that closing sites will need in the next 24 hours is reserved for their pages that are due and aren't waiting out a failure. Other sites only get what the closing sites' pauses won't let them use. On a site's last day, what's needed for its pages that haven't been tried that day goes only to such pages, and not to retries or to a site that closes later. A page that's held back stays overdue, keeps any request, and shows `the budget is kept for a closing site`.

## Limits
**Captures**
- curl needs `--globoff`, or one capture can be many requests, as for a URL with `[1-200]` in it. It also needs `--fail`, or an error page counts as content.
- A page that's really empty, or that a pattern swallows whole, stays overdue.
- A capture of over 1 MiB is compared but isn't kept, so `changes` can't show it.
- A huge capture is read slowly among many small ones, and may time out.
- If both the daemon and the helper process that watches a capture are killed, a capture that outlives them has no time limit.

**Comparing**
- Only a line feed ends a line, so a carriage return alone doesn't. New line endings count as a change. A no-break space or a byte order mark isn't blank.
- `changes` leaves out a changed line whose text is elsewhere in both captures, as when one day in a timetable goes from `open` to `closed`.
- After several quick `now`s, the next real change can shorten a page's interval sharply.

**Addresses**
- `%7e` and `~` make two pages, and addresses that differ only after `#` make one.
- A URL, site or pattern has to be UTF-8. Write a Latin-1 `é` as `%E9` in a URL, and as `?` in a pattern.

**The budget and closing sites**
- `closing` with no date erases any date that the site had.
- A closing site can take the whole budget, even after its date, until you run `staying`.
- Asking for many pages with `now` can spend the day's budget at once, apart from what's reserved for closing sites.
- Nothing is reserved for pages that aren't due yet, so other sites may have spent the budget by the time that a closing is announced or a last day begins.
- The reserve reckons that captures succeed and take no time, so slow captures can leave some of it unused.

**The machine**
- kept/ can't be a link, though the state folder can.
- A state folder from an older version opens as it is, but a version from before `changes` or `now` may not be able to open it afterwards.
- Setting the date doesn't affect pauses or the budget, except across a reboot, when the date is all there is to go by. A pause can then end, or budget come back, early by as much as the date has moved ahead since the daemon last noted it. It notes a change of over a second within a minute, and when it's stopped. If the machine boots with a date that's behind, pages fall due late by up to the time that it was off. Where /proc isn't mounted, every restart counts as a reboot.

**Size and speed**
- With 100,000 pages of 20 KB on one site, a full report takes under a second, and `changes`, `noisy` and `ignore-site` take under half of one. One `now` for all of them takes under 2 seconds. Removing them all takes about 10 seconds, in which the daemon answers nobody.
- The daemon needs under 200 MB for those pages, even if their site has 16 patterns of 50 bytes, or one of 30 KB. Each page's own patterns add to that, and many requests together can store more patterns than fit in memory.
- The daemon answers nobody while it compares a capture. For 64 MiB and 20 ordinary patterns, that's up to 4 seconds. Very short patterns are slower: 60 MiB of one-letter lines, under 20 patterns like `*b*`, takes about 20 seconds in an ordinary build.

## What's proved, and what's only tested
The compiler proves these for every input, assuming that the machine's uptime never goes back:
- **Sites and the budget.** No capture command runs until its start is saved in the daemon's record. In that record, a site never has two captures at once or has its pause cut short, and no 24 hours have more starts than the budget, so long as `--budget` stays the same. Which site a URL belongs to, and that a capture's processes are all gone when it's recorded as ended, are only tested.
- **Failures.** A failed capture never counts as evidence about a page, and never changes when the page is due. Gathering a command's exit code and output is only tested.
- **Intervals.** A capture that finds no change never shortens a page's interval. The estimate itself, and matching and comparing lines, are only tested.
- **Overdue pages.** The daemon's answer to `overdue` has a line for every page that's due. The rest of what the reports say is only tested.
- **Closing sites.** A site that's staying is never chosen ahead of a closing site's page that's ready, and is never given the budget that's reserved for closing sites. That their pages are then captured in time is only tested.
- **Requests.** The daemon only says that it has made a change once it has saved that change. A request from `now` lasts until a capture of its page starts, or the page is removed.
- **Changes.** `changes` only compares files that match the checksums of the page's last two successful captures. Which lines it prints is only tested.

The proofs say which captures may start, but not that a page does get captured. So it's only tested that the daemon wakes in time, runs the command with the right URL and limits, and loses no try in a clean stop. The same goes for the socket, the client, and that pauses, the budget and saved changes outlast a restart or a power cut. `stet prove --list-claims` lists every claim, including finer ones that aren't given here.

Some things are checked as the daemon runs. It stops with a panic if it picks a capture that its record doesn't allow, if a site gets a second process, or if a capture ends that wasn't running. The limits in package.stet say which files, socket and program it may use.

## Working on it
`stet prove --thorough` proves the claims, and `stet test --thorough --scripts` runs the tests. NOTES.md has the rules that must always hold, and the finer ones that this page leaves out.

Each .tests file in src/ is named for its module or its subject, apart from machine.tests, world.tests and samples.tests, which hold shared helpers. Many of the tests run the real daemon on a simulated machine. There it's compared with plain models on generated requests and restarts (model.tests and history.tests), and is put through crashes, power cuts and failing disks (faults.tests). The scripts in test/ try the built program with real processes, kills, 64 clients at once and the largest inputs.
