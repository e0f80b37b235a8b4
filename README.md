# When to Look Again

`lookagain` is a Linux daemon for people who preserve websites. It learns how often each watched page changes, and spends a daily budget of captures where they're likely to find something new.

## Try it
Build it with `stet release -o out/lookagain`, and put that folder on your PATH. Then, in an empty folder:

```sh
cat > stand-in <<'END'
#!/bin/sh
echo "Visitors: $$"
case $1 in */news) date ;; */gone) exit 1 ;; *) echo "About us" ;; esac
END
chmod +x stand-in

lookagain serve --state state --capture ./stand-in --budget 200 --pause 1s --shortest 2s --longest 5s &
sleep 1
lookagain add https://choir.example/news https://choir.example/about --ignore 'Visitors: *'
lookagain add https://allotments.example/gone
lookagain closing allotments.example 2030-06-30
sleep 20
lookagain report
lookagain overdue
kill $!
```

With the usual settings, a page's entry in the report looks like this:

    https://choir.example/news
      interval  12h, because it has an even chance of changing in 12h
      evidence  changed in 1 of 1 comparison, over 1d
      site      choir.example, with a pause of 1m
      captured  13h 15m ago
      next      overdue by 1h 15m: the budget is spent, and has room again in 10h 45m
      ignoring  Visitors: *

## Finding and marking a counter
A visitor counter makes a page look changed at every visit, so the page takes more and more of the budget. `noisy` finds such pages, and `changes` shows the line that does it:

    $ lookagain noisy
    https://choir.example/about  every 1h
    https://choir.example/news   every 1h
    $ lookagain changes https://choir.example/about
    - Visitors: 41
    + Visitors: 42

Mark that line for the whole site, or for one page with `ignore`. Each of those replaces the list that was there, so give the old patterns again too. `changes` goes by the patterns as they are now, so you can check a pattern at once:

    $ lookagain ignore-site choir.example 'Visitors: *'
    choir.example (2 pages) has 1 pattern
    $ lookagain changes https://choir.example/about
    no change

A page whose patterns change keeps its last capture, and the next one is compared with that under the new patterns, if it was kept. Its comparisons are dropped, and its interval goes back to a day, unless patterns were only added and no comparison had found a change. Keep a pattern narrow: if it leaves only blank lines of both captures, `changes` prints `nothing but boilerplate`. That doesn't make the page due, and its next capture fails if it's swallowed too.

## Asking for a capture now
If you know better than the estimate, `now` has a page captured as soon as it can be, and keeps its history:

    $ lookagain now https://choir.example/news
    asked for https://choir.example/news

It answers at once. The page is due from then, and goes ahead of the backlog, in the order that pages were asked for. It doesn't wait for `--shortest`, the delay after a failure or the even pace. It does wait for its site's pause, the budget and `--jobs`, and unless its own site is closing, for any closing site's page that's ready. Meanwhile its entry in the report has a line like `asked     5m ago`.

The jump is good for one try, which a restart doesn't lose before it starts. A clean stop never uses it up without running the command. Asking again until then changes nothing, and a capture that was already running isn't that try. If the try fails, the page stays overdue, and is tried again like any other that has failed. `remove` forgets the request, and changing patterns doesn't.

Since `now` skips the even pace, asking for many pages can spend the day's budget at once, apart from what's kept for closing sites.

## Commands
| Command | What it does |
|-|-|
| `serve --state FOLDER --capture PROGRAM --budget N` | Runs the daemon. `serve --help` lists its other settings |
| `add URL... [--ignore PATTERN]...` | Starts watching pages |
| `remove URL...` | Stops watching pages |
| `now URL...` | Asks for pages to be captured as soon as they can be |
| `ignore URL [PATTERN...]` | Replaces a page's own boilerplate patterns |
| `ignore-site SITE [PATTERN...]` | Replaces the patterns that apply to all of a site's pages |
| `pause SITE [DURATION]` | Gives a site its own pause, or the usual one again |
| `closing SITE [YYYY-MM-DD]`, `staying SITE` | Announces that a site is closing, or takes that back |
| `report [URL...]` | Explains each page's interval |
| `overdue` | Lists the pages that are past their time, and what each is waiting for |
| `noisy` | Lists the pages whose last five comparisons all found a change |
| `changes URL` | Shows the lines that differ between a page's last two captures |

A page's patterns are its own and its site's together. A report lists a site's under the first of its pages that it shows, and each later one has the line `ignoring  the whole site's patterns, as above`. A pattern matches a whole line, apart from the spaces around it. `*` stands for anything, `?` for one character, and `\` makes the next one literal. A command with a URL, site or pattern that isn't UTF-8 is refused whole, so write a Latin-1 `é` as `%E9` in a URL, and as `?` in a pattern. The exit code is 1 if a request is refused or the daemon can't start, 2 for a bad command line, and 3 if the daemon doesn't answer or its answer can't be printed.

**The capture command** gets the URL as its one argument, archives the page however you like, and prints what's to be compared. It has failed unless it exits with 0, prints a line that's neither blank nor boilerplate, stays within `--timeout` and `--max-bytes`, and leaves no process behind. So pass `--fail` to curl, or an error page counts as content. A page that's really empty, or that a pattern swallows whole, stays overdue. It should leave descriptor 3 open, which holds the lock on its site.

**The socket** is `--socket`, or `$LOOKAGAIN_SOCKET`, or ./lookagain.sock. Anyone who may write to it can use every command, and so have the capture command run on any URL. **They can also read captures,** with `changes`. That includes anything that the capture command can reach and they can't, such as a page on your own network or behind its login. The socket's mode follows the umask, so to share it with a group, start the daemon under `umask 007` with the socket in that group's setgid folder. Other programs can send it a line of JSON, as src/protocol.stet describes.

**The state folder** has each page's last two successful captures in kept/, uncompressed, unless they're over 1 MiB. So allow twice a page's size on disk, which is at most 2 MiB a page, and 4 GB for 100,000 pages of 20 KB. No capture starts while that disk is full. `remove` deletes a page's captures, and the daemon deletes any other file that it finds in kept/. A folder from a version that kept no captures opens as it is, and so does one from before `now`, but those versions may not be able to open it afterwards.

## How it chooses
- A page is due once it has an even chance of having changed, going by its last 20 comparisons. That interval starts as a day, and stays between `--shortest` (an hour) and `--longest` (30 days). A capture that finds no change never shortens it.
- When several pages are due, those that are asked for go first, then new ones, and then those most likely to have changed. Once half the budget is in use, or closing sites need all that's left, the rest is spread evenly over the day.
- A closing site goes ahead of all others, and gets a quarter of the interval. Each of its pages is also due once after the announcement, and once on the day before it closes.
- A page that fails is retried after `--shortest`, and then twice as long each time, up to `--longest`. After a failure on its site's last day, it waits at most four times `--shortest`. That day is the 24 hours before the closing date begins in UTC, including their first moment.
- The budget that closing sites will need in the next 24 hours is kept for them, for their pages that are due and aren't waiting out a failure. No site that's staying can take it, even through `now`. On a site's last day, what's needed for its pages that haven't been tried that day goes only to such pages, and not to retries or to a site that closes later. A page that's held back stays overdue, keeps any request, and shows `the budget is kept for a closing site`.
- That reckons that captures succeed and take no time, and counts on budget that's back by the time that a site's pause allows each one. So other sites still get what a closing site's pause won't let it use. It has two limits. Pages that fall due later aren't foreseen, so other sites may have spent the budget by the time that a closing is announced or a last day begins. And slow captures can leave budget unused, since it's kept for more than they get through.

## What's proved
Each part is followed by where its proof stops. What lies beyond is only tested. The *journal* is the file in which the daemon saves each change, and a capture *starts* when its start is saved there.

The proofs assume that the machine's uptime never goes back. They say which captures may start, but not that a page does get captured. So these are only tested, for every part: that the daemon wakes in time and carries on after disk trouble, that all of the budget can be used, and that a start goes on to run the command, with the right URL and limits.

**Pauses and the budget**
- The ledger, which is the daemon's record of visits, never lets two captures overlap on one site, never cuts a pause short, and never grants more than the budget in any 24 hours. That holds whatever volunteers add, remove or announce, for as long as `--budget` stays the same.
- Every run of the capture command has first been granted by the ledger, and saved in the journal. The ledger goes by `--budget`, and by the site's own pause or else `--pause`. No request can alter its record.
- A capture is only saved as ended once its site's lock is found free, or the lock's file is gone.
- *Only tested:* which site a URL belongs to, that each site has a lock of its own, and that a capture's processes hold it until they're all gone.

**Requests**
- A request that's accepted makes just the change that it asks for. A site's pause, its patterns and its closing only change when they're set, and a page only when it's named, its site's patterns are set or its own capture starts or ends. Adding a page again leaves it alone.
- The daemon only says that a change is made once it's in the journal, and only says that none is needed while the journal is in order. A refusal leaves the running daemon's state as it was. An `add`, `ignore-site`, `pause`, `closing`, `staying` or `now` with no mistake in it is only refused if it can't be saved, or if its patterns are over the limit. No request stores more than 128 MiB of patterns.
- *Only tested:* that a good `remove`, `ignore`, `report`, `changes` or `noisy` is accepted, which page a URL names, the socket, and the client, including its refusal of what isn't UTF-8.

**Restarts**
- Replaying an entry of the journal makes the same change, at the same time, as when it was written.
- The daemon's time goes by the uptime, whatever the date says. It resumes no earlier than the saved time that it's given.
- *Only tested:* that every entry and checkpoint comes back in order, that the time resumes from the last of them, and how a reboot is bridged. So that pauses, the budget and saved changes outlast a restart is tested as a whole, and only proved in these parts.

**Failures**
- A capture succeeds exactly when its command exits with 0, and its output is complete, isn't found too large, and has a line that's neither blank nor boilerplate. That goes by the page's patterns when the result is saved. One that the journal shows as cut off, or whose site couldn't be locked, has failed.
- A result goes to the page that was being captured. A failure changes no page's evidence, and doesn't move the time that the page is due. A page only counts as unchanged when two successful captures had the same fingerprint.
- *Only tested:* gathering a command's exit code and output, boilerplate matching and fingerprints.

**Intervals**
- A successful capture that doesn't find a change never shortens its page's interval, whether that came from comparisons or the first guess.
- *Only tested:* the estimate itself, and so that a change can shorten the interval.

**Patterns and kept captures**
- If a page's own and its site's patterns together stay the same set, nothing else about it changes. Otherwise it keeps its last captures and their time. Its comparisons are dropped, unless patterns were only added and no comparison had found a change. Its failures are kept, unless the latest was for printing nothing but boilerplate.
- A fingerprint isn't compared once its page's patterns have changed. Any comparison is then with the kept capture, and both sides go by the patterns as they stand.
- A page has on record the SHA-256 of each of its last two successful captures that was kept, and a failure replaces neither. `changes` only compares bytes that match those two, under the page's patterns as they are now.
- *Only tested:* that a kept capture is still there to be read, also after a crash, that `remove` deletes it, which lines `changes` prints, and which pages `noisy` lists.

**Asking for a capture**
- `now` leaves each page that it names with a request waiting, and changes nothing else about it. Asking again doesn't change a waiting request's time or its place in the queue. Closing sites aside, a new request goes behind those of all earlier commands.
- A request waits until a capture of its page starts or the page is removed, whatever other captures end or patterns change. That start uses it up, even if the command is then never run, and only `now` makes another.
- The page is due from when it was asked for, or from its usual time if that's sooner. Neither the start of its try nor a failure moves that.
- While its request waits, the page is ready exactly when its site, the budget, `--jobs` and the disk allow a capture, and the budget isn't kept for other pages. It's then only passed over for a page that was asked for no later, or for a closing site when its own is staying.
- *Only tested:* that a request outlasts a restart, that a clean stop only uses one up if the command was run, the order of the pages in one `now`, the answer and the `asked` line.

**The overdue list**
- The scheduler's list has exactly the pages that are due, which includes any that has had no successful capture for `--longest`. The text that answers `overdue` has a line for each of them, whatever it's waiting for.
- *Only tested:* that the text has no other lines, their order, and the wording of all the reports.

**Closing sites**
- The daemon only starts what the scheduler has just chosen. That never passes over a closing site's page that's ready in favor of a site that's staying, and never waits while it finds a page ready.
- A closing site's page is ready exactly when it's due, isn't waiting to be tried again, its site, the budget, `--jobs` and the disk allow a capture, and the budget isn't kept for other pages' last-day tries. The announcement makes it due, once `--shortest` has passed since its last capture.
- A page that's due and last failed on its site's last day stops waiting to be tried again within four times `--shortest` of that failure.
- A page of a site that's staying is only ready, even if it's asked for, if one more capture would leave room, at every moment of the next 24 hours, for all that closing sites' pauses would let them start by then. That counts each of their pages that's due and isn't waiting out a failure, but not one that's being captured unless it has been asked for again. Pages that haven't had their last day's try have the same protection from all other pages. The budget is only said to be kept when one of those two rules calls for it.
- *Only tested:* the exact delays after failures, that the scheduler is given the right date, when a last day begins and ends for that budget, that the last day makes a page due, the pacing, that the budget that's kept does get those pages captured on time, and the rest of the order.

## What's checked as it runs
The daemon stops with a panic if the schedule picks a capture that the ledger refuses, if a site gets a second process, or if a capture ends that wasn't running. The limits in package.stet say which files, socket and program it may use.

## How it's tested
- The daemon is compared with a plain record of requests and visits, on generated requests, restarts and changes of date (src/model.tests), and with a plain record of captures and patterns (src/history.tests).
- Closing sites' pages are tried at the same times with and without rivals for the budget, on generated sites, pauses and earlier spending (src/schedule.tests).
- It's run through simulated crashes, power cuts and failing disks (src/faults.tests), and with real processes, kills, stops at random moments and 64 clients at once (test/).
- With 100,000 pages of 20 KB on one site, a full report takes under a second, `changes`, `noisy` and `ignore-site` take under half of one, and the daemon under 200 MB. Removing all those pages at once takes about 10 seconds, in which it answers nobody.
- One `now` for 100,000 pages is answered in under 2 seconds.
- Each page's own patterns add to that memory. A site's are stored once and reported once, so the daemon stays under 200 MB with 16 of 50 bytes, or with one of 30 KB. Many requests together can store more patterns than fit in memory.
- The daemon answers nobody while it compares a capture. For 64 MiB and 20 ordinary patterns, that's up to 4 seconds. Very short patterns make a huge capture slow to compare: 60 MiB of one-letter lines, under 20 patterns like `*b*`, takes about 20 seconds in an ordinary build.

Setting the date doesn't affect pauses or the budget. But across a reboot the date is all there is to go by, so a pause can end, or budget come back, early by as much as the date has moved ahead since the daemon last noted it. The daemon notes a change of over a second within a minute, and when it's stopped. If it starts after a reboot with a date that's behind, pages fall due late by up to the time that it was down. Where /proc isn't mounted, every restart counts as a reboot.
