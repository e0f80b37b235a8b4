# When to Look Again

`lookagain` is a Linux daemon for people who preserve websites. It learns how often each watched page changes, and spends a daily budget of captures where they're likely to find something new.

## Try it
Build it with `stet release -o out/lookagain`, and put that folder on your PATH. Then, in an empty folder:

```sh
cat > stand-in <<'END'
#!/bin/sh
echo "Visitors: $$"
case $1 in */news) date ;; */gone) exit 1 ;; *) echo "About us" ;; esac
END
chmod +x stand-in

lookagain serve --state state --capture ./stand-in --budget 200 --pause 1s --shortest 2s --longest 5s &
sleep 1
lookagain add https://choir.example/news https://choir.example/about --ignore 'Visitors: *'
lookagain add https://allotments.example/gone
lookagain closing allotments.example 2030-06-30
sleep 20
lookagain report
lookagain overdue
kill $!
```

With the usual settings, a page's entry in the report looks like this:

    https://choir.example/news
      interval  12h, because it has an even chance of changing in 12h
      evidence  changed in 1 of 1 comparison, over 1d
      site      choir.example, with a pause of 1m
      captured  13h 15m ago
      next      overdue by 1h 15m: the budget is spent, and has room again in 10h 45m
      ignoring  Visitors: *

## Commands
| Command | What it does |
|-|-|
| `serve --state FOLDER --capture PROGRAM --budget N` | Runs the daemon. `serve --help` lists its other settings |
| `add URL... [--ignore PATTERN]...` | Starts watching pages |
| `remove URL...` | Stops watching pages |
| `ignore URL [PATTERN...]` | Replaces a page's boilerplate patterns, and starts learning it afresh |
| `pause SITE [DURATION]` | Gives a site its own pause, or the usual one again |
| `closing SITE [YYYY-MM-DD]`, `staying SITE` | Announces that a site is closing, or takes that back |
| `report [URL...]` | Explains each page's interval |
| `overdue` | Lists the pages that are past their time, and what each is waiting for |

A pattern matches a whole line, apart from the spaces around it. `*` stands for anything, `?` for one character, and `\` makes the next one literal. The exit code is 1 if a request is refused or the daemon can't start, 2 for a bad command line, and 3 if the daemon doesn't answer.

**The capture command** gets the URL as its one argument, archives the page however you like, and prints what's to be compared. It has failed unless it exits with 0, prints something, stays within `--timeout` and `--max-bytes`, and leaves no process behind. So pass `--fail` to curl, or an error page counts as content. It should leave descriptor 3 open, which holds the lock on its site.

**The socket** is `--socket`, or `$LOOKAGAIN_SOCKET`, or ./lookagain.sock. Anyone who may write to it can use every command, and so have the capture command run on any URL. Its mode follows the umask, so to share it with a group, start the daemon under `umask 007` with the socket in that group's setgid folder. Other programs can send it a line of JSON, as src/protocol.stet describes.

## How it chooses
- A page is due once it has an even chance of having changed, going by its last 20 comparisons. That interval starts as a day, and stays between `--shortest` (an hour) and `--longest` (30 days).
- When several pages are due, new ones go first, and then those most likely to have changed. Once half the budget is in use, the rest is spread evenly over the day.
- A closing site goes ahead of all others, and gets a quarter of the interval. Each of its pages is also due once after the announcement, and once on the day before it closes.
- A page that fails is retried after `--shortest`, and then twice as long each time, up to `--longest`.

## What's proved
- The ledger that grants captures never lets two overlap on one site, never cuts a pause short, and never grants more than the budget in any 24 hours, over any history in which time doesn't go back.
- No program is started without a permit, which is good for one run. A permit is only issued once the ledger has allowed it, under the configured budget and that site's pause, and the start has been written to the journal. No request can alter the ledger.
- A run counts as a capture exactly when it's reported to have exited with 0, and its output is complete, not blank and not flagged as too large. Recording a failure changes no page's evidence, and doesn't move the time that the page is due.
- The scheduler's overdue list has exactly the pages that are due, which includes any that has had no successful capture for `--longest`.
- The scheduler never passes over a closing site's page that's ready in favor of a site that's staying, and never waits while it finds a page ready.

## What's only tested
- That the state and the passage of time carry over a restart, and so that pauses and the budget do. The tests include simulated crashes, power cuts, full disks and changes of date, and real kills.
- That a capture's processes are all gone before it counts as ended, and that each result reaches the right page.
- The estimate, boilerplate matching, which site a URL belongs to, when a page is due and ready, the rest of the order, the socket and the wording of the reports.
- Size: with 100,000 pages, a full report takes about a second, and the daemon under 200 MB.

Setting the date doesn't affect pauses or the budget. But across a reboot the date is all there is to go by, so a machine that boots with its date too far ahead can end a pause or regain budget early.
