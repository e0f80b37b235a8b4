# Reviews
Bugs 1 to 4 below have since been fixed. NOTES.md and README.md say what holds today.

## 2027-01-08, at bdd823d

### Bugs, worst first

**1. A daemon that has been told to stop still uses up the tries that `now` asked for, and never runs them.**
- *Input:* Serve with `--jobs 1 --pause 0s` and an ample budget. Add A, and let it be captured. Add B, with the 20 patterns `*Visit 0*` to `*Visit 19*`. B's command waits, and then prints 600,000 copies of the line `some ordinary line of a page here` (20 MB). While it waits, run `now A`. Send the daemon SIGTERM 0.2 s after B's command ends, while it's comparing B, and then start it again.
- *Right answer:* A is still asked for, and is captured at once. The ticket and rule 12 say that a page "doesn't lose its try, even if the daemon restarts before it starts". NOTES.md excepts a try that a shutdown cuts off, but this one hadn't begun: just after the signal, the journal was byte for byte as `now A` had left it.
- *What it did,* in 5 runs of 5: The command was never run for A's try. A had lost its `asked` line, and had `failures  1 in a row … the daemon was stopped` and `it failed, and can be tried again in 59m 59s`. The budget was charged for it. The usual delay after a failure applies, so a page that had failed before waits longer, up to `--longest`.
- *It needs no large capture:* With 100,000 pages, four of them asked for and ready, send SIGTERM as soon as a starting daemon logs `watching`. All four lost their tries, and no command ran.

**2. Captures that find no change can make a page look 33 times busier.**
- *Input,* with the usual settings, on the simulated machine of src/machine.tests: A page prints `News`, and a day later `hello`. Its interval is 12h. Run `now` for it twice, five minutes apart. It prints `hello` both times.
- *Right answer:* About 12h still, or a little more. README.md says that a page is due once it has an even chance of having changed, and the only new evidence is that it hasn't changed.
- *What it did:* The first `now` gave 12h 3m. The second gave `interval  1h, because it has an even chance of changing in 21m 43s`, beside `changed in 1 of 3 comparisons, over 1d`. The report's demand went from 2 to 24 captures a day. The page then took three captures in 12 hours in place of one, and its interval had only got back to 8h 55m.

**3. A URL that isn't UTF-8 is silently turned into another address.**
- *Input:* `lookagain add $'http://a.org/caf\xe9'`, as `xargs` would pass it from a Latin-1 list of an old site's links.
- *Right answer:* Watch `http://a.org/caf%E9`, or refuse the request, since one with any mistake in it is refused whole.
- *What it did:* It printed `watching http://a.org/caf%F4%8F%BB%A9`, exited with 0, and ran the capture command on that address, which nobody gave it.
- *Likewise for a pattern:* A Latin-1 page has the line `Besucherz\xe4hler: 41`. `ignore URL $'Besucherz\xe4hler: *'` answers `has 1 pattern`, but never matches that line, though the report shows `ignoring  Besucherz�hler: *` and `changes` shows `+ Besucherz�hler: 42`. It should match, or be refused. `Besucherz?hler: *` is the way round it.

### For the owner to decide
I saw each of these happen. README.md or NOTES.md already names those in this first list.
- **`now` can cost a closing site its pages.** With `--budget 20`, a closing site of 10 new pages and one `now` for 20 other pages, the closing site had 1 page captured in 23 hours.
- **So can a dead site.** With `--budget 100` and two sites of 50 pages on their last day, one dead and one with a pause of 20m, the live one had 6 captured.
- **A closing site can hold up `now` without end,** even years past its date. With `--budget 10`, and 60 pages with no pause on such a site, a request was still waiting after 5 days.
- **A restart during a try can leave a page worse off than if nobody had asked.** A page with six failures had 1h left to wait. After `now`, and a clean restart a second into the try, it had 2d 15h.
- **The daemon deletes what it doesn't know in kept/, and logs nothing of it.** Its very first start deleted a kept/choir.warc that was already in the `--state` folder. With the journal's files gone, it starts empty and deletes every kept capture.
- **One bad lock file holds up every site,** even after that site's page is removed.
- **One small request can make the report take any amount of memory.** A 30 KB pattern for a site of 10,000 pages made it take 600 MB.
- **A reboot with the date two days ahead** ended a 5h pause and gave the budget back at once.

Neither file names these:
- **kept/ can't be a link to a bigger disk.** All captures then go on hold with `it can't be saved now`, and `changes` says that there aren't two captures. Only the log says why. The whole state folder can be a link.
- **The ordinary backlog can spend the budget while a page that's asked for is in its site's pause.** With `--budget 4` and a pause of 13h, its wait became 24h.
- **A shutdown can throw away a capture that had finished.** SIGTERM 15 ms after a command had printed 1 MB and ended left that page as failed.
- **The daemon's own limits count as a page's failure.** Under `--timeout 3s`, a capture that takes 1 s `timed out` while the daemon compared another of 30 MB. With `--jobs 500` and 1,024 open files allowed, 165 of 500 pages failed with `too many files are open`.
- **A change of line endings alone counts as a change,** which `changes` shows as `- a` and `+ a`.

### What else I tried, and found right
- About 55 odd URLs, extreme dates and pauses, empty lists, and malformed JSON.
- 45 seconds of random `now`, `remove`, `add`, `ignore` and `changes`, with failing captures and 74 kills and restarts. No site had an overlap or a short pause, exactly the budget was used, and `changes` only showed the right page's lines.
- Commands that flood either stream, ignore SIGTERM or stop themselves, among good ones.
- A journal that was cut short, emptied or damaged, a state folder replaced while in use, and a second daemon on the same socket. Each was refused or logged.
- `changes` with CR LF, escapes, reordered lines, swallowed captures, and 1 MiB and a byte more.
- `now` for 100,000 pages on 5,000 sites, and a kill while they waited. With captures running flat out, an ordinary build took 2.6 s to answer that and 5.7 s for a full report. Idle, they took 0.2 s and 0.3 s.

### What the claims allow
All 149 claims were still proved in a scratch copy with these seven slips in it at once:
- A start is saved and charged, but its command is never run.
- The command is given only the start of its URL.
- `--timeout` is multiplied by 100.
- A URL's query is replaced by its length, so that different pages become one.
- The daemon doesn't look at the schedule again after a request.
- A hold for the disk lasts 125 days.
- The ledger counts each running capture twice, and so refuses some that the budget has room for.

## 2027-01-08, a second look, at 5c64e75
The code hasn't changed since the review above, so I didn't try its three bugs again.

### Bug

**4. Sites that are staying spend the budget that a closing site needs, and half of its pages are never captured.** It takes no `now` and no failure.
- *Input,* on the simulated machine of src/machine.tests, where every capture succeeds in 10 s: Start at 2030-06-29 00:00 UTC with `--budget 100`. Run `pause choir.example 15m` and `closing choir.example 2030-06-30`. Add 90 pages of that site, and 100 pages that each have a site of their own. Wait 23h 59m.
- *Right answer:* All 90 are captured. They fit in the budget, and in the day: without the other 100 pages, all 90 were. SPEC.md gives closing sites priority, and README.md says that "other sites leave it the budget it needs while it has its pause". NOTES.md excepts `now` and other closing sites, but not the ordinary backlog.
- *What it did:* It captured 45 of the 90, and gave 55 captures to sites that are staying. A minute before the closing date, the last page had `captured  not yet` and `the budget is spent`. With a pause of 14m in place of 15m, it captured all 90.
- *The usual pause is enough:* With `--budget 1500`, the usual 1m, 1,000 closing pages and 1,000 others, it captured 510 of the closing pages.
- *In the built program,* in five minutes: With `--budget 2000` and the usual pause, use up 1,990 with `now`. Announce a site as closing tomorrow, and add 10 pages of it and 10 of other sites. The last 10 captures went to each kind in turn, and 5 closing pages were left with `the budget is spent, and has room again in 23h 53m`.

### For the owner to decide
I saw each of these happen. README.md or NOTES.md gives the rule behind those in this first list.
- **A site that closes next year can cost one that closes tomorrow its pages.** With `--budget 100`, the usual pause and 90 new pages on each, the one on its last day had 50 captured (simulated).
- **A second `closing SITE` with no date erases the date,** and with it the visit on the last day. The answer is just `is closing`.
- **A capture that began before a closing was announced counts as the visit after it.** One that had printed its page 4 minutes before the announcement, and ended a minute after, left the page not due for 6h (simulated). `now` doesn't count such a capture, since it may have missed the news.
- **Addresses like `/#!/news` lose their fragment,** so all the pages of such a site become one.

Neither file names these:
- **`changes` can hide a real change behind a counter.** A timetable went from `Mon`, `open` to `Mon`, `closed`, and other days had both words. `changes` printed only the counter's two lines. An earlier ticket asked for that, but README.md says that it shows "the lines that differ".
- **A large capture is read very slowly while many small ones are being made.** `cat` of 40 MB took 0.2 s alone, and 36 s among 100,000 new pages on 5,000 sites. Under `--timeout 20s` it `timed out`, and that counted as the page's failure.
- **A capture that gets away has no time limit.** I killed the daemon and the capture's stet-exec process, and restarted it with `--timeout 3s --jobs 1`. The page showed `being captured now`, and held up another site, until its command ended by itself after 25 s. Nothing was logged meanwhile.
- **With `curl --fail "$1"`, as README.md suggests, one capture can be any number of requests.** `add 'http://HOST/p[1-200]'` sent 200, with no pause, for 1 of the budget. README.md doesn't mention curl's `--globoff`.
- **A line with only a no-break space or a byte order mark isn't blank.** So a capture with just that and boilerplate succeeds, and counts as unchanged. In front of a counter, either one keeps `Visitors: *` from matching, and can't be seen in `changes`.
- **A carriage return alone doesn't end a line.** `Visitors: *` swallowed `Visitors: 2\rConcert cancelled`, and `changes` said `no change`.
- **`%7ea` and `~a`, or `%c3%a9` and `%C3%A9`, are two pages,** each with its own share of the budget.

### What else I tried, and found right
- 12,000 generated URLs. Each of the 6,858 that were accepted could be named by the spelling that was printed for it, and so could its site.
- State folders written by real builds of 079fa30 and b8f4fc8, small and after 7 MB of changes, and killed during a capture. Their comparisons, pauses and closings came through, and `now` and `changes` worked.
- Extreme `serve` settings, and a kill and a restart after each of 17 odd `pause`, `closing`, `staying` and `ignore` requests.
- What a capture command inherits: the daemon's variables and PATH, and no descriptor but its streams and its lock.
- The program's file replaced while it ran, a plain file where the socket goes, a folder in kept/, and a page removed during its capture.
- A capture command that runs `now` on its own page. It stopped at the budget.
- With 100,000 pages: 2,000 `ignore-site` requests at 15 ms each, a restart after them in under a second, and no measurable CPU time when idle.

As the issue asked, I didn't check what README.md calls proved.
