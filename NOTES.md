# Notes

## Open questions about the spec
- **Does budget come back "in time" if a closing site would have to wait for it?** No. It only counts if it's back by the moment that the site's pause would allow that capture, since the site may be gone later.
- **Which pages "haven't had their try on their site's last day"?** Only those of a site whose last day is under way, with no capture that ended since it began, even one from before the announcement. Their budget is kept for a whole 24 hours ahead, though the day may end sooner. Once it has ended they're like any closing site's pages, so that a site that lingers can't take the budget of one on its last day.

## Rules that must always hold
1. A site never has two captures running at once, even just after a crash.
2. A site gets its whole pause between the end of one capture and the start of the next, even across a restart.
3. No 24 hours ever see more captures started than the budget, failed ones included.
4. A failed capture teaches nothing about a page. It never makes the page look unchanged or up to date.
5. Every page that's past its time is on the overdue list.
6. A page of a closing site that's ready for a capture goes before any page of a site that isn't closing.
7. What the daemon has told me it saved is still there after a crash or a power cut.
8. A capture with nothing in it but boilerplate and blank lines never makes a page look unchanged or up to date.
9. A page that fails on its site's last day may be tried again within four times `--shortest`, and its site's pause and the budget hold as ever. That retry can't take budget that's kept for pages that haven't had their try on their site's last day.
10. `changes` only shows lines of that page's last two successful captures, the same two that the report goes by, even after a crash or a power cut. A failed capture never replaces one.
11. Two captures are only compared under the same patterns, so changing patterns never makes an unchanged page count as changed.
12. A page that I've asked for doesn't lose its try, even if the daemon restarts before it starts.
13. However often I ask before that try, the page jumps the queue only once.
14. A site that's staying never takes budget that's kept for a closing site's due pages, even if I ask for it.
15. A clean stop never costs a page its try unless its command was run.
16. A capture that finds no change never shortens a page's interval.

## Other rules
- The budget holds for any 24 hours, and so for every calendar day everywhere. It doesn't reset at midnight.
- A page that isn't due is left alone, even if there's budget to spare.
- A capture that finds no change gives the page the longer of its new estimate and the one that it had, which may be the first guess. The report shows that as its estimate. One with nothing to be compared with leaves the interval alone. One that finds a change sets it afresh from all of the last 20 comparisons, however close together they were.
- A site is a host name, whatever its case, scheme or port, and with or without `www.`. An IP address is one site however it's written. Two other names for one server count as two sites.
- Volunteers mark boilerplate, with patterns for a page or for a whole site. A page's patterns are its own and its site's together, for every rule.
- `ignore` and `ignore-site` answer with the number of patterns that they were given, even if those are the same as before. Two patterns are the same only if they're spelled the same.
- If a page's patterns stay the same as a set, nothing else about it changes. Otherwise it keeps its last capture and that capture's time. It keeps its comparisons only if patterns were just added and none of them found a change. It keeps its failures unless the latest was `printed nothing but boilerplate`.
- After its patterns change, a page's next successful capture is compared with the last under the patterns as they then stand. If the last wasn't kept, there's no comparison, even if the patterns have changed back. If the last is now all boilerplate, the page has changed.
- The daemon keeps each page's last two successful captures whole. One of over 1 MiB counts as ever, but isn't kept. One that's missing, damaged or can't be read counts as not kept.
- A capture that can't be written to disk waits for room, like any other result.
- `remove` deletes a page's captures before it answers. If that fails, the page is still removed, and the daemon logs why and tries again about once a minute. After a crash, the next daemon deletes them.
- A new pattern that swallows a page's last capture whole doesn't make the page due, so rule 8 goes by the patterns that a capture had when it was saved. `changes` prints `nothing but boilerplate` if neither capture has anything else left but blank lines, even if those differ.
- `changes` counts a blank line as a line. A tab inside a line, and a mark that changes the direction of text, are shown as `�` like any control character.
- `noisy` needs five comparisons to list a page. It orders pages by their exact intervals, which it rounds to show them.
- A reboot trusts the date for how long the machine was off. If the date jumps ahead while the daemon is down, or in the minute before a power cut, a pause can end and budget come back early. If the machine boots with an old date, the time that it was off is lost, and pages fall due that much later.
- A capture counts against the budget from its start until 24 hours after its end, even if its command couldn't be started.
- A capture that a shutdown or a crash cuts off has failed. Its site's pause begins when the next daemon finds its processes gone.
- A capture that's all boilerplate and blank lines, going by the page's patterns when its end is saved, fails with `printed nothing but boilerplate`. Nothing from its standard error is added to that. If it's wholly blank the reason is `printed nothing`, and any other failure's reason comes before either.
- A site's own pause replaces `--pause`, even if it's shorter. A change to either also applies to a pause that's under way.
- A site keeps its pause, its patterns and its closing when its pages are removed, and can be given them before it has any.
- A closing date begins at midnight UTC. The priority lasts until `staying`, even past that date, since sites often linger. Announcing it again only changes the date.
- Closing sites aren't held to the even pace, and can take the whole budget. Among them, pages that are asked for go first. Next are those that haven't been tried since the announcement, or since their last day began, starting with the site that closes soonest.
- Budget is kept for a closing site's page that's being captured only if it has been asked for again. A page that's held back shows that reason in place of its site's pause, the even pace or `--jobs`, and may wait up to a minute longer if only the passing of time frees the budget.
- A closing site's page that fails stays overdue, and ahead of every site that's staying. But unless it's asked for, its retries go behind the closing pages that haven't had their try, even on its last day.
- Whether a failure was on the last day goes by when it was saved, and by the closing date as it stands now. So `staying` or a new date changes a delay that's under way. Failures on that day still count toward the delays after it.
- A page that's asked for with `now` skips `--shortest`, the delay after a failure and the even pace. It still waits for its site, its site's pause, the budget, `--jobs` and the disk, and can't take budget that's kept for other pages. Pages that are asked for in one request go in the order given.
- `now` doesn't go ahead of closing sites: a page of a site that's staying waits for every closing site's page that's ready. A closing site's page that's asked for goes ahead of all that aren't, even those of a site that closes sooner.
- A page stays due if the try that was asked for fails, until a capture succeeds. It has used its jump, so it waits out the usual delay after a failure and takes its usual place in the queue.
- A page's try is the first capture of it that starts after the request. It's used once that start is in the journal, even if the command can't be run, or a shutdown or a crash cuts it off. Asking while it runs earns another.
- A capture that was running when its page was asked for counts as ever, but leaves the page asked for and overdue.
- Only http and https URLs are accepted, with a host in ASCII and no user name or password. The fragment is dropped.
- A URL, site or pattern that isn't UTF-8 is refused by the command itself, even if no daemon is running. That includes a URL's fragment. Pages and patterns that an older version took that way stay as it saved them.
- Adding a page that's already watched changes nothing, not even its patterns. A request with any mistake in it is refused whole.
- A page is overdue from the moment that it's due until a capture succeeds (after `now`, one that started since), so new pages and those being captured are listed too. In that list, a URL of over 100 characters sticks out of its column.
- While the disk is full or failing, no capture starts, changes are refused, and each overdue page is shown as on hold. The daemon tries again every 30 seconds.
- One site's bad lock file holds up every capture, until someone mends the file that `overdue` names.
- A result is dated from when it's saved. After days on a full disk, up to `--jobs` pages look that much fresher than they are.
- If a refusal says that a change "may or may not have been saved", a restart may still make it. Until the disk works again, even a request that would change nothing is then refused.
- A request may have up to 16 MiB. Its patterns may come to 128 MiB, counting each as its length plus 32 bytes, once for every URL, or just once for a site. That's 16 patterns of 50 bytes for 100,000 pages, and more can be added in several requests.
- The daemon serves 64 clients at once, and drops one that's silent for 30 seconds.
- SIGTERM, SIGINT and SIGHUP stop the daemon and its captures, and it exits with 0. It saves no more starts once it has the signal. One that it was already saving still runs its command, and a command that has only just begun gets half a second before it's stopped. That capture has failed, even if it ends in that time.
