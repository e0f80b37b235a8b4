# Notes

## Rules that must always hold
1. A site never has two captures running at once, even just after a crash.
2. A site gets its whole pause between the end of one capture and the start of the next, even across a restart.
3. No 24 hours ever see more captures started than the budget, failed ones included.
4. A failed capture teaches nothing about a page, and never makes it look unchanged or up to date. A capture with nothing in it but boilerplate and blank lines has failed, going by its page's patterns when its end is saved.
5. Every page that's past its time is on the overdue list.
6. What the daemon has told me it saved is still there after a crash or a power cut.
7. A site that's staying never goes before a closing site's page that's ready, and never takes budget that's reserved for a closing site's due pages, even if I ask for it.
8. A page that fails on its site's last day may be tried again within four times `--shortest`. That retry can't take budget that's reserved for pages that haven't had their try on their site's last day.
9. `changes` only shows lines of that page's last two successful captures, the same two that the report goes by, even after a crash or a power cut. A failed capture never replaces one.
10. Two captures are only compared under the same patterns, so changing patterns never makes an unchanged page count as changed.
11. A page that I've asked for doesn't lose its try, even if the daemon restarts before it starts. However often I ask before that try, the page jumps the queue only once.
12. A clean stop never costs a page its try unless its command was run.
13. A capture that finds no change never shortens a page's interval.

## Other rules

### Pages and sites
- Only http and https URLs are accepted, with a host in ASCII and no user name or password.
- A site is a host name, whatever its case, scheme or port, and with or without `www.`. An IP address is one site however it's written. Two other names for one server count as two sites.
- A site keeps its pause, its patterns and its closing when its pages are removed, and can be given them before it has any.
- A site's own pause replaces `--pause`, even if it's shorter. A change to either also applies to a pause that's under way.

### Captures and intervals
- A page that isn't due is left alone, even if there's budget to spare.
- A capture counts against the budget from its start until 24 hours after its end, even if its command couldn't be started.
- A capture that's all boilerplate and blank lines fails with `printed nothing but boilerplate`, and nothing from its standard error is added to that. If it's wholly blank the reason is `printed nothing`, and any other failure's reason comes before either.
- A capture that finds no change gives the page the longer of its new estimate and the one that it had, which may be the first guess. The report shows that as its estimate. One with nothing to be compared with leaves the interval alone. One that finds a change sets it afresh from all of the last 20 comparisons, however close together they were.
- A kept capture that's missing, damaged or can't be read counts as not kept.
- `remove` deletes a page's captures before it answers. If that fails, the page is still removed, and the daemon logs why and tries again about once a minute. After a crash, the next daemon deletes them.

### Patterns
- `ignore` and `ignore-site` answer with the number of patterns that they were given, even if those are the same as before.
- A page's patterns only count as changed if its own and its site's together make a different set, going by their exact spelling. A change clears the page's failures if the latest was `printed nothing but boilerplate`. If its last capture wasn't kept, the next has no comparison, even if the patterns have changed back. If the last is now all boilerplate, the next counts as a change.

### Closing sites
- Announcing a closing again only changes its date, and doesn't call for another round of captures.
- Closing sites aren't held to the even pace. Among their pages, those that are asked for go first, even ahead of a site that closes sooner. Next are those that haven't been tried since the announcement, or since their last day began, starting with the site that closes soonest. The rest follow, including retries on a last day.
- A page is only waiting for its last day's try while that day is under way, and if no capture of it has ended since the day began, even one from before the announcement. Its budget is reserved for a whole 24 hours ahead, though the day may end sooner. After that day it's like any closing site's page, so that a site that lingers can't take the budget of one on its last day.
- Budget that's coming back only counts toward a closing site's capture if it's back by the moment that the site's pause would allow that capture, since the site may be gone later. None is reserved for a page that's being captured, unless it has been asked for again.
- A page that's held back by reserved budget shows that reason in place of its site's pause, the even pace or `--jobs`. It may wait up to a minute longer if only the passing of time frees the budget.
- Whether a failure was on the last day goes by when it was saved, and by the closing date as it stands now. So `staying` or a new date changes a delay that's under way. Failures on that day still count toward the delays after it.

### Asking for a capture
- A page's try is the first capture of it that starts after `now`. It's used once that start is saved, even if the command can't be run, or a shutdown or a crash cuts it off. Asking while it runs earns another. The page is overdue until a capture that started after the request succeeds.
- Pages that are asked for in one request go in the order given.

### Requests and answers
- Adding a page that's already watched changes nothing, not even its patterns.
- A request with any mistake in it is refused whole. A URL, site or pattern that isn't UTF-8 is refused by the command itself, even if no daemon is running, and even if only a URL's fragment is at fault.
- A request may have up to 16 MiB. Its patterns may come to 128 MiB, counting each as its length plus 32 bytes, once for every URL, or just once for a site. That's 16 patterns of 50 bytes for 100,000 pages, and more can be added in several requests.
- The daemon serves 64 clients at once, and drops one that's silent for 30 seconds.
- A page is overdue from the moment that it's due until a capture succeeds, so new pages and those being captured are listed too. In that list, a URL of over 100 characters sticks out of its column.
- `changes` counts a blank line as a line, unless blank lines are all that's left of both captures. A tab inside a line, and a mark that changes the direction of text, are shown as `�` like any control character.
- `noisy` needs five comparisons to list a page. It orders pages by their exact intervals, which it rounds to show them.

### Stops, restarts and disk trouble
- SIGTERM, SIGINT and SIGHUP stop the daemon and its captures, and it exits with 0. It saves no more starts once it has the signal. One that it was already saving still runs its command, and a command that has only just begun gets half a second before it's stopped.
- A capture that a shutdown or a crash cuts off has failed, even if it ends in that half second. Its site's pause begins when the next daemon finds its processes gone.
- While the disk is full or failing, no capture starts, results wait to be saved, changes are refused, and each overdue page is shown as on hold. The daemon tries again every 30 seconds.
- A result is dated from when it's saved. After days on a full disk, up to `--jobs` pages look that much fresher than they are.
- If a refusal says that a change "may or may not have been saved", a restart may still make it. Until the disk works again, even a request that would change nothing is then refused.
- One site's bad lock file holds up every capture, until someone mends the file that `overdue` names.
