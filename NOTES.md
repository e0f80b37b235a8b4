# Notes

## Open questions about the spec
- **What is a day?** The spec doesn't name a time zone. The budget holds for *any* 24 hours, and so for every calendar day everywhere. It doesn't reset at midnight.
- **What is a site?** A host name, whatever its case, scheme or port, and with or without `www.`. Two other names for one server count as two sites.
- **Who marks boilerplate?** Volunteers do, with patterns for each page.
- **Who keeps the captures?** The capture command does. The daemon keeps only a fingerprint of each page.
- **Must the whole budget be spent?** No. A page that isn't due is left alone, even if there's budget to spare.

## Rules that must always hold
1. A site never has two captures running at once, even just after a crash.
2. A site gets its whole pause between the end of one capture and the start of the next, even across a restart.
3. No 24 hours ever see more captures started than the budget, failed ones included.
4. A failed capture teaches nothing about a page. It never makes the page look unchanged or up to date.
5. Every page that's past its time is on the overdue list.
6. A page of a closing site that's ready for a capture goes before any page of a site that isn't closing.
7. What the daemon has told me it saved is still there after a crash or a power cut.
