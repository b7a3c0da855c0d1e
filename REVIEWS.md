# Reviews
All five bugs below have been fixed, and NOTES.md has the owner's answers to the questions.

## 2027-01-09, of 0cfae07
Two bugs, both on the page and both narrow. Each was seen in Chromium, on the built server. In the examples, the job Delta has 3 rows of 4 squares, Lee is a lead, Rita is a reviewer, and Ann and Bo are analysts.

### Bugs
**1. After dismissing a notice, a reviewer can pass or send back a tracing that was redone while their panel was open.**
- Input: Ann finishes 1 and 2. Rita claims 12 and Lee releases it, so she has a notice beside the map. She opens seam 1–2 and leaves it open. Lee sends 1 back, and Ann claims and finishes it again. Over ten minutes later, Rita presses "Dismiss" on the notice, and then "Pass: the roads meet".
- Right answer: that press is stopped with "has changed since", as it is if she doesn't dismiss the notice. README.md says that the page "stops a decision about a square or a check that changed while it was open", and NOTES.md has rule 9. The notice is about another square.
- What happened: the first press passed the new check, with no warning. The same goes for a form on square 1's panel that she opened before Lee sent it back: "Send back and fix it myself" went through, which the ticket's case 5 rules out. In a scene, with a wait of one minute, the pass was stopped.

**2. An invisible character in one person's name garbles the sentences that everyone else reads.**
- Input: Bo saves his name as "Bo" followed by U+202E, the right-to-left override. He claims and finishes 12, and claims 13, on a job of 5 by 5. Lee opens the history, and square 14's panel.
- Right answer: the name is refused, or the lines read "Bo finished square 12" and "Square 14 has to wait, since Bo is tracing square 13 next to it." README.md says that a name that's written from right to left doesn't move what's beside it, and an analyst shouldn't be able to change how the history reads.
- What happened: they're drawn as "Bo21 erauqs dehsinif" and "… since Bognicart si .ti ot txen 31 erauqs", so the squares' numbers are backward too. An Arabic name that starts with U+202B, as pasted text can, moves to the far end of its line, after "claimed square 20". A plain Arabic name is drawn properly.

### For the owner to decide
- **Should a seam's form need a second press if someone passes that seam meanwhile?** Rita writes a reason on seam 1–2, Lee passes it, and her "Send back square 1" is stopped once. That looks deliberate, and warns her that a colleague disagrees. But NOTES.md says that sending back "needs no second press if the square's checks changed", with no exception, so one of the two should change.
- **Should a form be stopped for a change from before it opened?** Rita has square 1's panel open while Ann finishes it. She then presses "Send back…", writes a reason and sends it. She's told "this has changed since you opened it", though nothing has since the form opened. A second press works.
- **Should archiving a job tell those who hold its squares?** Ann's square just leaves her first screen, with no notice, so she may go on tracing it. The lead is warned, and she isn't.

These gaps are as README.md and NOTES.md describe them, and could still hurt someone:
- **A reviewer can pass their own fix, if someone else finishes it.** Rita presses "Send back and fix it myself" on 2 and releases it, Ann claims and finishes it, and Rita passes 1–2. The owner decided whose work a square is before that button was added.
- **Sending back from a square's panel cancels passes that were made while the form was open,** on the first press. Only the form's count of checks changes.
- **A removed lead can get back in by an account that they'd already accepted.** Max invites a second address, accepts and makes it a lead. Lee disables Max, and the second account enables him again.
- **A disabled person's claim stays,** and their square's panel doesn't say that they're disabled.

### What else was tried, and held
- Eight callers made random moves of every kind on one job, and the server was killed midway. After a restart, the history had an entry for each accepted step. Replaying it by a separate model broke no rule, and gave the same squares and checks. An open map went on following changes.
- A stranger's and an analyst's calls to what isn't theirs, two leads demoting each other at once, a demotion or a disabling with the page open, removing a lead whose invitation had expired, and deleting a job under an open panel.
- Double clicks on claiming, creating a job, passing, "Next check", sending back, dismissing and archiving, the first two on a slow network as well. A stale pass sent while offline, and Back with a dialog open.
- A half-written reason, through a link, the map, Back, a reload and someone else's sending back. It was always kept or quoted.
- Odd ranges, blank and overlong reasons, odd names, grids of 1 by 40 and 40 by 1, and a phone's screen.
- Twenty jobs of 40 by 40, with 24,960 checks waiting. The first screen, the list of checks and a map each opened in under 1.5 s, and a pass showed in about 0.1 s.

## 2027-01-09, a second review, of e0ee077
This looked where the review above didn't: sessions, window sizes, scrolling, mail, upgrades and damaged files. It found three more bugs, all on the page. Each was seen in Chromium, on the built server. The job and the people are as above.

### Bugs
**1. After signing in again, a reviewer can pass or send back a tracing that was redone while their panel was open.**
- Input: Ann finishes 1 and 2. Rita presses square 1 on the map, presses "Send back…" and writes "Old fault". Her session ends, since she changes her password on another device, and the page asks her to sign in again. Lee sends 1 back, and Ann claims and finishes it again. Rita signs in there, finds her form as she left it, and presses "Send back and fix it myself".
- Right answer: that press is stopped with "has changed since", as it is if she was only offline meanwhile. The ticket's case 5 refuses a form "that she opened before Lee sent 1 back and Ann claimed and finished it again". README.md says that the page "stops a decision about a square or a check that changed while it was open".
- What happened: the first press sent Ann's new tracing back with "Old fault", canceled its check and gave Rita the square, with no warning. On seam 1–2, opened by "Review 1 check", the plain "Send back square 1" and "Pass: the roads meet" each went through too. Unlike the earlier review's first bug, this needs no notice and no wait. Every session ends 30 days after its sign-in, and in a scene that had the same result.

**2. On a large phone that's held sideways, the map shrinks to a sliver or disappears.**
- Input: Lee opens Delta on a touch screen of 844 by 390, and then of 844 by 340, which leaves room for a browser's bars.
- Right answer: a map that can be read and pressed, even if the page has to scroll. It's the app's main screen, and on a smaller phone, of 667 by 375, each square is 48 pixels wide.
- What happened: at 844 by 390 the whole map is 32 pixels high, with squares of under 8 and no numbers. Zooming doesn't enlarge that frame. At 844 by 340 there's no map at all, just its key and its zoom buttons. The page can't be scrolled to more, and opening a panel doesn't help. An analyst gets 26 pixels at that size. At 915 by 356, a job of 6 rows of 8 named "Mekong Delta, north sheet" has squares of 2 pixels.

**3. A square that's pressed on the map opens its panel as far down as the last panel was scrolled.**
- Input: Delta has 1,000 characters of instructions. Ann finishes every square. Rita passes 7's four seams and sends 7 back, Ann finishes it again, and Rita sends it back again. In a window of 1366 by 650, Ann scrolls the panel beside the map to its end, and presses 7 on the map.
- Right answer: the panel opens at its top, as it does from a link to that square.
- What happened: it opened 391 pixels down, showing only the history. Its title, its status, the box with the reason and "Claim square 7" were all out of sight until she scrolled up. With no instructions and a shorter history, just the title was hidden.

### For the owner to decide
- **Should a notice of a release bring itself into view?** Ann holds 7, and has scrolled the panel down to read the instructions. Lee releases 7. "Stop tracing it" is added above what she can see, and nothing in the panel scrolls to it, so she may go on tracing.
- **Should a lead be told when an invitation can't be delivered?** If the mail relay refuses the address, as for a typo, People goes on showing "Invited". Only the server's log says that it gave up.
- **Should the list of checks keep its search?** Rita searches, opens a check and goes Back. The search is empty, and every check is listed again.
- **Is it enough to rely on backups if the data is cut short after a crash?** I killed the server and cut its journal in half. It started as usual, without the job that had been saved. After a clean stop it notices such a cut and refuses to start. That's Stet's store, and not this app's code.
- **Should the oldest invitations still outlast their sender?** This gap is as README.md describes it. Max invited Nia as a lead on a release that didn't record senders. After the upgrade Lee disabled him, and her invitation stayed.

### What else was tried, and held
- Upgrading from two earlier commits, with pages open. The squares, history, figures and people were kept, and a half-written reason was still saved. A page that was too old asked to be reloaded.
- A second server on the same data, a changed byte in the journal, an empty journal and a missing folder with DATA_THERE. Each refused to start. Restarting with a disabled lead's or an analyst's address as ADMIN_EMAIL gave neither any more access.
- Mail through a relay on this machine that refused, deferred or was down, with a restart. The waiting invitation arrived once, and a withdrawn one didn't. Odd, repeated and capitalized addresses, and no mail settings at all.
- A stale decision after a restart, after being offline, after archiving and restoring, and a release of a square that had changed hands. Each was stopped. So was the later of two leads' edits to one job's instructions.
- Typing and picking squares together, through Back, a reload and refusals, by mouse and by touch. Huge numbers in fields and addresses, and reasons of only Unicode spaces.
- Paging the history while work went on, the list of checks shrinking under its second page, searching for "1-2" with a hyphen, eight tabs in one browser, and dark mode.
- Sixteen people, each with the map open, claiming and finishing on a job of 40 by 40. No claim took over 25 ms, and every map had caught up within a second of the last step.

Not tried: `stet deploy docker`, restoring a backup, a proxy with TLS, and any browser but Chromium. The phones were Chromium's emulation.
