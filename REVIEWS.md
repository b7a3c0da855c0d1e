# Reviews

## 2027-01-09, of 0cfae07
Two bugs, both on the page and both narrow. Each was seen in Chromium, on the built server. In the examples, the job Delta has 3 rows of 4 squares, Lee is a lead, Rita is a reviewer, and Ann and Bo are analysts.

### Bugs
**1. After dismissing a notice, a reviewer can pass or send back a tracing that was redone while their panel was open.**
- Input: Ann finishes 1 and 2. Rita claims 12 and Lee releases it, so she has a notice beside the map. She opens seam 1–2 and leaves it open. Lee sends 1 back, and Ann claims and finishes it again. Over ten minutes later, Rita presses "Dismiss" on the notice, and then "Pass: the roads meet".
- Right answer: that press is stopped with "has changed since", as it is if she doesn't dismiss the notice. README.md says that the page "stops a decision about a square or a check that changed while it was open", and NOTES.md has rule 9. The notice is about another square.
- What happened: the first press passed the new check, with no warning. The same goes for a form on square 1's panel that she opened before Lee sent it back: "Send back and fix it myself" went through, which the ticket's case 5 rules out. In a scene, with a wait of one minute, the pass was stopped.

**2. An invisible character in one person's name garbles the sentences that everyone else reads.**
- Input: Bo saves his name as "Bo" followed by U+202E, the right-to-left override. He claims and finishes 12, and claims 13, on a job of 5 by 5. Lee opens the history, and square 14's panel.
- Right answer: the name is refused, or the lines read "Bo finished square 12" and "Square 14 has to wait, since Bo is tracing square 13 next to it." README.md says that a name that's written from right to left doesn't move what's beside it, and an analyst shouldn't be able to change how the history reads.
- What happened: they're drawn as "Bo21 erauqs dehsinif" and "… since Bognicart si .ti ot txen 31 erauqs", so the squares' numbers are backward too. An Arabic name that starts with U+202B, as pasted text can, moves to the far end of its line, after "claimed square 20". A plain Arabic name is drawn properly.

### For the owner to decide
- **Should a seam's form need a second press if someone passes that seam meanwhile?** Rita writes a reason on seam 1–2, Lee passes it, and her "Send back square 1" is stopped once. That looks deliberate, and warns her that a colleague disagrees. But NOTES.md says that sending back "needs no second press if the square's checks changed", with no exception, so one of the two should change.
- **Should a form be stopped for a change from before it opened?** Rita has square 1's panel open while Ann finishes it. She then presses "Send back…", writes a reason and sends it. She's told "this has changed since you opened it", though nothing has since the form opened. A second press works.
- **Should archiving a job tell those who hold its squares?** Ann's square just leaves her first screen, with no notice, so she may go on tracing it. The lead is warned, and she isn't.

These gaps are as README.md and NOTES.md describe them, and could still hurt someone:
- **A reviewer can pass their own fix, if someone else finishes it.** Rita presses "Send back and fix it myself" on 2 and releases it, Ann claims and finishes it, and Rita passes 1–2. The owner decided whose work a square is before that button was added.
- **Sending back from a square's panel cancels passes that were made while the form was open,** on the first press. Only the form's count of checks changes.
- **A removed lead can get back in by an account that they'd already accepted.** Max invites a second address, accepts and makes it a lead. Lee disables Max, and the second account enables him again.
- **A disabled person's claim stays,** and their square's panel doesn't say that they're disabled.

### What else was tried, and held
- Eight callers made random moves of every kind on one job, and the server was killed midway. After a restart, the history had an entry for each accepted step. Replaying it by a separate model broke no rule, and gave the same squares and checks. An open map went on following changes.
- A stranger's and an analyst's calls to what isn't theirs, two leads demoting each other at once, a demotion or a disabling with the page open, removing a lead whose invitation had expired, and deleting a job under an open panel.
- Double clicks on claiming, creating a job, passing, "Next check", sending back, dismissing and archiving, the first two on a slow network as well. A stale pass sent while offline, and Back with a dialog open.
- A half-written reason, through a link, the map, Back, a reload and someone else's sending back. It was always kept or quoted.
- Odd ranges, blank and overlong reasons, odd names, grids of 1 by 40 and 40 by 1, and a phone's screen.
- Twenty jobs of 40 by 40, with 24,960 checks waiting. The first screen, the list of checks and a map each opened in under 1.5 s, and a pass showed in about 0.1 s.
