# Notes

## Rules that always hold

### Squares
1. Two squares that share an edge are never in progress at once, even if they're claimed together. Squares that only touch at a corner may be.
2. People claim squares only for themselves, and nobody claims a square that someone holds.
3. Only the person who holds a square can finish it. Only they or a lead can release it.
4. Only a reviewer or a lead can send a square back, and they have to write a note of what's wrong. The square then names whoever traced it, and keeps that note until it's finished again.
5. "Send back and fix it myself" is a sending back and then a claim by the same person, and every rule about either holds for it. So it's refused whenever sending back would be, and while a neighbor is in progress, even their own. It's done whole or not at all, and nobody else can get the square between its two parts.

### Checks
6. Wherever two finished squares share an edge there's exactly one check, and there's none anywhere else.
7. A check starts out waiting. Only a reviewer or a lead can pass it, and never one who finished either square as it now stands. Having held a square and released it doesn't count.
8. Sending a square back cancels the checks on its own edges, even those that have passed, and leaves every other check as it was. Nothing else cancels a check.
9. A square is settled just when it's finished, and the check on every edge that it shares with a square in the job has passed. So none is settled beside an unfinished square that's in the job.

### Stale decisions
10. Nobody finishes, releases, passes or sends back something that has changed since its panel opened, without being told first. Their press is stopped with "has changed since" and saves nothing, and the next one works unless there's been another change.
    - A square changes when it's claimed, released, finished or sent back, and not when a check on its edge does. A seam changes when either of its squares does, and when its check is passed. So a colleague's pass stops a sending back from that seam's panel, and not one from a square's.
    - One's own pass or claim in that panel isn't a change.
    - Nor is the change that brought the button. "Release" and "Mark finished" take one press if the square's only change was its claim. "Pass" does when a check opens where the panel had none, unless either square has been sent back since the panel opened.
    - Signing in again, waiting or pressing something unrelated doesn't count as being told. A reload opens the panel afresh, unless it leads to signing in there.
    - A claim, or a request to leave out or bring back, is judged by the squares as they are when it arrives.

### Jobs
11. Only a lead can create, edit, archive or delete a job.
12. A job's grid keeps its size, so a square's number always means the same ground.
13. A job can be deleted only if no square of it was ever claimed.
14. No square or check of an archived job changes, and none of its squares is left out or brought back.

### Left-out squares
15. Only a lead can leave squares out or bring them back, and leaving out needs a reason. A request is done whole or not at all.
16. A left-out square is never in progress or finished, and has no check, even if someone claims it just as it's left out.
17. Leaving out and bringing back never open, cancel or alter a check, or take away anyone's claim. A square comes back as it was: open, or sent back with its tracer and note.
18. A job always has at least one square in it.

### The history
19. A job's history is never rewritten, and goes only when the job is deleted. So it keeps every note and reason.
20. It has just one entry for each claim, release, finish, pass, sending back and accepted request to leave out or bring back, and no others.

### Notices
21. Whoever loses a square to a lead's release has a notice until they dismiss it or claim that square again. Only they see it or can dismiss it.

### People
22. Nobody gets an account without an invitation, and someone who isn't signed in sees nothing.
23. No invitation can be accepted once the lead who last sent it has been disabled or demoted. The exception is one that was sent before the app recorded senders.
24. No name of a person or a job changes how the text around it reads.
25. Each role sees and does just this:

| | Analyst | Reviewer | Lead |
|-|-|-|-|
| See every job, its grid, its checks and its history | yes | yes | yes |
| Claim a square, and finish or release their own | yes | yes | yes |
| Pass a check, or send a square back, for anyone or themselves to fix | | yes | yes |
| Release someone else's square | | | yes |
| Create, edit, archive and delete jobs | | | yes |
| Leave squares out, and bring them back | | | yes |
| See email addresses, invite people, give roles and disable accounts | | | yes |

## Other rules that people will notice

### Claiming
- Someone may hold any number of squares. A claim doesn't run out, and stays if its holder's account is disabled.
- Anyone may claim a square that was sent back. "Claim the next square" gives someone their own sent-back squares first, and other people's last. Among equals it takes the one with the most finished neighbors, and then the lowest number.
- On the first screen, a sent-back square says when it's waiting for a neighbor that's in progress.
- A notice of a release is on its holder's first screen, and beside that job's map whichever panel is open, with the newest first. It names the lead, the square, the job and the time, says to stop tracing, and links to the square. It stays if the job is archived or the square is left out.
- Releasing one's own square leaves no notice. Dismissing a notice doesn't dismiss a newer one for the same square.

### Reviewing
- A reviewer can send back any finished square, even a settled one or their own, from its panel or from one of its seams. The note is up to 500 characters.
- A half-written note is quoted if someone else sends that square back, and is in its form again once the square is finished. Cancel drops it.
- "Send back and fix it myself" comes after the plain button in both forms, and says that whoever finishes the square can't pass its checks. While a neighbor is in progress it's disabled, and says who is tracing which square.
- That button opens the square's panel. The square is then on its holder's list and not its tracer's. If it's released, it's sent back again, with its tracer's name and the note.
- "Next check" goes across the map and round to its start, and skips checks on the reviewer's own squares.
- The search on the list of checks goes by the seam, the job and who traced it.
- A waiting check is stuck when every active reviewer and lead finished one of its two squares, even in an archived job. Invited and disabled people aren't active. It's counted among the waiting checks.
- A stuck check's panel and its row in the list of checks say "Nobody on the team can pass this". Beside the job's map, while nothing is chosen, reviewers and leads see how many are stuck, a link to the one with the lowest numbers, and that a lead can add another reviewer. These follow changes to the team within a few seconds.

### Jobs and their figures
- A grid is 1 to 40 squares each way, numbered along each row from the north-west corner. A new job's form starts with the size of the newest job that isn't archived, or else 8 across and 6 down.
- A job's percentage counts settled squares and is rounded down, so it's only 100 when the job is done. Percentages, bars, totals of squares and seams, and "This job is settled" count only what's in the job.
- A person's figures count steps, so a square that they finished twice counts twice.
- Archiving a job takes it off the first screen's cards and the list of checks, and sends no notice to those who hold its squares. Archiving or restoring it leads to its map, unless its settings have unsaved changes.

### Leaving out and bringing back
- A lead chooses squares by picking them on the map, singly or as a block between two opposite corners, or by typing numbers and ranges such as "1-4, 9". The choice is marked and counted before they confirm. Picking a chosen square, or a block that's all chosen, takes it off the choice.
- Commas separate what's typed, and a spare one is ignored. A range may have a hyphen or an en dash. Picking on the map rewrites the text, without any part that couldn't be read. A reload drops the choice.
- Squares that are already as asked are skipped, and keep their reasons. A request is refused if it would change nothing, or has an unknown number, a backward range or unreadable text. If squares that are in progress or finished stop it, the lowest is named. A refusal keeps the choice and the reason, which is up to 500 characters, on the screen.
- A left-out square keeps its number and place, and recedes on the map and the job's card. It's never offered, and is on nobody's list of squares. Its panel says who left it out, when and why. It has no seams, and the address of one says so.
- A request's line in the history names just the squares that it changed, as ranges. It's in each of their histories too, and counts in nobody's figures.

### The map and its panel
- The map shows numbers only while they're large enough to read. It marks a passed seam, except between two settled squares, where the seam can still be pressed.
- The outline of the square whose panel is open, or of an open seam's two squares, shows whole, over the marks of passed seams. A waiting check's pill sits on top of it, so that it can still be seen.
- A zoomed map pans to a square when the keyboard moves the focus there, and to a square or a seam's two squares when their panel opens. It keeps its zoom, and stays still if they're wholly in view already. If they can't fit at that zoom, it centers them. Other people's work never moves it.
- A panel starts at its top, however it's opened, even by Back. Other people's work doesn't scroll it.
- In a window that's too low for a readable map, the map keeps its size and the page scrolls. A panel at its side stays in view.

### Invitations and names
- When a lead is disabled or demoted, their invitations go just as by "Withdraw invitation", whatever their roles. Enabling or promoting that lead again brings none back. Changing an invited person's role doesn't count as sending their invitation.
- People can change their own name, and the history shows the current one. Two people may share a name.
- Any name can be saved, but it's shown without Unicode's invisible embeddings, overrides and isolates. One with nothing else in it is shown as "�".
