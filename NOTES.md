# Notes

## Open questions
There are none. The owner has decided these, on which the brief is silent.

- **Sending a square back cancels its passed checks too.** A square's form needs no second press if its checks changed while it was open, since the fault is in the square.
- **Someone else's pass stops the first press in that seam's own form,** since a colleague disagrees.
- **"Send back and fix it myself" is refused beside a square that's in progress,** even the presser's own. The form says who is tracing which square, and the plain "Send back" still works.
- **Anyone may rework a square,** and whoever traced it is offered it first.
- **A square is the own work only of whoever finished it,** and not of someone who held it and released it.
- **Nobody passes a check on their own square, even a lead.** The app says when that leaves nobody who can.
- **Claims don't run out.** A lead can release one, and its holder is told.
- **Two people may share a name.**
- **The other questions and gaps in REVIEWS.md stay as the app works today.**

## Rules that always hold

### The grid
1. Two squares that share an edge are never in progress at once, even if they're claimed together. Squares that only touch at a corner may be.
2. People claim squares only for themselves, and nobody claims a square that someone holds.
3. Only the person who holds a square can finish it. Only they or a lead can release it.
4. Wherever two finished squares share an edge there's exactly one check, and there's none anywhere else.
5. A check starts out waiting. Only a reviewer or a lead can pass it, and never one who finished either square as it now stands.
6. Only a reviewer or a lead can send a square back, and they have to say why. The square then names whoever traced it, and keeps that reason until it's finished again.
7. Sending a square back cancels the checks on its own edges, and leaves every other check as it was. Nothing else cancels a check.
8. A square is settled just when it's finished, and the check on every edge that it shares with a square in the job has passed. So none is settled beside an unfinished square that's in the job.
9. Nobody finishes, releases, passes or sends back something that has changed since their screen showed it. A square changes when it's claimed, released, finished or sent back, and not when a check on its edge does. A claim, or a request to leave out or bring back, is judged by the squares as they are when it arrives.

### Jobs
10. Only a lead can create, edit, archive or delete a job.
11. A job's grid keeps its size, so a square's number always means the same ground.
12. No square or check of an archived job changes, and none of its squares is left out or brought back.
13. A job's history is never rewritten. A job can be deleted only if no square of it was ever claimed, and its history then goes with it.
14. The history has just one entry for each claim, release, finish, pass, sending back and accepted request to leave out or bring back, and no others.

### People
15. No invitation can be accepted once the lead who last sent it has been disabled or demoted. The exception is one that was sent before the app recorded senders.
16. Whoever loses a square to a lead's release has a notice until they dismiss it or claim that square again. Only they see it or can dismiss it.

### Left-out squares
17. Only a lead can leave squares out or bring them back, and leaving out needs a reason. A request is done whole or not at all.
18. A left-out square is never in progress or finished, and has no check, even if someone claims it just as it's left out.
19. Leaving out and bringing back never open, cancel or alter a check, or take away anyone's claim. A square comes back as it was: open, or sent back with its tracer and reason.
20. A job always has at least one square in it.

### Sending back to fix oneself
21. "Send back and fix it myself" is a sending back and then a claim by the same person, and every rule about either holds for it. So it's refused whenever sending back would be, and while a neighbor is in progress.
22. It's done whole or not at all, and nobody else can get the square between its two parts.

### On the page
23. Nobody passes, sends back, releases or finishes work that was redone or changed hands while its panel was open, without being told first. Signing in again, waiting or pressing something unrelated doesn't count as being told.
24. No name of a person or a job changes how the text around it reads.

### Who sees and does what
| | Analyst | Reviewer | Lead |
|-|-|-|-|
| See every job, its grid, its checks and its history | yes | yes | yes |
| Claim a square, and finish or release their own | yes | yes | yes |
| Pass a check, or send a square back, for anyone or themselves to fix | | yes | yes |
| Release someone else's square | | | yes |
| Create, edit, archive and delete jobs | | | yes |
| Leave squares out, and bring them back | | | yes |
| See email addresses, invite people, give roles and disable accounts | | | yes |

Nobody gets an account without an invitation, and someone who isn't signed in sees nothing.

## Other rules that people will notice
- A grid is 1 to 40 squares each way, numbered along each row from the north-west corner. A new job's form starts with the size of the newest job that isn't archived.
- Someone may hold any number of squares, but not two that share an edge.
- A reviewer can send back any finished square, even a settled one or their own, from its panel or from one of its seams. Its settled neighbors go back to being finished.
- "Send back and fix it myself" comes after the plain button in both forms, and says that whoever finishes the square can't pass its checks. It opens the square's panel. While a neighbor is in progress it's disabled, and says why.
- That press has two lines in the history, the sending back and then the claim, and counts in the figures as any sending back does. The square is then on its holder's list and not its tracer's. If it's released, it's sent back again, with its tracer's name and the reason.
- A press that's stopped with "has changed since" saves nothing, and the next one works unless there's been another change. One's own pass or claim in that panel isn't a change. A reload opens the panel afresh, unless it leads to signing in there.
- "Pass" takes one press when a seam's first check opens in its panel, unless either square has been sent back since the panel opened. "Release" and "Mark finished" do when the square's only change was the claim that brought them.
- A half-written reason is quoted if someone else sends that square back, and is in its form again once the square is finished. Cancel drops it.
- The reason for sending a square back stays in the history for good.
- A person's figures count steps, so a square that they finished twice counts twice.
- "Claim the next square" gives someone their own sent-back squares first, and other people's last. Among equals it takes the one with the most finished neighbors, and then the lowest number.
- "Next check" goes across the map and round to its start, and skips checks on the reviewer's own squares.
- A notice of a release is on its holder's first screen, and beside that job's map whichever panel is open, with the newest first. It names the lead, the square, the job and the time, says to stop tracing, and links to the square. It stays if the job is archived.
- Releasing one's own square leaves no notice, and nor did releases before the app had notices. Dismissing one adds nothing to the history, and doesn't dismiss a newer one for the same square.
- A waiting check is stuck when every active reviewer and lead finished one of its two squares. Invited and disabled people aren't active. A stuck check still counts as waiting, and archiving a job changes nothing about which are stuck.
- A stuck check's panel and its row in the list of checks say "Nobody on the team can pass this". Beside the job's map, while nothing is chosen, reviewers and leads see how many are stuck, a link to the one with the lowest numbers, and that a lead can add another reviewer. These follow changes to the team within a few seconds.
- The search on the list of checks goes by the seam, the job and who traced it.
- A panel beside the map starts at its top, however it's opened, even by Back. Other people's work doesn't scroll it.
- In a window that's too low for a readable map, the map keeps its size and the page scrolls. A panel at its side stays in view.
- A zoomed map pans to a square when the keyboard moves the focus there, and to a square or a seam's two squares when their panel opens. It keeps its zoom, and stays still if they're wholly in view already. If they can't fit at that zoom, it centers them. Other people's work never moves it.
- A job's percentage counts settled squares and is rounded down, so it's only 100 when the job is done. Percentages, bars, totals of squares and seams, and "This job is settled" count only what's in the job.
- A lead chooses squares to leave out or bring back by picking them on the map, singly or as a block between two opposite corners, or by typing numbers and ranges such as "1-4, 9". The choice is marked and counted before they confirm. Picking a chosen square, or a block that's all chosen, takes it off the choice.
- Commas separate what's typed, and a spare one is ignored. A range may have a hyphen or an en dash. Picking on the map rewrites the text, without any part that couldn't be read. A reload drops the choice.
- Squares that are already as asked are skipped, and keep their reasons. A request is refused if it would change nothing or leave no square, or has an unknown number, a backward range or unreadable text. Leaving out is also refused if a square is in progress, finished or settled, and the lowest such is named. A refusal keeps the choice and the reason, which is up to 500 characters, on the screen.
- A left-out square keeps its number and place, and recedes on the map and the job's card. It can't be claimed, is never offered, and is on nobody's list of squares, though a notice about it stays. Its panel says who left it out, when and why. It has no seams, and the address of one says so.
- A request's line in the history names just the squares that it changed, as ranges. It's in each of their histories too, and counts in nobody's figures.
- The map shows numbers only while they're large enough to read. It marks a passed seam, except between two settled squares, where the seam can still be pressed.
- The outline of the square whose panel is open, or of an open seam's two squares, shows whole, over the marks of passed seams. A waiting check's pill sits on top of it, so that it can still be seen.
- On the first screen, a sent-back square says when it's waiting for a neighbor that's in progress.
- Archiving a job freezes its claims as they are, and takes it off the first screen's cards and the list of checks. Archiving or restoring it leads to its map, unless its settings have unsaved changes.
- Disabling or demoting a lead withdraws every unaccepted invitation that they were the last to send, whatever its role, just as "Withdraw invitation" does. Enabling or promoting them again brings none back. Changing an invited person's role doesn't count as sending their invitation.
- Disabling an account doesn't release its squares. A lead does that from each square's panel.
- Any name can be saved, but it's shown without Unicode's invisible embeddings, overrides and isolates. One with nothing else in it is shown as "�".
- People can change their own name, and the history shows the current one.
