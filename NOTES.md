# Notes

## Open questions
The brief is silent on these. Each has the answer that the app gives today.

- **Does sending a square back also cancel the checks on its edges that had already passed?** Yes. The square will be traced again, so an earlier pass says nothing about it.
- **Who reworks a square that was sent back?** Anyone may claim it, and whoever traced it is offered it first. It isn't put straight back in their hands, since a neighbor may be in progress.
- **May a reviewer trace?** Yes, but they can't then pass a check on their own square. If a team's only reviewer and only lead finish neighboring squares, nobody can pass that seam, and nothing warns of it. The job can't settle until a third person may review, or an analyst finishes one of the two again. A lead could instead be allowed to pass such a check.
- **Is a square someone's own if they only held it for a while?** No, it's whoever finished it. A reviewer who traces most of a square and releases it may later pass its checks. Everyone who has held it could instead be kept from that.
- **Should sending back be stopped if the square's checks have changed since the form opened?** It isn't, as long as the square hasn't been traced again, and from a seam's panel, that seam is as it was. So a form that said "It has no checks to cancel" can cancel passes that were made meanwhile. It could instead ask for a second press whenever one of those checks opens or passes.
- **Does a claim run out?** No, since the app can't see whether work is going on in the tracing tool. A lead sees how long each square has been held, and can release it.
- **Is an analyst told when a lead releases their square?** No. It leaves their list, and the history says so. If they go on tracing it in the other tool, someone may be tracing it or its neighbor too. It could instead stay on their first screen as a notice.
- **May two people have the same name?** Yes, and anyone can change theirs. An analyst who takes a colleague's name can't be told from them on the map or in the history, though their rights and figures stay apart. Names could instead be unique, or set only by a lead.

## Rules that always hold

### The grid
1. Two squares that share an edge are never in progress at once, even if they're claimed together. Squares that only touch at a corner may be.
2. People claim squares only for themselves, and nobody claims a square that someone holds.
3. Only the person who holds a square can finish it. Only they or a lead can release it.
4. Wherever two finished squares share an edge there's exactly one check, and there's none anywhere else.
5. A check starts out waiting. Only a reviewer or a lead can pass it, and never one who finished either square as it now stands.
6. Only a reviewer or a lead can send a square back, and they have to say why. The square then names whoever traced it, and keeps that reason until it's finished again.
7. Sending a square back cancels the checks on its own edges, and leaves every other check as it was. Nothing else cancels a check.
8. A square is settled just when it's finished, and the check on every edge that it shares has passed.
9. Nobody finishes, releases, passes or sends back something that has changed since their screen showed it. A square changes when it's claimed, released, finished or sent back, and not when a check on its edge does.

### Jobs
10. Only a lead can create, edit, archive or delete a job.
11. A job's grid keeps its size, so a square's number always means the same ground.
12. No square or check of an archived job changes.
13. A job's history is never rewritten, and a job that has any can't be deleted.
14. The history has just one entry for each claim, release, finish, pass and sending back, and no others.

### People
15. No invitation can be accepted once the lead who last sent it has been disabled or demoted. The exception is one that was sent before the app recorded senders.

### Who sees and does what
| | Analyst | Reviewer | Lead |
|-|-|-|-|
| See every job, its grid, its checks and its history | yes | yes | yes |
| Claim a square, and finish or release their own | yes | yes | yes |
| Pass a check, or send a square back | | yes | yes |
| Release someone else's square | | | yes |
| Create, edit, archive and delete jobs | | | yes |
| See email addresses, invite people, give roles and disable accounts | | | yes |

Nobody gets an account without an invitation, and someone who isn't signed in sees nothing.

## Other rules that people will notice
- A grid is 1 to 40 squares each way, numbered along each row from the north-west corner. A new job's form starts with the size of the newest job that isn't archived.
- Someone may hold any number of squares, but not two that share an edge.
- A reviewer can send back any finished square, even a settled one or their own, from its panel or from one of its seams. Its settled neighbors go back to being finished.
- The reason for sending a square back stays in the history for good.
- A person's figures count steps, so a square that they finished twice counts twice.
- "Claim the next square" gives someone their own sent-back squares first, and other people's last. Among equals it takes the one with the most finished neighbors, and then the lowest number.
- "Next check" goes across the map and round to its start, and skips checks on the reviewer's own squares.
- The search on the list of checks goes by the seam, the job and who traced it.
- A zoomed map pans to a square when the keyboard moves the focus there, and to a square or a seam's two squares when their panel opens. It keeps its zoom, and stays still if they're wholly in view already. If they can't fit at that zoom, it centers them. Other people's work never moves it.
- A job's percentage counts settled squares and is rounded down, so it's only 100 when the job is done.
- Archiving a job freezes its claims as they are, and takes it off the first screen's cards and the list of checks. Archiving or restoring it leads to its map, unless its settings have unsaved changes.
- Disabling or demoting a lead withdraws every unaccepted invitation that they were the last to send, whatever its role, just as "Withdraw invitation" does. Enabling or promoting them again brings none back. Changing an invited person's role doesn't count as sending their invitation.
- Disabling an account doesn't release its squares. A lead does that from each square's panel.
- People can change their own name, and the history shows the current one.
