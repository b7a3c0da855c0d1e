# Notes

## Open questions
The brief is silent on these. Each has the answer that the app gives today.

- **Does sending a square back also cancel the checks on its edges that had already passed?** Yes. The square will be traced again, so an earlier pass says nothing about it.
- **Who reworks a square that was sent back?** Anyone may claim it, and whoever traced it is offered it first. It isn't put straight back in their hands, since a neighbor may be in progress.
- **May a reviewer trace?** Yes, but they can't then pass a check on their own square. A team needs a second reviewer or a lead for those.
- **Does a claim run out?** No, since the app can't see whether work is going on in the tracing tool. A lead sees how long each square has been held, and can release it.

## Rules that always hold

### The grid
1. Two squares that share an edge are never in progress at once, even if they're claimed together. Squares that only touch at a corner may be.
2. A square is claimed only by the person who will trace it, and is never taken over while they hold it.
3. Only the person who holds a square can finish it. Only they or a lead can release it.
4. Wherever two finished squares share an edge there's exactly one check, and there's none anywhere else.
5. A check starts out waiting. Only a reviewer or a lead can pass it, and never one who traced either of its squares.
6. Only a reviewer or a lead can send a square back, and they have to say why.
7. Sending a square back cancels the checks on its own edges, and leaves every other check as it was. Nothing else cancels a check.
8. A square is settled just when it's finished, and the check on every edge that it shares has passed.
9. Nobody passes or sends back work that has changed since their screen showed it.

### Jobs
10. Only a lead can create, edit, archive or delete a job.
11. A job's grid keeps its size, so a square's number always means the same ground.
12. No square or check of an archived job changes.
13. A job's history is never rewritten, and a job that has any can't be deleted.

### Who sees and does what
| | Analyst | Reviewer | Lead |
|-|-|-|-|
| See every job, its grid, its checks and its history | yes | yes | yes |
| Claim a square, and finish or release their own | yes | yes | yes |
| Pass a check, or send a square back | | yes | yes |
| Release someone else's square | | | yes |
| Create, edit, archive and delete jobs | | | yes |
| See email addresses, invite people, give roles and disable accounts | | | yes |

Nobody gets an account without an invitation, and someone who isn't signed in sees nothing.
