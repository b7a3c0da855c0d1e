# Tiles and Their Seams

A work grid for tracing roads from satellite images. A lead divides a job into numbered squares. Analysts claim a square, trace it in their own tool and mark it finished, and its neighbors wait meanwhile. Wherever two finished squares meet, a check opens on their shared edge, or *seam*. A reviewer passes it or sends one square back, and the map shows the settled areas growing as everyone works.

    ADMIN_EMAIL=you@example.com ADMIN_PASSWORD=… stet run --watch

Open http://127.0.0.1:8081 and sign in with those, as the first lead. Create a job, and invite analysts and reviewers under People. `stet run` prints each invitation's link in place of mailing it, and so does a built server with SMTP=log. It needs Node 22.15 or later.

NOTES.md has the rules, who may do what, and what was decided where SPEC.md is silent.

## What's proved
`stet prove` shows that no mutation can break these, including any that's added later. The server also tests them at every save.

- Two squares that share an edge are never in progress at once.
- An edge has a check just when both of its squares are finished.
- A check is canceled only by sending back one of its own two squares.
- A square is claimed in one's own name, finished only by its holder, released only by them or a lead, and sent back only by a reviewer or a lead.
- A check starts out waiting and is passed once, by a reviewer or a lead who didn't finish either square as it now stands.
- Only a lead changes a job. Its grid keeps its size, it isn't deleted once work has begun, and its squares and checks don't change while it's archived.
- The history is only added to, and only in one's own name.

These are proved of the functions that do the work. That the exports pass them the right square is only tested.

- Claiming succeeds for any open square of a job that isn't archived, unless a neighbor is in progress.
- Sending a square back cancels every check on its edges, and leaves every other check and square as it was.
- A square counts as settled just when it's finished and all of its seams have passed, so never beside an unfinished one.

The proofs trust Stet's store, and its sign-in to say who is calling.

## What's only tested
`stet test --thorough --scripts` covers the rest. Nothing about the page is proved.

- Finishing, releasing, passing and sending back are accepted whenever they should be, by comparison with a plain model.
- A decision from a screen that's out of date is refused. So is all but one of several that clash, and a lost reply or a crash doesn't repeat or lose a claim.
- The map, the figures, the lists and the history show the right things, and "Claim the next square" picks as NOTES.md says.
- A visitor sees no job, and only a lead sees email addresses. No table is private, since the whole team may see every row.
- The built server takes a job of 40 by 40 from its first claim to its last pass.

## Finding your way
- share/grid.stet is the geometry, which both sides use.
- In src/, start with records.stet and state.stet, which have the saved rows and their rules. access.stet says who may do what, and tracing.stet has the steps. The files that routes.stet lists export what the screens call.
- The page starts in site/src/app.stet. job_frame.stet is a job's map, and the `_panel` files are what's beside it.
- The .tests files are the tests, and package.stet limits what the server and the page can access. Run `stet accept` after changing a saved type.

The page uses Stet's look, data tables, zoomable frame, dialogs, menus and toasts. It leaves out panes, since the panel has one useful width; tooltips, since a press shows more and works on a phone; shortcuts, since its only keys move the focus on the map; and tabs, since each panel has its own address.

## Putting it online
Stet's pages are experimental.

For a hosting service, run `stet release --verify --target x86_64-linux-gnu` and then `stet deploy docker`, which adds a Dockerfile and out/backup. Ship everything in out/, and give it these settings. `stet doc DEPLOY BACKUPS` has the rest.
- HOST=0.0.0.0 serves other machines, and PORT is 8080 by default. HOSTS lists the names that people call it by, separated by commas, such as notes.example.com or a router's nas.lan or nas.fritz.box. The server refuses any other, apart from an address or a local name such as localhost.
- STET_BEHIND_PROXY=https says that a proxy in front of it handles TLS. With no proxy, as on a local network, set it to `none`. Passwords and cookies then travel unencrypted.
- DATA is the folder that it saves in, which has to be on a disk that lasts. After the first start, set DATA_THERE=1, so that it won't start empty if that disk is missing. Back it up with `out/backup --from FOLDER --to NEW_FOLDER`, and never with cp.
- ADMIN_EMAIL and ADMIN_PASSWORD add the first lead. Use an address that's yours, since its mail can reset the password. If no lead can sign in, a new address adds another. Any lead can demote or disable the others.
- SMTP is the mail relay's HOST:PORT, and SMTP_LOGIN is user:password@HOST if it needs a login. MAIL_FROM is the sender's address, and SITE_URL is where a mail's links lead. Nobody can be invited without these.
