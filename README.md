# Tiles and Their Seams

A work grid for tracing roads from satellite images. A lead divides a job into numbered squares. Analysts claim a square, trace it in their own tool and mark it finished, and its neighbors wait meanwhile. Wherever two finished squares meet, a check opens on their shared edge, or *seam*. A reviewer passes it or sends one square back, for anyone or themselves to fix, and the map shows the settled areas growing as everyone works. Where the ground needs no tracing, such as sea, a lead can leave squares out of the job, and bring them back later.

    ADMIN_EMAIL=you@example.com ADMIN_PASSWORD=… stet run --watch

Open http://127.0.0.1:8081 and sign in with those, as the first lead. Create a job, and invite analysts and reviewers under People. `stet run` prints each invitation's link in place of mailing it, and so does a built server with SMTP=log. It needs Node 22.15 or later.

NOTES.md has the rules, who may do what, and what was decided where SPEC.md is silent.

## Removing a lead
Disable them or give them another role, under People. That withdraws the unaccepted invitations that they were the last to send. Check the rest by hand:
- **Accounts that have been accepted stay,** and one could be a second address of theirs. Look through People for addresses that you don't know, and for roles that they gave or accounts that they enabled. Start with the leads.
- **Some invitations stay:** those sent before the app recorded senders, and any of theirs that another lead has sent again. Search People for "invited", and withdraw those that you can't vouch for.
- **Their squares stay claimed** until a lead releases them.
- **If they can change the server's settings,** a new ADMIN_EMAIL would make them a lead again.

## What's proved
`stet prove` shows three groups of things about the server. "Where the proofs stop" says what they leave out.

### What's saved
No request can break these rules, even by code that's added later. The server also tests them at every save.

- Two squares that share an edge are never in progress at once.
- An edge has a check just when both of its squares are finished.
- A check is canceled only by sending back one of its own two squares.
- A check starts out waiting and is passed once, by a reviewer or a lead who didn't finish either square as it now stands.
- People claim squares only for themselves. Only its holder finishes a square, and only they or a lead release it.
- Only a reviewer or a lead sends a square back. If it goes straight to being in progress, that person holds it.
- A square that's sent back names the person who traced it, and keeps its reason until it's finished again.
- A square gets a new version whenever it's claimed, released, finished or sent back. That's how the server tells that a screen is behind.
- A left-out square is never in progress or finished, and has no check.
- Only a lead leaves squares out or brings them back. That changes no claim, no check and no reason for sending back.
- Every claim, release, finish, pass, sending back, leaving out and bringing back adds just one entry to the history, which says who did what and when. "Send back and fix it myself" adds two, for the sending back and the claim. An entry for leaving out or bringing back lists just the squares that changed.
- The history gets no other entries. None is changed, and none is removed unless its job is deleted.
- Whoever loses a square to a lead's release gets a notice of who released it and when, and nobody gets one otherwise. It stays until they dismiss it or claim that square again.
- Only a lead changes a job. Its grid keeps its size, and it isn't deleted once a square has been claimed.
- While a job is archived, none of its squares or checks changes, and no square is left out or brought back.
- Only a lead sets someone else's name.

### What each step does
The steps are claiming, releasing, finishing, passing, sending back, leaving out and bringing back. They're in src/tracing.stet, and the compiler refuses any other code that edits a square, a check, what's left out or the history, apart from deleting a job.

- A step is accepted just when NOTES.md's rules about roles, squares and checks allow it, and changes nothing if it's refused.
- Finishing, releasing and sending back are refused if the browser sends an old version of the square. A change to the checks on its edges doesn't make it old.
- Passing or sending back from a seam's panel is refused if that check, or either of its squares, has changed from the version that the browser sends. So there, someone else's pass does stop a sending back.
- "Send back and fix it myself" is accepted just when sending back would be and no neighbor is in progress. It cancels the same checks and saves the same reason, and whoever pressed it holds the square at once.
- Leaving out and bringing back change all of the chosen squares that aren't already as asked, and no others. At least one square stays in the job.
- Every other step changes only the square or the check that was asked for. Finishing also opens a check with each finished neighbor, and sending back cancels those on the square's own edges. All other squares and checks stay as they were, in every job.

### What the screens get
- The map and the job cards are sent every square's true status. A square is settled just when it's finished and its seams with the squares that are in the job have all passed. So none is settled beside an unfinished square that's in the job.
- The map is sent each of the job's checks once, with its true status, and is told just which squares wait for a neighbor.
- Each job that isn't archived has a card, with its true count of waiting checks. No other job has one.
- Every square and seam has a panel, which is sent its own true status and current version.
- Each person's figures are the counts of the job's history entries.
- "Claim the next square" claims the square that it names. It's accepted just when a square is free, and the screen is told whether one is.
- A lead can delete any job in which no square was ever claimed. Its history and its left-out squares go with it, and no other job's do.
- Everyone is sent all of their own notices, each with its true square and time, and nobody else's. Dismissing one removes just that notice, never a newer one for the same square, and adds nothing to the history.
- Given the list of the team's members, a waiting check is found to be stuck just when every active reviewer and lead finished one of its squares.

### Where the proofs stop
- **Nothing about the page is proved.** An open panel follows other people's changes, but sends the version that its reader knows of, so that the server refuses a decision on something that changed meanwhile. Choosing that version is only tested.
- **The rest of what the screens get is only tested.** That includes who holds or traced a square, the reasons that are shown, the lines of the history and their order, and what a panel says of the squares and seams beside it. So are reading the team's members and sending the list of stuck checks.
- **Reading what people type is only tested.** That covers a choice such as "1-4, 9", and refusing a reason that's blank or too long. So is the wording of a refusal, and which square it names.
- **Who has which role isn't proved.** The proofs trust Stet's store, and its sign-in to say who is calling and in what role. Inviting people, giving roles and disabling accounts are only tested.
- **A request that panics saves nothing, and the proofs don't cover it.** It's only tested that no valid step panics, and that each request runs the step that it's named for.
- **What an earlier release saved isn't proved.** A new release does test it for neighbors in progress, missing or stray checks, work on left-out squares, and squares or history with no job.

## What's only tested
`stet test --thorough --scripts` covers the rest.

- The steps agree with a plain model on generated moves and races, and on every race of two moves from one position.
- Thirteen races go through the server in every order of arrival, while the first call is still being saved. Four are also run 200 times each on the built server. Four simulations shuffle the server's own tasks as well, though only in about ten orders each, unless you add `--for`.
- Disabling or demoting a lead withdraws just their invitations, as a plain model does on generated changes to the team. The server also checks at every save that no recorded invitation's sender has been disabled or demoted.
- A lost reply or a crash doesn't repeat or lose a claim.
- "Send back and fix it myself" opens the square's panel, is disabled beside a square that's in progress, comes after the plain button by keyboard, and fits on a phone. The outline of an open square is drawn after the marks of passed seams.
- The page draws what it's sent. Every decision's first press is stopped just if its square was redone while the panel was open, through sign-ins, waits, outages and dismissed notices. The reason stays, and a second press works.
- Each panel starts at its top, however it's opened. The map can be read in thirty sizes of window, from 320 by 280 up, and on a phone held sideways.
- Typed numbers and ranges are read as a plain model reads them. Picking squares and blocks works by pointer, keyboard and touch, and a refusal keeps the choice and the reason.
- Percentages and totals count only what's in the job, a left-out square is on nobody's list, and the history writes the right ranges. The map's numbers show only while they can be read, which is tested in Chromium alone.
- The map, the panels and the notices name the right people, and offer the right buttons. A notice outlasts a restart, and the warnings about stuck checks follow changes to the team.
- A zoomed map pans to the keyboard's square, and to the square or the seam whose panel opens, and not for other people's work.
- A search finds just the rows that show what was typed, and no button beside a job's settings or a reason for sending back loses what was written there.
- The longest names fit on a phone, and one that's written from right to left doesn't move what's beside it. No screen is sent a name with a character that could reorder the text round it.
- Squares are numbered along each row. The lists of checks, of one's own squares and of the history are right, and "Claim the next square" picks as NOTES.md says.
- A visitor sees no job, nobody joins without an invitation, and only a lead manages people or sees email addresses. No table is `Private`, since the whole team may see every square, check and entry, and a notice says no more than the history does.
- The built server takes a job of 40 by 40 from its first claim to its last pass, sends back half of its squares for the lead to fix, and leaves out all but one square of another. The page is tried on one that size in a real browser.

## Finding your way
- share/grid.stet is the geometry, and share/ranges.stet reads and writes a choice such as "1-4, 9". Both sides use them.
- In src/, start with records.stet and state.stet, which have the saved rows and their rules. access.stet says who may do what, and tracing.stet has the steps. They call "Send back and fix it myself" *taking over*. meaning.stet defines the words that the claims use, and names.stet makes a name safe to show. The files that routes.stet lists export what the screens call.
- The page starts in site/src/app.stet. job_frame.stet is a job's map, panning.stet keeps one's place on it, picking.stet has the squares that a lead is choosing on it, and the `_panel` and `_panels` files are what's beside it. They send their decisions through deciding.stet.
- The .tests files are the tests. Add each new screen to src/screens.tests. package.stet limits what the server and the page can access. Run `stet accept` after changing a saved type.

The page uses Stet's look, data tables, zoomable frame, dialogs, menus and toasts. A notice of a release isn't a toast, since it has to last until it's dismissed. The page doesn't use `calls.deciding_on`, which forgives a change once anything else is saved. It leaves out panes, since the panel has one useful width; tooltips, since a press shows more and works on a phone; shortcuts, since its only keys move the focus on the map; and tabs, since each panel has its own address.

## Putting it online
Stet's pages are experimental.

For a hosting service, run `stet release --verify --target x86_64-linux-gnu` and then `stet deploy docker`, which adds a Dockerfile and out/backup. Ship everything in out/, and give it these settings. `stet doc DEPLOY BACKUPS` has the rest.
- HOST=0.0.0.0 serves other machines, and PORT is 8080 by default. HOSTS lists the names that people call it by, separated by commas, such as notes.example.com or a router's nas.lan or nas.fritz.box. The server refuses any other, apart from an address or a local name such as localhost.
- STET_BEHIND_PROXY=https says that a proxy in front of it handles TLS. With no proxy, as on a local network, set it to `none`. Passwords and cookies then travel unencrypted.
- DATA is the folder that it saves in, which has to be on a disk that lasts. After the first start, set DATA_THERE=1, so that it won't start empty if that disk is missing. Back it up with `out/backup --from FOLDER --to NEW_FOLDER`, and never with cp.
- ADMIN_EMAIL and ADMIN_PASSWORD add the first lead. Use an address that's yours, since its mail can reset the password. If no lead can sign in, a new address adds another. Any lead can demote or disable the others.
- SMTP is the mail relay's HOST:PORT, and SMTP_LOGIN is user:password@HOST if it needs a login. MAIL_FROM is the sender's address, and SITE_URL is where a mail's links lead. Nobody can be invited without these.
