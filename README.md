# Tiles and Their Seams

This web app shares out the work of tracing roads from satellite images, so that two people never trace neighboring squares at once and every join gets checked.

A lead divides a job into a grid of numbered squares. An analyst claims a square, traces it in their own tool and marks it finished, and the squares beside it wait meanwhile. Wherever two finished squares meet, a check opens on their shared edge, which is called a *seam*. A reviewer passes the check if the roads meet, or else sends one square back with a note. A square is *settled* once it's finished and all of its seams have passed, and the map shows the settled areas growing. A lead can also leave out squares that need no tracing, such as sea.

## Trying it
You need Stet, and Node 22.15 or later. Start the server from this folder:

    ADMIN_EMAIL=admin@example.com ADMIN_PASSWORD=a-password stet run

The first build can take a minute or two, and the server then prints `ready 8080`. It serves only this machine, and saves everything in the folder data/. Choose a password of your own for anything but a trial.

1. **Sign in.** Open http://127.0.0.1:8080 and sign in as `admin@example.com`, with the password `a-password`. You're the first lead.
2. **Invite a reviewer.** You need one, since nobody passes a check on a square that they finished. Press "People" and then "Invite someone". Enter `Rita` and `rita@example.com`, choose the role "Reviewer", and press "Invite".
3. **Accept as Rita.** The server prints the invitation in place of mailing it. Copy the link that starts `http://127.0.0.1:8080/reset#` from its output, without the quotes, and open it in a private window. Enter the password `ritas-password`, press "Set password" and then "Sign in with it", and sign in as `rita@example.com`.
4. **Create a job.** In your first window, press "Jobs" and then "New job". Name it `Ferry`, make it 2 squares across and 1 down, and press "Create job".
5. **Finish both squares.** Press "Claim the next square". The map marks square 2 as beside a claim, so nobody can take it yet. Press "Mark finished" and then "Yes, it's finished". Do the same again for square 2, and a check opens between them.
6. **Send a square back, if you like.** In Rita's window, open Ferry and press "Review 1 check". Press "Send back 2…", write `The coast road stops short`, and press "Send back square 2". The check is canceled. Close her panel, and in your own window claim and finish square 2 again, which opens a new check.
7. **Pass the check.** With Ferry open in Rita's window, press "Review 1 check" and then "Pass: the roads meet". Both squares turn dark green, and the job says "100% settled".

Press Ctrl-C to stop the server. NOTES.md has all of the rules, and says what each role may do.

## What's proved
`stet prove` shows that these hold on the server for any requests, in any order.

- Two squares that share an edge are never in progress at once.
- An edge has a check just when both of its squares are finished. Sending a square back cancels the checks on its own edges and no others, and nothing else cancels one.
- People claim squares only for themselves. Only its holder finishes a square, and only they or a lead release it. Whoever loses a square to a lead gets a notice.
- Only a reviewer or a lead passes a check or sends a square back, and nobody passes a check on a square that they finished as it now stands.
- Only a lead changes a job or leaves squares out. A left-out square is never in progress or finished, and an archived job's squares and checks don't change.
- Each of those steps on a square or a check is recorded once in the history, which is never rewritten.
- A step is accepted just when the rules about roles, squares and checks allow it, and changes nothing if it's refused. Finishing, releasing, passing and sending back are refused if the browser sends an old version of the square or the seam.
- The map is sent the true status of every square and check, so no square is called settled beside an unfinished one that's in the job.

The proofs trust Stet's store, and its sign-in to say who is calling and in what role. They don't cover a request that panics, which saves nothing. Nor do they cover what an earlier release saved, though a new release tests that for neighbors in progress and for missing or stray checks. `stet prove --list-claims` lists every claim.

## What's only tested
`stet test --thorough --scripts` covers the rest.

- Nothing about the page is proved. That includes what it draws, and which version a panel sends, on which the "has changed since" warning depends. Its layout is tested in Chromium alone.
- The names, notes, reasons and lines of history that the screens get are only tested. So are the wording of refusals, and reading what people type, such as "1-4, 9".
- Inviting people, giving roles, disabling accounts and keeping visitors out are only tested.
- It's only tested that each request runs the step that it's named for, and that a valid step doesn't panic.
- The tests also compare the steps with a plain model, race people against each other, lose replies, crash the server, and take a job of 40 by 40 from its first claim to its last pass. One follows the steps under "Trying it".

## Removing a lead
Disable them or give them another role, under People. That withdraws the unaccepted invitations that they were the last to send. Check the rest by hand:
- **Accounts that have been accepted stay,** and one could be a second address of theirs. Look through People for addresses that you don't know, and for roles that they gave or accounts that they enabled. Start with the leads.
- **Some invitations stay:** those sent before the app recorded senders, and any of theirs that another lead has sent again. Search People for "invited", and withdraw those that you can't vouch for.
- **Their squares stay claimed** until a lead releases them.
- **If they can change the server's settings,** a new ADMIN_EMAIL would make them a lead again.

## Putting it online
Stet's pages are experimental.

For a hosting service, run `stet release --verify --target x86_64-linux-gnu` and then `stet deploy docker`, which adds a Dockerfile and out/backup. Ship everything in out/, and give it these settings. `stet doc DEPLOY BACKUPS` has the rest.
- HOST=0.0.0.0 serves other machines, and PORT is 8080 by default. HOSTS lists the names that people call it by, separated by commas, such as notes.example.com or a router's nas.lan or nas.fritz.box. The server refuses any other, apart from an address or a local name such as localhost.
- STET_BEHIND_PROXY=https says that a proxy in front of it handles TLS. With no proxy, as on a local network, set it to `none`. Passwords and cookies then travel unencrypted.
- DATA is the folder that it saves in, which has to be on a disk that lasts. After the first start, set DATA_THERE=1, so that it won't start empty if that disk is missing. Back it up with `out/backup --from FOLDER --to NEW_FOLDER`, and never with cp.
- ADMIN_EMAIL and ADMIN_PASSWORD add the first lead. Use an address that's yours, since its mail can reset the password. If no lead can sign in, a new address adds another. Any lead can demote or disable the others.
- SMTP is the mail relay's HOST:PORT, and SMTP_LOGIN is user:password@HOST if it needs a login. MAIL_FROM is the sender's address, and SITE_URL is where a mail's links lead. Nobody can be invited without these.

## Changing it
AGENTS.md says where things are in the code, and what its words mean.

The page uses Stet's look, data tables, zoomable frame, dialogs, menus and toasts. A notice of a release isn't a toast, since it has to last until it's dismissed. The page leaves out panes, since the panel has one useful width; tooltips, since a press shows more and works on a phone; shortcuts, since its only keys move the focus on the map; and tabs, since each panel has its own address.
