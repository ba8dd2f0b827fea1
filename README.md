# Signed Off After the Shoot

A web app that follows each property owner on a film from the last day of filming to a final release. Location managers log visits, complaints and photos. The accountant settles complaints and records signed releases. Everyone sees who needs a settlement, a signature or nothing, and which releases have been overtaken by a reshoot or a new complaint. It prints release forms, and gives its lists of owners and complaints as spreadsheets.

    ADMIN_EMAIL=you@example.com ADMIN_PASSWORD=a-long-password stet run --watch

Open http://127.0.0.1:8081 and sign in with those, as the first accountant. From the menu under your name, set up the production and invite the crew. Nobody can join uninvited, and until mail is set up, invitations are printed in the terminal. Any accountant can demote or disable another. Have your lawyer read the release form's wording before you rely on it.

`stet prove` proves the claims, and `stet test --scripts` runs the tests, which need Node 22.15 or later and Python 3.

NOTES.md has the rules and the open questions. In the code, start with src/history.stet and src/status.stet, which say what an owner needs, and then src/state.stet and src/access.stet. The page is in site/.

## What's proved
For every possible history (src/status.stet and src/objections.stet):
- An owner is finished just when every complaint is settled, and a release follows every visit, complaint and settlement.
- A release is overtaken just when it doesn't follow them all.
- A new complaint reopens an owner, and so does a new visit on or after the day of their latest signature.
- A sign-off that's accepted finishes the owner, and a second settlement of a settled complaint is refused.

For every mutation, and also checked on each save (`State.rules`):
- Only an accountant can settle, sign off, void, remove an owner, or rename one who has signed. Nothing that a location manager does makes an owner finished.
- No settlement or release is saved that the checks above would refuse.
- An entry can be voided but never edited, and an owner who has had a complaint or a release is never removed.
- Nobody records or voids an entry in someone else's name.
- Every settlement has an amount, which never changes.

And besides:
- `sign_off` fails if there's a complaint on file that the caller's screen didn't have. That the page sends what it showed is only tested.
- Only one function can look inside a saved payment, and it only answers an accountant.

The proofs take Stet's store and its sign-in on trust.

## What's only tested
That a fair settlement or sign-off is accepted, with the amount that was typed. Every screen, list, total and spreadsheet, including which events are named as overtaking a release. The limits on dates, duplicates and the currency. Who can see or remove a file, and that visitors and people who have left are kept out. Races, lost replies, crashes, and a run of 500 owners through the built server.

## Stet's parts
The page uses the look, data_table, uploads, icons, avatar, dialog, toasts, tabs, menus, tooltips and combobox. It leaves out zoomable, since a photo opens in its own tab; panes, since a file has a screen to itself, which suits a phone; and shortcuts, since no screen has more than a few commands.

## Putting it online
For a hosting service, run `stet release --verify --target x86_64-linux-gnu` and then `stet deploy docker`, which adds a Dockerfile and out/backup. Ship everything in out/, and give it these settings. `stet doc DEPLOY BACKUPS` has the rest.
- HOST=0.0.0.0 serves other machines, and PORT is 8080 by default. HOSTS lists the names that people call it by, separated by commas, such as notes.example.com or a router's nas.lan or nas.fritz.box. The server refuses any other, apart from an address or a local name such as localhost.
- STET_BEHIND_PROXY=https says that a proxy in front of it handles TLS. With no proxy, as on a local network, set it to `none`. Passwords and cookies then travel unencrypted.
- DATA is the folder that it saves in, which has to be on a disk that lasts. After the first start, set DATA_THERE=1, so that it won't start empty if that disk is missing. Back it up with `out/backup --from FOLDER --to NEW_FOLDER`, and never with cp.
- ADMIN_EMAIL and ADMIN_PASSWORD add an accountant. Use an address that's yours, since its mail can reset the password. If no accountant can sign in, a new address adds another.
- SMTP is the mail relay's HOST:PORT, and SMTP_LOGIN is user:password@HOST if it needs a login. MAIL_FROM is the sender's address, and SITE_URL is where a mail's links lead.
