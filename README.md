# Signed Off After the Shoot

After filming, a production needs each property owner to sign a release. This web app follows every owner from the last day of filming to that signature. It shows who needs a settlement, a signature or nothing, and it reopens an owner when the crew returns or a new complaint comes in.

Location managers log visits, complaints and photos. Accountants also settle complaints, record signed releases, and keep each owner's balance, and only they see amounts. The app prints release forms and statements, and gives its lists of owners, complaints and accounts as spreadsheets.

## Starting it
With Stet installed, run this in the project's folder:

    ADMIN_EMAIL=you@example.com ADMIN_PASSWORD=a-long-password stet run --watch

Open http://127.0.0.1:8081 and sign in with that address and password, as the first accountant. In the menu under your name, "Production" sets the title, currency and time zone, and "People" invites the crew. Nobody can join uninvited, and until mail is set up, invitations are printed in the terminal. Accountants have equal powers, so any of them can demote or disable another.

## One owner, from filming to a release
Try this in a new production, whose currency is USD.

1. Press "Add an owner". Enter Ada Finch and Mill House, set the last day of filming to December 1, 2026, and press "Add owner". Her file opens with the filming as its first visit, and says "Needs a signature".
2. The production gave her a deposit. Press "Record a deposit", enter 2000 and November 28, 2026, and save it. Her balance reads "To recover $2,000.00".
3. She finds some damage. Press "Log a complaint", enter "Scratched floor" and December 2, 2026, and save it. The file now says "Needs a settlement".
4. Press "Settle" beside the complaint, enter 450, and save it. That comes out of the deposit, so the balance reads "To recover $1,550.00", and she needs a signature again.
5. She returns the rest. Press "Record a refund", enter 1550 and December 8, 2026, and save it. The balance reads "Square".
6. "Print a form" shows the release for her to sign. Press "Back to Ada Finch" and then "Record a release". Enter December 10, 2026 as the day that she signed, and press "Sign off". The file says "Finished".
7. The crew comes back. Press "Log a visit", choose "Reshoot" and December 15, 2026, and save it. Her release now says "Overtaken by the reshoot on Dec 15, 2026." The list of owners marks her "Reopened", and she has to sign again.

Nothing in a history is ever edited. If you make a mistake, press "Void…" beside that entry, and record it again.

## What's proved
An entry *stands* until it's voided. A *transfer* is a deposit, a payment or a refund, and an *owner* is one file. The proofs take Stet's store, its sign-in and the server's clock on trust. Those about a request don't cover a crash in the middle of it, or a save that the store then refuses.

- **Status.** An owner is finished just when every complaint is settled, and a release follows every visit, complaint and settlement that stands. A release is overtaken by just those that it doesn't follow, so a new visit or complaint reopens its owner, whatever the date. A transfer finishes and reopens nobody.
- **Roles.** Only an accountant can settle, record a transfer, sign off, void, remove an owner or set up the production. A location manager can't make an owner finished, or rename one who has had a complaint, a transfer or a release. Nor can they remove someone else's file, or one from a complaint that has had a settlement.
- **The record.** A visit, complaint, settlement, transfer, sign-off or void is accepted just when the rules allow it, and is saved as it was sent, under its sender's account. No entry is edited, or added with a date after today. Each change of an owner's name, property or address is recorded. An owner who has had a complaint, a transfer or a release is never removed.
- **Money.** A complaint has at most one standing settlement, and no amount ever changes. A balance is the standing settlements and refunds, less the standing deposits and payments. No payment or refund is saved for more than is owed. The server chooses a form's closing words to fit the balance, so never "nothing more is owed" while that file has something to pay.
- **Old screens.** A sign-off or a void is accepted only if the page sent just the visits, complaints, settlements, transfers and releases that stand now, and the same names for the owner and the property. A settlement needs the same names and currency, and a transfer also needs the same settlements and transfers. Removing an owner destroys no details, entry or file that the page didn't have.
- **Secrets.** No amount, memo or release's remarks makes any difference to the lists and the owners' files that a location manager is sent. They're refused the accounts and every statement. No scan of a settlement, a transfer or a release is listed for them, or found for them to download.

## What's checked at run time
Each save is checked against the rules in src/state.stet. Most are also proved, but six are only checked and tested. Those refuse a save that would newly list an owner twice, give two people the same name, let a location manager set someone else's name, change the currency while a settlement or a transfer stands, put a release in the future by changing the time zone, or leave a removed owner's files behind.

A new build won't start unless the saved settlements, complaints and amounts pair up.

## What's only tested
- Nothing about the page is proved. That includes sending what was typed, printing the words that the server chose, and making an old form send what it knew before a change, however that change arrived (src/old_screens.tests).
- The lists, histories, sums, totals, statements and spreadsheets are compared with a plain model on drawn histories (src/drawn.tests).
- That no other route gives a secret away is tested by playing a scene twice, and comparing what outsiders are sent (src/access.tests). That also covers email addresses, and whether there are scans. Nothing checks how long a reply takes.
- Examples cover the rest, including today's date in the time zone, which names count as the same, searches, uploads, invitations, races, crashes, a slow link and a run of 500 owners. They check that both papers fit across Letter and A4, but not how they run on to further sheets.

## The release form's wording
Have your lawyer read this before you rely on it. A form lists the visits and complaints that it covers. It then says "I confirm that the property has been returned to me, that any complaint above has been settled, and that", and ends in one of four ways.

| When | How it ends |
|-|-|
| The account is square | nothing more is owed to me. |
| There's something to pay | nothing more will be owed to me once I have been paid the balance on my statement of DATE. |
| There's something to recover | nothing more is owed to me. I will return the balance on my statement of DATE to the production. |
| A location manager prints it while a settlement, deposit, payment or refund stands, whatever the balance | nothing more will be owed to me once I have been paid any balance due to me on my statement of DATE. I will return any balance due from me on that statement to the production. |

DATE is the day of printing, in the production's time zone. So print the statement along with the form, and print both again if the balance changes before they're signed. A location manager has to get that day's statement from an accountant.

## Old settlements
A settlement counts as unpaid until a payment is recorded, and so does one from before the app kept balances. So record the deposits, payments and refunds that were already made before you pay anyone from the Accounts screen. A payment can't exceed what's to pay, so if an owner was paid while they still held a deposit, record that payment before the deposit. A build from before balances can't read the data once any of the three has been recorded.

## Limits
- One server holds one production.
- A form speaks for one property, even if its owner has another. Each property has its own file and its own balance.
- Two files for one property aren't merged. An owner who was listed twice, before their spellings counted as the same, keeps both. One form can then say that nothing more is owed while the other file has something to pay, so keep to one of them.
- The app knows days, not hours. It accepts a release that's dated on the day of a visit, so the accountant has to check that the crew didn't come back after it was signed.
- The app keeps no copy of a form or a statement, and two statements of one day can differ.
- A form that has lost touch with the server can still be printed, though its words may be out of date.
- A long form may leave the signature on a sheet by itself.
- If you leave a form's date untouched, it moves to the new day at midnight.
- A disabled accountant's invitations work until they're deleted on People.
- A name that someone has given up can be taken by someone else. A lookalike letter from another alphabet also makes a name count as different.
- Location managers see each transfer's kind, so a payment or a refund tells them which way money was owed at the time.
- There's no quota on entries or files, so anyone whom you invite could fill the disk. Each entry rewrites its owner's whole history, so 2,000 of the longest complaints against one owner took 3 GB.

## Putting it online
For a hosting service, run `stet release --verify --target x86_64-linux-gnu` and then `stet deploy docker`, which adds a Dockerfile and out/backup. Ship everything in out/, and give it these settings. `stet doc DEPLOY BACKUPS` has the rest.
- HOST=0.0.0.0 serves other machines, and PORT is 8080 by default. HOSTS lists the names that people call it by, separated by commas, such as notes.example.com or a router's nas.lan or nas.fritz.box. The server refuses any other, apart from an address or a local name such as localhost.
- STET_BEHIND_PROXY=https says that a proxy in front of it handles TLS. With no proxy, as on a local network, set it to `none`. Passwords and cookies then travel unencrypted.
- DATA is the folder that it saves in, which has to be on a disk that lasts. After the first start, set DATA_THERE=1, so that it won't start empty if that disk is missing. Back it up with `out/backup --from FOLDER --to NEW_FOLDER`, and never with cp.
- ADMIN_EMAIL and ADMIN_PASSWORD add an accountant. Use an address that's yours, since its mail can reset the password. If no accountant can sign in, a new address adds another.
- SMTP is the mail relay's HOST:PORT, and SMTP_LOGIN is user:password@HOST if it needs a login. MAIL_FROM is the sender's address, and SITE_URL is where a mail's links lead.

## Working on the code
NOTES.md has the rules, and AGENTS.md says how to change the code. Start with src/history.stet and src/status.stet, which say what an owner needs, and src/balance.stet, which says who owes whom. The page is in site/. `stet prove` proves the claims, and `stet test --scripts` runs the tests, which need Node 22.15 or later, Python 3 and Chromium.

The page uses the look, data_table, uploads, icons, avatar, dialog, toasts, tabs, menus, tooltips and combobox. A statement has a plain table in place of data_table, since every line has to be printed in a fixed order, with no pages or sorting. The page leaves out zoomable, since a photo opens in its own tab; panes, since a file has a screen to itself, which suits a phone; and shortcuts, since no screen has more than a few commands.
