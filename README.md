# Signed Off After the Shoot

After filming, a production needs each property owner to sign a release. This web app follows every owner from the last day of filming to that signature. It shows who needs a settlement, a signature or nothing, and it reopens an owner when the crew returns or a new complaint comes in.

Location managers log visits, complaints and photos. Accountants also settle complaints, record signed releases, and keep each owner's balance, and only they see amounts. The app prints release forms and statements, and gives its lists of owners, complaints and accounts as spreadsheets.

## Starting it
With Stet installed, run this in the project's folder:

    ADMIN_EMAIL=you@example.com ADMIN_PASSWORD=a-long-password stet run --watch

Open http://127.0.0.1:8081 and sign in with that address and password, as the first accountant. In the menu under your name, "Production" sets the title, currency and time zone, and "People" invites the crew. Nobody can join uninvited, and until mail is set up, invitations are printed in the terminal. Accountants have equal powers, so any of them can demote or disable another.

## What's proved
A *transfer* is a deposit, a payment or a refund. An entry *stands* until it's voided. An *owner* is one name with one property, so someone with two properties has two files and two balances, and no rule here looks at both. That also goes for an owner who was listed twice before their spellings counted as the same.

For every possible history (src/status.stet, src/marks.stet and src/objections.stet):
- An owner is finished just when every complaint is settled, and a release follows every visit, complaint and settlement. They're reopened just when they have a release and aren't finished. A voided entry counts for nothing.
- The entries that overtake a release are just those that it doesn't follow, and each entry gets the right mark. Putting those in a list is only tested.
- No release is in force if a visit or a complaint that stands was entered after it. So a new one reopens an owner, whatever its date.
- A sign-off that's accepted finishes the owner, and no release is in force for an owner who isn't finished.
- Adding or voiding a transfer changes no owner's status, reopens nobody, and makes no difference to which releases are in force.

For every change that the server can make, and also checked on each save (src/state.stet):
- Only an accountant can settle, record a transfer, sign off, void, remove an owner, or set up the production. Nothing that a location manager does makes an owner finished.
- Once an owner has had a complaint, a transfer or a release, even a voided one, only an accountant can change their name, property or address.
- Each change of name, property or address adds an entry with the true old and new words, which is never voided. That a fair change is accepted, and that the page shows it, are only tested.
- No entry is added with a date after the production's today, or before the year 1000. Working out today from the time zone is only tested.
- Only an open complaint is settled. Nobody is signed off while no visit stands or a complaint is open, with a date before a visit or a complaint, or if they're already finished.
- A standing settlement always belongs to a standing complaint, and is the only one for it.
- Every settlement and transfer has an amount, which never changes, and no amount is saved without one.
- No payment is saved for more than is then owed to that owner, and no refund for more than they then owe.
- An entry can be voided but never edited, and an owner who has had a complaint, a transfer or a release is never removed.
- Nobody records, voids or attaches anything under someone else's account.
- A file is only attached to a standing entry. Only an accountant can attach one to a settlement, a transfer or a release, remove someone else's, or remove one from a complaint that has had a settlement, even a voided one.

For each request (src/entries.stet, src/decisions.stet, src/transfers.stet, src/balance.stet and src/owner_file.stet):
- A visit, complaint, settlement, transfer, sign-off or void is accepted just when the rules allow it, and is saved as it was sent. That includes an amount and its memo. So no balance prevents a deposit, a settlement, a sign-off or a void.
- What's to pay or to recover is worked out as the standing settlements and refunds, less the standing deposits and payments, and neither is ever below zero. The four sums beside it, putting it on each screen, and the limit that a refusal gives are only tested.
- The server chooses a release form's closing words to fit the balance, whoever asks. So it never chooses "nothing more is owed" while that owner's file has something to pay. An accountant gets the words for the balance as it is. A location manager gets those for any balance just when a settlement or a transfer stands, and otherwise those for a square one. Writing them on the form, with their date and the link or note beside it, keeping an open form up to date, and withholding it while a complaint is open, are only tested.
- A sign-off or a void is accepted only if the page had just the visits, complaints, settlements, transfers and releases that stand now, and the same names for the owner and the property.
- A settlement is accepted only if the page had the same names and the same currency. For a transfer, it also has to have had just the settlements and transfers that stand now.
- Removing an owner destroys no details, entry or file that the page didn't have. That a fair removal is accepted is only tested.

Those last three go by what the page sends. An open form takes in other people's changes as they come, but it sends what it had before them, until a press has been refused. **That part is only tested,** for each form, and each way that a change can reach it (src/old_screens.tests). That the page sends what was typed is only tested too. No proof about a request covers a crash in the middle of it, or a save that the store then refuses.

For what a location manager is sent (src/access.stet and src/privacy.stet):
- No amount or memo, standing or voided, makes any difference to the lists of owners, complaints and releases, to an owner's file, or to the choice of a form's closing words. Nor does it affect whether or how those are refused. Apart from the checks on each save, only one function can read a saved amount, and it only answers an accountant.
- An owner's file has no balance. They're refused the accounts and every statement, in the same way whatever the amounts. They do see each transfer's kind, so a payment or a refund tells them which way money was owed at the time.
- The remarks on a release, standing or voided, make no difference to those lists or to an owner's file. That a manager sees the rest of the release, and an accountant all of it, is only tested.
- An owner's file lists no scan of a settlement, a transfer or a release, and the function that finds a file to download never gives them one. That they can't tell in any other way whether there's a scan is only tested.

The proofs take Stet's store, its sign-in and the server's clock on trust.

## What's checked at run time
Each save is refused if it would newly list an owner twice or give two people the same name, or if it would change the currency while a settlement or a transfer stands, put a release in the future by changing the time zone, leave a removed owner's files behind, or let a location manager set another user's name. These are tested, but not proved.

A new build also checks the rows that older ones saved, and won't start unless their settlements, complaints and amounts pair up as above.

## What's only tested
- The lists, their order, an owner's history and sums, which words close their form, the page's totals and counts, statements, and the three spreadsheets are compared with a plain model on drawn histories (src/drawn.tests), and with answers worked out by hand.
- Secrets are tested by playing a scene twice, and comparing what every route sends to a location manager and a visitor (src/access.tests). That covers amounts, balances, memos and a release's remarks, voided or not; whether there are scans, with their names and contents; and email addresses. Neither the tests nor the proofs cover how long a reply takes.
- Which names count as the same is tested on drawn spellings (src/state.tests).
- Each cell on Complaints, Releases and Accounts is searched for, by both roles (src/search.tests).
- Both papers are measured at the widths of Letter and A4, with every field at its longest (src/papers.tests). How they run on to further sheets isn't tested.
- A form, a save and a link are timed in Chromium on a link of 4 Mbit/s, for an owner with 12 large photos (test/slow_link.mjs).
- The rest has examples: each screen, the release form and the statement's words; the range of a transfer's amount; Escape in each form; adding, correcting and removing an owner; notes; that a fair upload or removal of a file is accepted, which kinds of file are, and what a download is called; who may invite people or give roles; and that visitors and people who have left are kept out. So do races, lost replies, crashes, and a run of 500 owners through the built server.

## The release form's wording
Have your lawyer read this before you rely on it. A form lists the visits and complaints that it covers. It then says "I confirm that the property has been returned to me, that any complaint above has been settled, and that", and ends in one of four ways.

| When | How it ends |
|-|-|
| The account is square | nothing more is owed to me. |
| There's something to pay | nothing more will be owed to me once I have been paid the balance on my statement of DATE. |
| There's something to recover | nothing more is owed to me. I will return the balance on my statement of DATE to the production. |
| A location manager prints it while a settlement, deposit, payment or refund stands, whatever the balance | nothing more will be owed to me once I have been paid any balance due to me on my statement of DATE. I will return any balance due from me on that statement to the production. |

DATE is the day of printing, in the production's time zone. So print the statement along with the form, and print both again if the balance changes before they're signed. A location manager has to get that day's statement from an accountant.

## Old settlements
A settlement counts as unpaid until a payment is recorded, and so does one from before the app kept balances. So record the deposits, payments and refunds that were already made before you pay anyone from the Accounts screen. A payment can't exceed what's to pay, so if an owner was paid while they still held a deposit, record that payment before the deposit. A build from before balances can't read the data once any of the three has been recorded.

## Limits
- One server holds one production.
- A form speaks for one property, even if its owner has another. Each property has its own file and its own balance.
- Two files for one property aren't merged. An owner who was listed twice, before their spellings counted as the same, keeps both. One form can then say that nothing more is owed while the other file has something to pay, so keep to one of them.
- The app knows days, not hours. It accepts a release that's dated on the day of a visit, so the accountant has to check that the crew didn't come back after it was signed.
- The app keeps no copy of a form or a statement, and two statements of one day can differ.
- A form that has lost touch with the server can still be printed, though its words may be out of date.
- A long form may leave the signature on a sheet by itself.
- If you leave a form's date untouched, it moves to the new day at midnight.
- A disabled accountant's invitations work until they're deleted on People.
- A name that someone has given up can be taken by someone else. A lookalike letter from another alphabet also makes a name count as different.
- There's no quota on entries or files, so anyone whom you invite could fill the disk. Each entry rewrites its owner's whole history, so 2,000 of the longest complaints against one owner took 3 GB.

## Putting it online
For a hosting service, run `stet release --verify --target x86_64-linux-gnu` and then `stet deploy docker`, which adds a Dockerfile and out/backup. Ship everything in out/, and give it these settings. `stet doc DEPLOY BACKUPS` has the rest.
- HOST=0.0.0.0 serves other machines, and PORT is 8080 by default. HOSTS lists the names that people call it by, separated by commas, such as notes.example.com or a router's nas.lan or nas.fritz.box. The server refuses any other, apart from an address or a local name such as localhost.
- STET_BEHIND_PROXY=https says that a proxy in front of it handles TLS. With no proxy, as on a local network, set it to `none`. Passwords and cookies then travel unencrypted.
- DATA is the folder that it saves in, which has to be on a disk that lasts. After the first start, set DATA_THERE=1, so that it won't start empty if that disk is missing. Back it up with `out/backup --from FOLDER --to NEW_FOLDER`, and never with cp.
- ADMIN_EMAIL and ADMIN_PASSWORD add an accountant. Use an address that's yours, since its mail can reset the password. If no accountant can sign in, a new address adds another.
- SMTP is the mail relay's HOST:PORT, and SMTP_LOGIN is user:password@HOST if it needs a login. MAIL_FROM is the sender's address, and SITE_URL is where a mail's links lead.

## Working on the code
NOTES.md has the rules, and AGENTS.md says how to change the code. Start with src/history.stet and src/status.stet, which say what an owner needs, and src/balance.stet, which says who owes whom. The page is in site/. `stet prove` proves the claims, and `stet test --scripts` runs the tests, which need Node 22.15 or later, Python 3 and Chromium.

The page uses the look, data_table, uploads, icons, avatar, dialog, toasts, tabs, menus, tooltips and combobox. A statement has a plain table in place of data_table, since every line has to be printed in a fixed order, with no pages or sorting. The page leaves out zoomable, since a photo opens in its own tab; panes, since a file has a screen to itself, which suits a phone; and shortcuts, since no screen has more than a few commands.
