# Notes

## Open questions
- **Should two files that are already on file for one property be merged?** An owner who was listed twice, as with `Villa „Seeblick“` and `Villa "Seeblick"`, keeps both files, and each works as before. So each has its own balance and its own form, and one can say that nothing more is owed while the other still has something to pay. For now, an accountant has to spot such a pair, and keep to one of its files.

## Rules that always hold
A *transfer* is a deposit that we gave an owner, a payment to them, or a refund from them.

### Who may do what
| | Visitor | Location manager | Accountant |
|-|-|-|-|
| See owners, their histories and what each needs | no | yes | yes |
| Add an owner, or change their contact | no | yes | yes |
| Change an owner's name, property or address | no | until they've had a complaint, a release or a transfer | yes |
| Record a visit, a complaint or a note, and attach files to those | no | yes | yes |
| See amounts, memos, a release's remarks, and the files on settlements, transfers and releases | no | no | yes |
| See a balance, the Accounts screen, its spreadsheet or a statement | no | no | yes |
| Print a release form | no | yes | yes |
| Settle a complaint, record a transfer, or sign off | no | no | yes |
| Void a mistaken entry, or remove a mistaken owner | no | no | yes |
| Invite people, give roles, and set up the production | no | no | yes |

There may be several accountants, with equal powers. One server holds one production.

Nothing that a location manager is sent, or can find by searching, depends on any amount, its memo or a release's remarks, standing or voided, old or new. They never see a balance, even a square one. They do see that a complaint is settled, each transfer's kind, date and author, who signed and when, and the reason for any void.

### Finishing
- An owner is finished only when every complaint is settled and a release follows the latest visit and complaint.
- A release is in force only while its owner is finished. If a settlement is voided after the sign-off, its complaint overtakes the release.
- No release is in force if a visit or a complaint that stands was entered after it, whatever its date. That goes for histories that are already on file too. A settlement that's corrected after the sign-off also overtakes the release.
- If the old paper does cover what overtook it, the accountant can record it again with its own date. A release that's dated on the day of a visit is accepted.
- Nothing that a location manager does can make an owner finished.
- Recording or voiding a transfer never finishes or reopens anyone, and never overtakes a release.

### Settling and signing off
- Only an accountant can settle, sign off or void.
- Nobody is paid twice for one complaint: only one settlement for it can stand.
- A standing settlement belongs to a standing complaint, so a settled complaint can't be voided until its settlement has been.
- Every settlement has an amount, and that amount is never changed.
- Nobody is signed off while a complaint is open, or with a release that's dated before a visit or a complaint.
- Nobody is signed off while no visit stands. A release that's already on file isn't affected, even if every visit is voided later.
- A complaint that was added meanwhile blocks a sign-off from an old screen, even if someone has settled it since.
- A change that blocks an old screen blocks it however it arrives, even with a sign-in, an upload or another save. The first press is refused and says why, and what was typed stays.

### The balance
- An owner's balance is their standing settlements and refunds, less their standing deposits and payments, whatever the dates. Above zero it's to pay, below zero it's to recover, and otherwise it's square.
- No payment is accepted for more than is then to pay, and no refund for more than is then to recover, even when two accountants act at once.
- Every transfer has an amount, from 0.01 to 999,999,999, and that amount is never changed.
- No balance prevents a deposit, a settlement, a void or a sign-off.
- What one owner owes us is never set against what we owe another.

### The release form
- While we still have to pay for a property, even 0.01, no release form for it has the owner confirm outright that nothing more is owed, whoever prints it.
- A form's wording has no bearing on who is finished, or on whether a sign-off is accepted.

### The record
- An entry is never edited. A mistake is voided, with a reason, and stays in view.
- An owner who has ever had a complaint, a release or a transfer is never removed.
- A location manager can never change whom a complaint, a settlement, a transfer or a release belongs to, even a voided one. An edit that changes a locked detail is refused whole.
- No change of name, property or address goes unrecorded. It shows in the owner's history, to all the crew, with who made it, when, and the old and new words. It can't be voided, reopens nobody, leaves a release in force, and doesn't keep a mistaken owner from being removed.
- Once a complaint has had a settlement, even a voided one, only an accountant can remove its files. A location manager can still attach more.
- Nothing can be dated after today, in the production's time zone, so a planned reshoot reopens an owner only once it has happened. A year has four digits.
- Nobody can record anything in someone else's name. So nobody can take, or be invited under, a name that another account has, even a disabled one. These are compared as owners' names are, so a lookalike letter from another alphabet still gets through.

## Other rules
- The time zone can't be changed to one where a standing release's date hasn't come yet, since a crew that returned that day would seem to have come before the signature. Other entries don't hold it back, and may be left dated tomorrow.
- An owner is added with their last day of filming, which is their first visit.
- The same owner and property can't be listed twice, whatever the capitals, the spacing, or the style of quotes and dashes. All of these are one mark: ' " ‘ ’ ‚ ‛ “ ” „ ‟ « » ‹ › ʼ ´ and the backtick. Accents count, and so does a space between two numbers.
- Two owners or two people who are already on file under the same name both stay, and work as any other does. Either may have its capitals, spacing or dashes corrected, but not its quote marks.
- A manager's form shows which details are locked, and why. If they become locked while it's open, they go back to what's saved, and the contact stays as typed.
- A settlement may be for nothing, as when the crew made the repair.
- A new currency, or a new name for the owner or the property, blocks a settlement from an old screen.
- A transfer may be dated before the filming, and may be for part of the balance. One that's too large is refused with the limit.
- A transfer is refused from an old screen if the owner's standing settlements or transfers, their name or property, or the currency have changed since its form was opened. Visits, complaints, releases and notes don't block it.
- A balance is never shown with a minus sign. The sign-off form, and a finished owner's panel, tell an accountant what's still to pay or recover.
- The Accounts screen lists each owner who has a standing settlement or transfer. Those to pay come first and then those to recover, each largest first, and then the square. Ties go by name and then property, ignoring capitals. Its totals and its spreadsheet cover every account, whatever is searched for. The spreadsheet has no totals.
- A statement lists the standing settlements and transfers, oldest first, with ties as entered. A settlement has the day on which it was made, and its complaint's words. A transfer is called "Deposit to the owner", "Payment to the owner" or "Refund from the owner". There are no memos. While a complaint is open, it says that the balance may change.
- A sign-off's or a transfer's screen is old if the change came after its form was opened. For a settlement, a void or a removal, so is one where someone else's change came before that, while the owner's file was open. The removal of a file before then may not count, since nothing unseen is lost.
- An owner who is already finished can't be signed off again.
- A visit, a settlement, a transfer, a void, or a new name for the owner or the property blocks a sign-off from an old screen too. A new address doesn't, nor does a name that's been changed back. A note doesn't, nor does voiding one, and a note never reopens anyone.
- An entry that was added and then voided meanwhile, even a complaint, doesn't block a sign-off, since all that stands is what the screen showed.
- Whatever blocks a sign-off from an old screen also blocks a void from one, since a void can finish an owner too.
- Any change to an owner's details, any new entry and any new or removed file blocks their removal from an old screen. A recorded change of details is an entry, even if it's since been changed back.
- Voiding all that overtook a release puts that release back in force.
- The currency can't be changed while a settlement or a transfer stands. A voided one keeps its own currency.
- A file is a picture or a PDF of up to 20 MB, and can't be attached to a voided entry or a change of details. An accountant can remove it, and so can whoever attached it, unless its complaint has had a settlement. It's downloaded with the extension of its kind, whatever it was called.
- A photo on file is shown by its name, with no preview, and isn't downloaded until it's opened. It opens exactly as it was attached.
- A release form shows no amounts, and can't be printed while a complaint is open.
- A form and a statement print whole, at their usual size, on Letter and A4. A word that's too long for a line is broken.
- On an accountant's form, the closing words follow the balance. If it's square, the owner confirms that nothing more is owed to them. If it's to pay, they confirm that nothing more will be owed once they've been paid the balance on their statement. If it's to recover, they confirm that nothing more is owed, and promise to return the balance on their statement.
- While a settlement or a transfer stands, a location manager's form has one wording for every balance, even a square one, which README.md gives. Otherwise it has the words for a square balance.
- A form names a statement by today's date in the production's time zone. An accountant's screen then links to that statement, and a location manager's says to get today's from an accountant. Neither is printed.
- On Complaints, Releases and Accounts, a search finds a row by any words or amount that it shows, in any order. It also takes a plain amount, such as 1000, and a date such as 2026-12-02.
- Voided entries are left out of every list and total, and show only in the owner's own history.
- There's no quota on the entries or files that one person may store.
- Once anything in a form has been changed, even if it's been changed back, Escape asks before discarding it, and going on keeps every word. An untouched form closes at once, and so does Cancel.
