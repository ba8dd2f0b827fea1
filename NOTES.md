# Notes
A *transfer* is a deposit that we gave an owner, a payment to them, or a refund from them. An entry *stands* until it's voided. README.md has the app's limits, and the release form's wordings.

## Rules that always hold

### Who may do what
| | Visitor | Location manager | Accountant |
|-|-|-|-|
| See owners, their histories and what each needs | no | yes | yes |
| Add an owner, or change their contact | no | yes | yes |
| Change an owner's name, property or address | no | until they've had a complaint, a release or a transfer, even a voided one | yes |
| Record a visit, a complaint or a note, and attach files to those | no | yes | yes |
| Remove a file | no | their own, unless its complaint has had a settlement, even a voided one | yes |
| See amounts, memos, a release's remarks, and the files on settlements, transfers and releases | no | no | yes |
| See a balance, even a square one, the Accounts screen, its spreadsheet or a statement | no | no | yes |
| Print a release form | no | yes | yes |
| Settle a complaint, record a transfer, or sign off | no | no | yes |
| Void a mistaken entry, or remove a mistaken owner | no | no | yes |
| Invite people, give roles, and set up the production | no | no | yes |

Nothing that a location manager is sent, or can find by searching, depends on any amount, its memo or a release's remarks, standing or voided. They do see that a complaint is settled, each transfer's kind, date and author, who signed and when, and the reason for any void.

### Finishing
- An owner is finished only when every complaint is settled and a release follows the latest visit and complaint. Nothing that a location manager does can make an owner finished.
- A release is in force only while its owner is finished. So if a settlement is voided after the sign-off, its complaint overtakes the release.
- No release is in force if a visit or a complaint that stands was entered after it, whatever its date. A settlement that's corrected after the sign-off also overtakes the release.
- A transfer, a note or a change of details never finishes or reopens anyone, and never overtakes a release. Nor does the void of one.
- Nobody is signed off while no visit stands, or with a release that's dated before a visit or a complaint. Nor are they while a complaint is open, or if they're already finished.

### Old screens
- A complaint that was added meanwhile blocks a sign-off from an old screen, even if someone has settled it since.
- A change that blocks an old screen blocks it however it arrives, even with a sign-in, an upload or another save. The first press is refused and says why, and what was typed stays.

### Money
- No complaint is settled twice: only one settlement for it can stand.
- A standing settlement belongs to a standing complaint, so a settled complaint can't be voided until its settlement has been.
- Every settlement and transfer has an amount of up to 999,999,999, which is never changed. A settlement may be for nothing, and a transfer is for at least 0.01.
- An owner's balance is their standing settlements and refunds, less their standing deposits and payments, whatever the dates. Above zero it's to pay, below zero it's to recover, and otherwise it's square. What one owner owes us is never set against what we owe another.
- No payment is accepted for more than is then to pay, and no refund for more than is then to recover, even when two accountants act at once.
- No balance prevents a deposit, a settlement, a void or a sign-off.
- While we still have to pay for a property, even 0.01, no release form for it has the owner confirm outright that nothing more is owed, whoever prints it. A form's wording has no bearing on a sign-off.

### The record
- An entry is never edited. A mistake is voided, with a reason, and stays in view in the owner's history. It's left out of every list and total.
- An owner who has ever had a complaint, a release or a transfer is never removed. Any other can be.
- No change of name, property or address goes unrecorded. It shows in the owner's history, to all the crew, with who made it, when, and the old and new words, and it can't be voided.
- Nothing can be dated after today, in the production's time zone, so a planned reshoot reopens an owner only once it has happened. A year has four digits.
- Nobody can record anything in someone else's name. So nobody can take, or be invited under, a name that another account has, even a disabled one. These are compared as owners' names are.

## Other rules

### What makes a screen old
| Form | What blocks it | From when |
|-|-|-|
| Sign-off | Other visits, complaints, settlements, transfers or releases stand, or the owner or the property has another name | The form was opened |
| Void | The same, since a void can finish an owner too | The owner's file was opened |
| Transfer | Other settlements or transfers stand, the owner or the property has another name, or the currency has changed | The form was opened |
| Settlement | The owner or the property has another name, or the currency has changed | The owner's file was opened |
| Removing an owner | Any change of details, any new entry, any void but a note's, or any new or removed file | The owner's file was opened |

- Nothing else makes a screen old. So an entry that was added and then voided, or a name that was changed back, blocks only a removal.
- Before the form is opened, someone else's change counts, but the accountant's own may not. Nor may the removal of a file, since nothing unseen is lost.

### Releases
- Voiding all that overtook a release puts it back in force. If the old paper does cover what overtook it, the accountant can instead record it again with its own date.
- A release stays in force even if every visit is voided later.
- A release form shows no amounts, and can't be printed while a complaint is open. It can be while no visit stands.
- If a form names a statement, an accountant's screen links to it, and a location manager's says to get today's from an accountant. Neither is printed.
- A form and a statement print whole, at their usual size, on Letter and A4. A word that's too long for a line is broken.

### Balances
- A transfer may be dated before the filming, and may be for part of the balance. One that's too large is refused with the limit.
- A balance is never shown with a minus sign. The sign-off form, and a finished owner's panel, tell an accountant what's still to pay or recover.
- The Accounts screen lists each owner who has a standing settlement or transfer. Those to pay come first and then those to recover, each largest first, and then the square. Ties go by name and then property, ignoring capitals. Its totals and its spreadsheet cover every account, whatever is searched for. The spreadsheet has no totals.
- A statement lists the standing settlements and transfers, oldest first, with ties as entered. A settlement has the day on which it was made, and its complaint's words. A transfer is called "Deposit to the owner", "Payment to the owner" or "Refund from the owner". There are no memos. While a complaint is open, it says that the balance may change.

### Settings and names
- The currency can't be changed while a settlement or a transfer stands. A voided one keeps its own currency.
- The time zone can't be changed to one where a standing release's date hasn't come yet, since a crew that returned that day would seem to have come before the signature. Other entries don't hold it back, and may be left dated tomorrow.
- The same owner and property can't be listed twice, whatever the capitals, the spacing, or the style of quotes and dashes. All of these are one mark: ' " ‘ ’ ‚ ‛ “ ” „ ‟ « » ‹ › ʼ ´ and the backtick. Accents count, and so does a space between two numbers.
- If two owners or two people are already on file under the same name, either may have its capitals, spacing or dashes corrected, but not its quote marks.

### Forms, files and searches
- An edit that changes a locked detail is refused whole. A manager's form shows which details are locked, and why. If they become locked while it's open, they go back to what's saved, and the contact stays as typed.
- Once anything in a form has been changed, even if it's been changed back, Escape asks before discarding it, and going on keeps every word. An untouched form closes at once, and so does Cancel.
- A file is a picture or a PDF of up to 20 MB, and can't be attached to a voided entry or a change of details. It's shown by its name, with no preview, and isn't downloaded until it's opened. It then comes exactly as it was attached, with the extension of its kind.
- On Complaints, Releases and Accounts, a search finds a row by any words or amount that it shows, in any order. It also takes a plain amount, such as 1000, and a date such as 2026-12-02.
