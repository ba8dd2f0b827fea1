# Reviews

Bugs 1 to 6 have since been fixed. The sign-off dialog has been reworded, and the other questions are still open.

## 2027-01-08, of commit 991c50b
I read the server and the page, and drove the built server over HTTP and in Chromium. Ana and Bo are accountants, and Leo is a location manager.

I found nothing wrong with: strangers, managers and leavers on the spreadsheets and files; 20 payments at once; a deposit that's sent again after a crash; data from the build before transfers; amounts typed in US and German styles; dates and entry numbers at their edges; formulas in spreadsheets; odd and oversized uploads; repeated invitations; typing through a reload or an owner's removal; a form and a statement of several pages, whose links aren't printed; 500 of the longest complaints on one owner; and an owner with 150 releases and the largest amounts, whose every query took under 0.05 s.

### Bugs, worst first
**1. An old form is accepted after signing in again, or after an upload that ends while the tab is hidden.**
- *Input.* For an owner filmed on 2026-12-01, Ana opens "Record a release" and types 2026-12-10. Her session ends, as when she changes her password on another device. Leo logs a complaint dated 2026-12-02, and Bo settles it for 450. Ana signs in through the "Your session has ended" dialog, and presses "Sign off" once.
- *Right answer.* It's refused, as it is if her session goes on. SPEC.md says that a complaint added meanwhile blocks a sign-off from an old screen, and NOTES.md adds "even if someone has settled it since".
- *What it did.* The complaint joined the form's list with no word that anything had changed, the first press was saved, and the owner was finished.
- *The same steps also get these through,* and each is refused if the session goes on:
  - A sign-off, after Leo has logged a reshoot dated 2026-12-10. The owner is finished.
  - With 450 to pay, Ana's payment of 200, after Bo has recorded that same 200. The file then has 400 paid.
  - Ana's void of one copy of a reshoot that was logged twice, after Bo has voided the other. The old release is back in force, and the owner is finished.
- *With no sign-in.* Ana attaches a 3 MB scan on a slow link (200 kB/s), opens "Record a release", types the date and minimizes the window. The complaint is logged and settled, and then the upload ends. She comes back, and her first press finishes the owner. It's refused if there's no upload, or if the window stays in view.

**2. An owner can be listed twice by the style of their quotes.**
- *Input.* Leo adds Greta Holm with `Villa „Seeblick“`, as German writes it, and again with `Villa "Seeblick"`.
- *Right answer.* The second is refused. NOTES.md says that the same owner and property can't be listed twice, whatever "the style of quotes and dashes".
- *What it did.* It listed both, and one was signed off while a complaint was open in the other. It also took both of `Café «Le Nord»` and `Café "Le Nord"`, of `Haus ‚Anna‘` and `Haus 'Anna'`, of `'The Ship'` and `"The Ship"`, and of `O´Brien Farm` and `O'Brien Farm`.

**3. A search of the complaints for "open" misses the open ones.**
- *Input.* "Ruts" is open, and "Gate left open" is settled. On Complaints, search for `open`, and then for `settled`.
- *Right answer.* The first finds "Ruts", and the second finds each settled complaint. Their rows show those words, a date or an amount is found as it's shown, and Releases and Accounts find a row by its status.
- *What it did.* `open` found only the settled "Gate left open", as if none were open. `settled` gave "No results".

### For the owner to decide
I saw each of these. They may be as you want them, but could hurt someone.
- **Should a form take account of the same person's other properties?** Ada Finch is listed with Mill House, where we're to pay her 450, and with Barn. Leo can print the Barn's form, which ends "nothing more is owed to me", and the Barn's statement says that "neither owes the other anything". Both name the Barn at the top, but neither sentence is limited to it. If "an owner" means the person, this breaks the rule that nobody whom we still have to pay confirms that outright.
- **Should a form be printable while its page is out of touch with the server?** Leo's form was open when his link dropped, and Bo then settled a new complaint for 450. The page said that it "couldn't be brought up to date", but kept "nothing more is owed to me" and the Print button until the link came back.
- **Is a date enough to name a statement?** Before and after a payment of 200, two statements dated the same day said 450 and 250. The form's words were the same for both, and the app keeps no copy.
- **Should the sign-off dialog still say "The owner agrees that nothing more is owed"?** It says so above "$450.00 is still to pay", though that owner's paper no longer does.
- **Should a paper from the day of a reshoot be enough?** A release dated 2026-12-10 was overtaken by a reshoot that day and a later settlement. Recording it again with the same date finished the owner.
- **Should it be possible to record a payment that was really made, but is more than is to pay?** With a deposit of 2,000 and a settlement of 450, a payment of 450 is refused. The books then show 1,550 to recover, when the owner holds 2,000, unless the deposit is voided and recorded again afterward.
- **Should settlements from before the upgrade count as unpaid?** A finished owner's 450 came up as "to pay", so they could be paid twice. README.md warns of it.
- **Should a name with a lookalike letter be refused?** Leo renamed himself "Аccountant", with a Cyrillic А, which reads just like the first accountant's name.

## 2027-01-08, a second review, of commit f415287
The code is the same as above, so those three bugs are still open. I looked elsewhere, through the built server, over HTTP and in Chromium.

I found nothing wrong with: an old sign-off form after an outage, a restart, a refused date, a second change, a save in another tab, a double click or a held Enter; a typed date through a sign-in or a restart; repeated Escapes; two edits of one owner at once; an accountant who is demoted with a balance on the screen; two who demote each other at once; inviting a member or someone who is disabled; a new ADMIN_EMAIL; a second server on the same data, and a journal that's cut short or damaged, which all refuse to start; a form and a statement that are left open past midnight; browsers in other languages and time zones; sorting by each column; a phone's width; 30 photos attached at once; and 2,000 owners, whose lists each opened in under 0.2 s. I didn't try a real mail relay, out/backup, or a proxy that speaks HTTP/2.

### Bugs, worst first
**4. An owner's photos hold up the whole page, for a minute and a half on a slow link.**
- *Input.* A complaint has 12 photos of 4 MB each. Leo is on a link of 4 Mbit/s, over the server's own HTTP/1.1. He opens that owner's file, presses "Log a complaint", types, and saves as soon as he can.
- *Right answer.* It's saved in a second or two, while the thumbnails load. With no photos, the same steps on the same link took 0.7 s.
- *What it did.* It downloaded all 48 MB to draw 12 thumbnails, as it does again after a reload. The form had no date field for 46 s, and a form without one is refused with "Day: This is required." The save then said "The server isn't answering", and went through at 95 s. The server was up all along. With 5 photos it took 24 s, and with 12 on a link of 10 Mbit/s it took 18 s.
- *In place of the complaint,* with the 12 photos at 4 Mbit/s:
  - Pressing "Owners" did nothing for 30 s, and then gave the error page, "The server can't be reached."
  - A note was saved, but its form stayed open with "This may or may not have been saved", long after the photos had come.

**5. A map link in the address cuts the amounts off a printed statement, and the date line off a release form.**
- *Input.* Leo adds an owner with this address, which is within the 200 characters allowed. Ana settles a complaint for 450, and prints the statement and the form on Letter paper.

      https://www.google.com/maps/place/Mill+House/@51.7520209,1.2577263,17z/data=!3m1!4b1!4m6!3m5!1s0x4876c6a9ef8c485b:0xd2ff1883a001afed!8m2!3d51.7520209!4d1.2577263!16zL20vMDVsNW4
- *Right answer.* The statement has each line's amount, since the form relies on it for the figures. The form has its "Date" line, since the sign-off says to "Copy the date from the paper".
- *What it did.* Both came out in tiny print, and ran off the right of the sheet. The statement had no Amount column, so only its last sentence had a figure. The form had lines for "Signature" and "Name", and none for "Date". Half of the address was lost too.

**6. A search misses an amount as it's shown, and whatever overtook a release.** This is like bug 3, but in other columns.
- *Input.* Ana settles a complaint for 1,000, and searches Complaints and Accounts for `$1,000.00`. On Releases, where two rows say "the reshoot on…", she searches for `reshoot`.
- *Right answer.* Each finds the rows that show those words.
- *What it did.* All three found nothing. On Complaints, `1,000` and `1000` do find the row.

### For the owner to decide
I saw each of these too.
- **Should the signature be allowed a sheet to itself?** With 20 visits, the form's second sheet has only the lines for signature, name and date. Nothing on it says what is being signed, or for which property. With a few visits fewer, the second sheet is blank.
- **Should a form's date move at midnight?** Leo opened "Log a visit" before midnight, saw Jan 8, and typed his remarks. At midnight the field became Jan 9, with no notice. After a night shoot, a release signed on Jan 8 would then be too early. A date that he had typed stayed.
- **Should a name that someone has given up be free to take?** Bo renamed herself "Bo Smith", and Leo, a manager, then took "Bo". All his entries, old and new, then read "by Bo", and the history shows no change of name. The server also accepted "Bo" followed by a blank Braille character (U+2800) while she still had that name.
- **Should disabling an accountant end the invitations that they sent?** Bo invited another address as an accountant, and Ana then disabled Bo. The link still worked, so someone who is leaving can keep a way in, unless Ana spots it on People.
- **Should a form be offered while no visit stands?** After the only filming was voided, the file said "Ask the owner to sign a release", and gave a form with nothing after "including:". NOTES.md says that such an owner can't be signed off.
