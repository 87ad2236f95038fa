# Reviews

## January 8, 2027, at a7816b1

I ran the built server, and drove its page in Chromium. Two bugs turned up. Neither is in the merge, the rulings or the tick.

### Bugs, worst first

**1. When two people edit an instruction's length, "Keep mine" can save one that neither entered.** Ten days of not smoking became ten hours.
- Input: publish the samples. In two browsers, as dentists, open Dental implant and edit "Smoking for the first 14 days". In the first, change Ends after from 14 to 10, leaving the unit at days. In the second, change 14 to 3, also leaving days, and save. In the first, press Save, then Keep mine, then Save.
- Right answer: 10 days, since that's what the dentist entered and chose to keep. Neither of them touched the unit.
- What it did: it saved "Smoking for the first 10 hours". A sheet for a visit that finished at 4:44 PM on January 8 then said to avoid smoking until Sat Jan 9, 2:44 AM. The unit in the first form turned to hours by itself. The first Save was stopped, and the number had "This changed to “72” while you were editing", with Keep mine and Use theirs. The unit only had "This changed while you were editing", with no choice, and Keep mine didn't put it back. The form showed "10 hours" and no warning at the last Save.
- It goes the other way too. On Tooth extraction's "Smoking for the first 72 hours", with 48 in the first browser and 96 in the second, Keep mine saved 48 days.

**2. A Turkish name in capitals is another activity, so one sheet requires and forbids it.** This is minor for a practice that writes in English.
- Input: one published treatment says to avoid "Sıcak içecek" (hot drinks) for 24 hours. Another says to do "SICAK İÇECEK", which is the same name in capitals, for 24 hours. Pick both at the desk.
- Right answer: the sheet is held for a ruling. README.md and NOTES.md say that names which differ only in capitals are the same activity.
- What it did: it gave a sheet with "Do SICAK İÇECEK" and "Avoid Sıcak içecek", both from right away until the same time. The instruction's form did warn that the name was new. "Süßes" and "SÜSSES" are matched, and so are "Καφές" and "ΚΑΦΈΣ".

### Known gaps that could hurt, for the owner to decide
Each of these was seen, and looks deliberate.
- **Near names aren't compared.** "Do Salt-water rinse" and Tooth extraction's "Avoid Salt-water rinses" share a sheet for the same 24 hours. So do "Don’t talk" with a curly apostrophe and with a straight one. The only warning is in the instruction's form.
- **An earlier visit's date is never doubted.** A Dental implant two days ago, typed with last year's year, counts as ended. The desk says so above the sheet, but Print sheet asks nothing, and the paper has none of the implant's aftercare.
- **An earlier visit stays until Next patient is pressed.** If reception unticks one patient's treatment and ticks the next patient's, the new sheet has the last patient's earlier visit. It's named in the heading, but nothing asks about it.
- **The repeated hour shortens restrictions.** In New York, at the second 1:30 AM on November 7, 2027, the clock filled in a time that was taken as the first. White filling's two hours then ended in one, and it printed without a question.
- **Saving a ruling again erases its reason.** Reviewing a ruling whose reason is "Protect the clot.", ticking the box and saving the same winner leaves it with no reason, since the field starts empty.
- **An unsaved reason is kept in the browser's storage,** and comes back after a reload. A reason may be about a patient, and the computer may be shared.
- **A desk can show an old sheet while its line is silently dead.** With the server frozen, mine stayed for 10 seconds. README.md allows about 40.

### Tried, with nothing found
- 3,000 sheets of up to four visits, on 150 random libraries with 511 ticks, against a minute-by-minute model of my own. All agreed, including 145 held for a missing ruling and 56 for a circle.
- The desk: Back, Forward, a reload, removing a visit, and dates that are half typed, impossible or in the years 1 and 9999. A sheet of four visits at 390 pixels and in the print layout. The browser's own Print before and after a press.
- The ruling forms: Back and a reload while a colleague settles another case, a double click on the tick, a click as it moves, and odd gaps in the preview.
- Lengths such as "1,5", "1.000" and "1e2" in English and German, names with HTML or "&", and a request with a gap of 2^63 − 1 minutes.
- A stranger, a receptionist on the dentists' routes, inviting or withdrawing someone of a higher rank, and demoting or disabling someone whose screen is open. A kill and restart straight after a tick.
- 60 treatments of 10 instructions, with 3,236 contradictions, nearly all ruled with the tick, and 100 requests of four visits each. The desk, the rulings and a treatment each opened within 3 seconds. The list of requests took 1.5 seconds.

I didn't try an older library's data, a real printer, or any browser but Chromium.

## January 8, 2027, second review, at f843c6f

I looked where the review above didn't: touch screens, the paper itself, accounts, upgrades and the dentists' other forms. I ran the built server, and drove its page in Chromium. Two more bugs turned up, both in what the page draws. The code hasn't changed since that review, so its two are still open.

### Bugs, worst first

**1. On a phone, the instruction's form shows only the first digit of a length.** A form that said "7 days" saved 74.
- Input: publish the samples. Emulate a phone of 390 by 844 pixels, with touch turned on. A narrow window with a mouse has smaller text, and doesn't show it at that width. As a dentist, open Dental implant and edit "Smoking for the first 14 days". Tap the middle of Ends after, press Backspace, type 7, and tap Save.
- Right answer: the form shows "14 days", and then whatever Save will save. The dentist has no other way to check a length before it reaches patients, since an edit to a published treatment applies at once. The ticket's own phone is 390 pixels wide.
- What it did: the form opened with "1 days", and nothing showed that a digit was hidden. After the typing it showed "7 days", and it saved "Smoking for the first 74 days". The rinses from 24 hours to 14 days likewise open as "2 hours" and "1 days".
- At 375 pixels only a sliver of one digit shows, and at 360 both boxes look empty. At 412, two digits fit.

**2. A note's lines are run together on the patient's sheet, which can change what it says.**
- Input: add "Do Painkillers" to White filling. In Note for the patient, type "Tablets per dose: 1", press Enter, and type "1/2 hour before food". Pick White filling at the desk, and print.
- Right answer: two lines, as the dentist wrote them. The field takes line breaks, saves them and shows them again at the next edit, and the practice's closing words keep theirs on the same sheet.
- What it did: the screen and the paper both said "Tablets per dose: 1 1/2 hour before food". A list of four lines became "You may take - paracetamol Never take - aspirin". The treatment's own screen runs them together too.

### Known gaps that could hurt, for the owner to decide
Each of these was seen, and looks deliberate.
- **Two doses can share a sheet,** since notes aren't compared. Two treatments that both say to do Ibuprofen gave one entry with "Take 400 mg every 6 hours." and "Take 600 mg every 8 hours." Neither names its treatment, and no dentist is asked.
- **The last patient's time can carry over for up to an hour.** Tooth extraction was picked at 9:00 AM. At 9:55, without Next patient, I ticked White filling and then unticked the extraction. It printed without a question, and the two-hour restrictions ended at 11:00.
- **A sheet can be printed halfway through an edit.** To extend Tooth extraction's ban on rinses to 48 hours, the dentist has to move the "do" first, or it's refused. Between the two saves, the sheet said that the restriction ends after 24 hours. Withdrawing the treatment first avoids that, but nothing suggests it.
- **A lead dentist's invitations outlast them.** One invited a spare address as a lead dentist, and was then disabled. The link still worked, and gave that role. The invitation is listed under People, but not who sent it.
- **A dentist can take a colleague's name, and their past rulings follow.** Your account accepts a name that's in use, and a ruling shows only its dentist's current name. So "rules only in their own name" is true of the account, but not of the name that's shown.
- **Two patients with the same treatments share one request.** The second desk is told that the dentists can see it's waiting, and has no button. When the first patient's request is cleared, none is left for the second.
- **An unsaved reason can follow a dentist to the desk.** I typed one, left the screen, and came back after that case had been settled elsewhere. The notice that quoted it was still showing on Front desk, where a patient might read it. It wasn't in the print layout, and signing out erased it.

### Tried, with nothing found
- Libraries saved by the builds of 5535226 and 85cd72c, opened by this one. Their ruling, its reason and a request were kept, and spellings that now match became contradictions.
- A data file cut short and a second server on the same folder, which were both refused with a clear message.
- Two lead dentists demoting each other at once, 100 times, which always left one. Restarting with ADMIN_EMAIL set to a demoted, a disabled, a receptionist's and a new address. A disabled person's link, and inviting a member again in capitals.
- Back after signing out, and another person signing in after a session had ended. Neither showed anything of the first person's.
- Sheets of three and four visits as A4 PDFs, one of them from dark mode. Nine locales, each in its own time zone, a time that the clocks skip, and a clock change of half an hour.
- Picking before a slow page had finished loading, typing dates and times key by key, and plain HTTP under a local name. With seven windows showing at once in one browser, the seventh took 12 seconds to open.
- Double clicks on Publish, Withdraw, Clear and Remove. A colleague's edit during a Delete or a rename, Keep mine and Use theirs on an activity and a note, and an Add whose reply was lost 17 times.
- 100 treatments about one activity, with 3,960 contradictions ruled with the tick and 13,960 pairs between visits, and a treatment with 200 instructions of the greatest length. The desk and the lists of rulings each opened within a second.

I didn't try a real phone or printer, a mail relay, out/backup, or any browser but Chromium.
