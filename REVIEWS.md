# Reviews

## January 8, 2027, at a7816b1

I ran the built server, and drove its page in Chromium. Two bugs turned up. Neither is in the merge, the rulings or the tick.

### Bugs, worst first

**1. When two people edit an instruction's length, "Keep mine" can save one that neither entered.** Ten days of not smoking became ten hours.
- Input: publish the samples. In two browsers, as dentists, open Dental implant and edit "Smoking for the first 14 days". In the first, change Ends after from 14 to 10, leaving the unit at days. In the second, change 14 to 3, also leaving days, and save. In the first, press Save, then Keep mine, then Save.
- Right answer: 10 days, since that's what the dentist entered and chose to keep. Neither of them touched the unit.
- What it did: it saved "Smoking for the first 10 hours". A sheet for a visit that finished at 4:44 PM on January 8 then said to avoid smoking until Sat Jan 9, 2:44 AM. The unit in the first form turned to hours by itself. The first Save was stopped, and the number had "This changed to “72” while you were editing", with Keep mine and Use theirs. The unit only had "This changed while you were editing", with no choice, and Keep mine didn't put it back. The form showed "10 hours" and no warning at the last Save.
- It goes the other way too. On Tooth extraction's "Smoking for the first 72 hours", with 48 in the first browser and 96 in the second, Keep mine saved 48 days.

**2. A Turkish name in capitals is another activity, so one sheet requires and forbids it.** This is minor for a practice that writes in English.
- Input: one published treatment says to avoid "Sıcak içecek" (hot drinks) for 24 hours. Another says to do "SICAK İÇECEK", which is the same name in capitals, for 24 hours. Pick both at the desk.
- Right answer: the sheet is held for a ruling. README.md and NOTES.md say that names which differ only in capitals are the same activity.
- What it did: it gave a sheet with "Do SICAK İÇECEK" and "Avoid Sıcak içecek", both from right away until the same time. The instruction's form did warn that the name was new. "Süßes" and "SÜSSES" are matched, and so are "Καφές" and "ΚΑΦΈΣ".

### Known gaps that could hurt, for the owner to decide
Each of these was seen, and looks deliberate.
- **Near names aren't compared.** "Do Salt-water rinse" and Tooth extraction's "Avoid Salt-water rinses" share a sheet for the same 24 hours. So do "Don’t talk" with a curly apostrophe and with a straight one. The only warning is in the instruction's form.
- **An earlier visit's date is never doubted.** A Dental implant two days ago, typed with last year's year, counts as ended. The desk says so above the sheet, but Print sheet asks nothing, and the paper has none of the implant's aftercare.
- **An earlier visit stays until Next patient is pressed.** If reception unticks one patient's treatment and ticks the next patient's, the new sheet has the last patient's earlier visit. It's named in the heading, but nothing asks about it.
- **The repeated hour shortens restrictions.** In New York, at the second 1:30 AM on November 7, 2027, the clock filled in a time that was taken as the first. White filling's two hours then ended in one, and it printed without a question.
- **Saving a ruling again erases its reason.** Reviewing a ruling whose reason is "Protect the clot.", ticking the box and saving the same winner leaves it with no reason, since the field starts empty.
- **An unsaved reason is kept in the browser's storage,** and comes back after a reload. A reason may be about a patient, and the computer may be shared.
- **A desk can show an old sheet while its line is silently dead.** With the server frozen, mine stayed for 10 seconds. README.md allows about 40.

### Tried, with nothing found
- 3,000 sheets of up to four visits, on 150 random libraries with 511 ticks, against a minute-by-minute model of my own. All agreed, including 145 held for a missing ruling and 56 for a circle.
- The desk: Back, Forward, a reload, removing a visit, and dates that are half typed, impossible or in the years 1 and 9999. A sheet of four visits at 390 pixels and in the print layout. The browser's own Print before and after a press.
- The ruling forms: Back and a reload while a colleague settles another case, a double click on the tick, a click as it moves, and odd gaps in the preview.
- Lengths such as "1,5", "1.000" and "1e2" in English and German, names with HTML or "&", and a request with a gap of 2^63 − 1 minutes.
- A stranger, a receptionist on the dentists' routes, inviting or withdrawing someone of a higher rank, and demoting or disabling someone whose screen is open. A kill and restart straight after a tick.
- 60 treatments of 10 instructions, with 3,236 contradictions, nearly all ruled with the tick, and 100 requests of four visits each. The desk, the rulings and a treatment each opened within 3 seconds. The list of requests took 1.5 seconds.

I didn't try an older library's data, a real printer, or any browser but Chromium.
