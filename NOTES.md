# Notes

## Open questions for the owner
- **Does a losing instruction go altogether?** Here it gives way only for the hours in which the two disagree. If "avoid rinsing for 24 hours" beats "rinse from hour 2 to day 7", the sheet still says to rinse from hour 24.
- **May a ruling shorten a restriction?** The brief says that restrictions merge without shortening, and also that the dentist picks the winner. Here a "do" that wins does cut into the restriction that it beat, and into no other.
- **What if rulings go round in a circle?** With two "do"s and two "avoid"s for the same hours, each can lose to another, which leaves no winner. Here that counts as unsettled until a dentist changes one of the four rulings.
- **Can different activities contradict each other?** Here they can't. "Rinse your mouth" and "Use mouthwash" are never compared, and nor is the wording of notes. The app suggests the names that are in use, and lets a dentist join two of them.

## Rules that must always hold
Sheets:
- A sheet never tells a patient to do and to avoid the same activity at the same time.
- Restrictions that overlap become one, which lasts from the earlier start to the later end.
- An instruction is on the sheet for all of its hours, apart from those in which it lost a ruling. Nothing else is on it.
- Nobody gets a sheet while any contradiction between its treatments is unsettled.
- Nobody is asked anything about the patient. Sheets and finishing times are never saved.

Instructions and rulings:
- Editing either instruction reopens the ruling, even if it's then changed back.
- A dentist rules only on the instructions as they saw them, and never overwrites a colleague's ruling unseen.
- A treatment never contradicts itself.
- A treatment that reception can pick has at least one instruction.

People:
- A visitor sees only the forms to sign in and choose a password. Nobody joins without an invitation.
- A receptionist makes sheets, reads the published treatments, and asks the dentist for rulings. They never see a draft, or a dentist's reason for a ruling.
- Only a dentist writes treatments, instructions, rulings and the practice's details. A dentist can also do all that a receptionist can, and invite or disable receptionists.
- A lead dentist is a dentist who also gives out roles.

## Other rules that a user would notice
- Times are whole minutes, hours or days, up to 365 days. All of a visit's treatments count from its one finishing time.
- An instruction that ends at hour 24 doesn't contradict one that starts then. If they agree, they become one.
- Hours are elapsed time, shown in the device's time zone. If the clocks change during a sheet, it says so.
- The finishing time follows the clock until a treatment is picked or a time is typed. A date that isn't today gets a warning, and is allowed.
- Names that differ only in capitals or spacing are the same.
- A treatment starts as a draft, and has to be withdrawn before it's deleted. An edit to a published one applies at once. A draft's contradictions can be settled before it's published.
- Changing a note or renaming an activity counts as an edit. Saving an instruction unchanged, or renaming or withdrawing its treatment, doesn't.
- Any dentist can change or take back a ruling. Only the latest one is kept.
- A note is printed only for the hours in which its instruction stands, and one that two treatments share is printed once.
- A sheet leaves the screen when its ruling is reopened, and Print sheet asks the server again first. The browser's own Print command prints whatever is on the screen.
- Every contradiction is on the dentists' list. A request from reception puts its own first, and shows a banner to dentists who have the app open. No mail is sent.
- A request saves its treatments, who asked and when. Anyone can clear it. It lapses after 12 hours, and is erased at the next request after that. Going back to its sheet means entering the finishing time again.
