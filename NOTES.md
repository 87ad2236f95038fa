# Notes

## Open questions for the owner
- **Does a losing instruction go altogether?** Here it gives way only for the hours in which the two disagree. If "avoid rinsing for 24 hours" beats "rinse from hour 2 to day 7", the sheet still says to rinse from hour 24.
- **May a ruling shorten a restriction?** The brief says that restrictions merge without shortening, and also that the dentist picks the winner. Here a "do" that wins does cut into the restriction that it beat, and into no other.
- **What if rulings go round in a circle?** With two "do"s and two "avoid"s for the same hours, each can lose to another, which leaves no winner. Here that counts as unsettled until a dentist changes one of the four rulings.
- **Can different activities contradict each other?** Here they can't. "Rinse your mouth" and "Use mouthwash" are never compared, and nor is the wording of notes. The app suggests the names that are in use, and lets a dentist join two of them.

## Rules that must always hold
Sheets:
- A sheet never tells a patient to do and to avoid the same activity at the same time.
- Restrictions that overlap become one, which lasts from the earlier start to the later end.
- An instruction is on the sheet for all of its hours, apart from those in which it lost a ruling. Nothing else is on it.
- Nobody gets a sheet while any contradiction between its treatments is unsettled.
- Nobody is asked anything about the patient. Sheets and finishing times are never saved.

Instructions and rulings:
- Editing either instruction reopens the ruling, even if it's then changed back.
- A dentist rules only on the instructions as they saw them, and never overwrites a colleague's ruling unseen.
- A treatment never contradicts itself.
- A treatment that reception can pick has at least one instruction.

People:
- A visitor sees only the sign-in form. Nobody joins without an invitation.
- A receptionist makes sheets, reads the published treatments, and asks the dentist for rulings. They never see a draft, or a dentist's reason for a ruling.
- Only a dentist writes treatments, instructions, rulings and the practice's details. A dentist can also do all that a receptionist can, and invite or disable receptionists.
- A lead dentist is a dentist who also gives out roles.
