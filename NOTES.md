# Notes

## Open questions for the owner
1. **Should a ruling's preview repeat the sheet's notes?** It gives the hours of doing and avoiding, and each choice quotes only its own instruction's note. The ticket asks for all that the sheet says about the activity, but also for Flossing's previews to stay as they were, and those have notes. The alternative is to list each note under its hours.
2. **Which hours does a circle leave "Still to settle"?** Today it's all the hours of each contradiction in the circle, which are those that the desk lists as held, since changing any of those rulings could change them. The alternative is only the hours in which all four instructions apply.

## Rules that must always hold
Activities:
- Two names are the same activity if they differ only in capitals, spaces, hyphens, dashes or invisible characters. But spaces, hyphens or dashes between two digits keep those digits apart.
- A name with nothing else in it is refused as blank.
- Any other punctuation makes another activity, even a curly apostrophe for a straight one or a final full stop. The form warns that such a name is new.
- Different activities never contradict each other, and notes aren't compared.

Sheets:
- A sheet never tells a patient to do and to avoid the same activity at the same time, however its name was spaced or hyphenated.
- Restrictions on one activity that overlap become one, however each was typed. It lasts from the earlier start to the later end.
- An instruction is on the sheet for all of its hours, apart from those in which it lost a ruling. Nothing else is on it.
- A losing instruction gives way only for the disputed hours, and a winning "do" cuts only the restriction that it beat.
- Nobody gets a sheet while any contradiction between its treatments is unsettled. A circle of rulings is unsettled.
- No sheet reaches paper unless the server confirmed it for that press of Print sheet, so nothing can be printed in an outage. Each press is good for one print dialog.
- A sheet with a doubtful finishing time is never printed without a yes to that very time. A time is doubtful if it's more than 60 whole minutes before or after the device's clock.
- A desk that knows it's out of touch with the server shows no sheet, whatever messages are dismissed.
- Nobody is asked anything about the patient. Sheets and finishing times are never saved, and a finishing time is never sent to the server.

Instructions and rulings:
- Editing either instruction reopens the ruling, even if it's then changed back.
- A dentist rules only on the instructions as they saw them, and never overwrites a colleague's ruling unseen.
- Where two treatments have a sheet, the preview of their saved ruling has exactly that sheet's hours of doing and avoiding the activity.
- A treatment never contradicts itself. If an older library has one that does, under two spellings, it gets no sheet until a dentist edits or deletes one of the two. It's on the dentists' list, but can't be ruled on, and a saved ruling on it would count for nothing.
- A treatment that reception can pick has at least one instruction.

People:
- A visitor sees only the forms to sign in and choose a password. Nobody joins without an invitation.
- A receptionist makes sheets, reads the published treatments, and asks the dentist for rulings. They never see a dentist's reason for a ruling, or a draft, apart from a withdrawn treatment's name in an earlier request.
- Only a dentist writes treatments, instructions, rulings and the practice's details. A dentist can also do all that a receptionist can, and invite or disable receptionists.
- A lead dentist is a dentist who also gives out roles.

## Other rules that a user would notice
- Times are whole minutes, hours or days, up to 365 days. All of a visit's treatments count from its one finishing time.
- An instruction that ends at hour 24 doesn't contradict one that starts then. If they agree, they become one.
- Hours are elapsed time, shown in the device's time zone. If the clocks change during a sheet, it says so. A date that's more than 180 days after the visit has its year.
- The finishing time follows the clock until a treatment is picked or a time is typed. A date that isn't today gets a warning, and is allowed. In the hour that's repeated when the clocks go back, a time means the earlier of the two, even if the clock filled it in.
- A doubtful time gets a warning that says how far off it is and which way, even if nobody touches the desk. It's never on the paper. Print sheet judges the time at each press, and asks about a doubtful one before it asks the server. Cancelling changes nothing.
- Treatments' names are the same if they differ only in capitals or extra spaces.
- An instruction takes the spelling of its activity that's already in use. Renaming the activity changes that spelling.
- A minus sign counts as a dash, and a blank braille cell as a space. A soft hyphen, a zero-width space or a pasted picture's placeholder counts as invisible, so it doesn't keep two digits apart.
- An older library opens unchanged, even with several spellings of one activity or a name that's now blank. A treatment shows its names as they were saved, and a sheet uses the oldest spelling among its own instructions. The activity is listed once, under its oldest spelling, which new instructions take. A blank name has to be replaced when its instruction is next saved.
- A treatment starts as a draft, and has to be withdrawn before it's deleted. An edit to a published one applies at once. A draft's contradictions can be settled before it's published.
- Changing a note or renaming an activity counts as an edit. Saving an instruction unchanged, or renaming or withdrawing its treatment, doesn't.
- Each choice of a ruling previews a sheet of just its two treatments once that choice is saved, with their other instructions and current rulings, and with a draft taken as published. Hours that another contradiction or a circle would leave in dispute are "Still to settle", and neither do nor avoid. The form says that other treatments aren't counted.
- Any dentist can change or take back a ruling, even one that's reopened or in a circle. Only the latest one is kept.
- A note is printed only for the hours in which its instruction stands, and one that two treatments share is printed once.
- A sheet leaves the screen when its ruling is reopened, and Print sheet asks the server again first. It prints nothing if the server can't be reached, or if the sheet changes or leaves the screen after the press, even for a moment. A new finishing time is a change.
- A desk knows that it's out of touch once the page says that it couldn't be brought up to date, or a press of Print sheet gets no answer. A notice then takes the place of its sheet, or of its list of what's unsettled. The picks and the time stay, and the answer comes back by itself, without printing.
- On the desk, the browser's own Print gives only the line "Use the Print sheet button to print a sheet." So does a press whose dialog doesn't open within 3 seconds, or whose sheet changes before the browser has laid it out. Other screens print as they look.
- Every contradiction is on the dentists' list. A request from reception puts its own first, and shows a banner to dentists who have the app open. No mail is sent.
- A request saves its treatments, who asked and when. It keeps the names that they had then, even if one is withdrawn. Anyone can clear it. It lapses after 12 hours, and is erased at the next request after that. Going back to its sheet always means entering the finishing time again.
- The practice can have 100 requests at once. Another is refused until one is cleared or lapses, unless it's for the same treatments as one of them.
