# Notes

## Open questions for the owner
None.

## Rules that must always hold
Activities:
- Two names are the same activity if they differ only in capitals, spaces, hyphens, dashes or invisible characters. But spaces, hyphens or dashes between two digits keep those digits apart.
- Turkish İ and ı aren't matched with i and I, so "Sıcak içecek" and "SICAK İÇECEK" are two activities. The form warns that the second is new.
- A name with nothing else in it is refused as blank.
- Any other punctuation makes another activity, even a curly apostrophe for a straight one or a final full stop. The form warns that such a name is new.
- Different activities never contradict each other, and neither do notes, since the app doesn't judge what they mean.

Sheets:
- A sheet never tells a patient to do and to avoid the same activity at the same time, however its name was spaced or hyphenated.
- Restrictions on one activity that overlap become one, however each was typed. It lasts from the earlier start to the later end.
- A sheet starts at this visit's finish, and each instruction counts from its own visit's. Every visit's instructions are on the sheet for all of their remaining hours, apart from those in which they lost a ruling. Nothing else is on it.
- A losing instruction gives way only for the disputed hours, and a winning "do" cuts only the restriction that it beat.
- A note is in the dentist's own lines, wherever it's shown or printed.
- A patient never gets two different notes for doing one thing in the same minute, from any treatments or visits, unless that entry ends with the caution: "These are separate notes. If they disagree, ask your dentist which to follow." It's given once, and on no other entry, so never on an "avoid".
- Nobody gets a sheet while any contradiction in its hours is unsettled. A circle of rulings is unsettled, whether they're for one visit, between visits or both.
- No sheet reaches paper unless the server confirmed it for that press of Print sheet, so nothing can be printed in an outage. Each press is good for one print dialog.
- A sheet with a doubtful finishing time is never printed without a yes to that very time. Only this visit's time can be doubtful, which it is if it's more than 60 whole minutes before or after the device's clock.
- A desk that knows it's out of touch with the server shows no sheet, whatever messages are dismissed.
- Nobody is asked anything about the patient. Sheets and finishing times are never saved, and a finishing time is never sent to the server. The server is told the gaps between visits, and only a request saves one.

Instructions and rulings:
- A contradiction between visits is settled only by a ruling on those two instructions, as they now read, in that order of visits. That ruling covers every gap. A ruling for one visit applies within any one visit, and never between two.
- Editing either instruction reopens all of their rulings, even if it's then changed back. Deleting one removes them.
- Every saved length is one that a dentist entered, number and unit together.
- A dentist rules only on the instructions as they saw them, and never overwrites a colleague's ruling unseen. That includes each ruling between visits that a tick would replace.
- Without the tick for "Rule the same way between visits", saving a ruling changes no other. With it, no ruling on any other pair of instructions changes.
- A ruling's reason changes only when a dentist edits it, or replaces it with the tick.
- The rulings of one save are saved all together or not at all.
- Where two treatments have a sheet, at one visit or at two with some gap, the preview of their saved ruling at that gap has exactly that sheet's hours of doing and avoiding the activity.
- A treatment never contradicts itself within one visit. If an older library has one that does, under two spellings, it gets no sheet until a dentist edits or deletes one of the two. At an earlier visit it holds the sheet while any of its instructions has hours left, even if the disputed ones are over. It's on the dentists' list, but can't be ruled on, and a saved ruling on it would count for nothing.
- A treatment that reception can pick has at least one instruction.

People:
- A visitor sees only the forms to sign in and choose a password. Nobody joins without an invitation.
- A receptionist makes sheets, reads the published treatments, and asks the dentist for rulings. They never see a dentist's reason for a ruling, or a draft, apart from a withdrawn treatment's name in an earlier request.
- Only a dentist writes treatments, instructions, rulings and the practice's details. A dentist can also do all that a receptionist can, and invite or disable receptionists.
- A lead dentist is a dentist who also gives out roles.

## Other rules that a user would notice
- Times are whole minutes, hours or days, up to 365 days. All of a visit's treatments count from its one finishing time.
- From 320 pixels wide, with touch or a mouse, an instruction's form shows each length's unit and all of its digits, without scrolling sideways.
- Once a dentist has touched a length's number or unit, both stay as they left them, even if they've changed it back. If a colleague changes that length meanwhile, even to the same, Save gives theirs with its unit, and saves nothing until Keep mine or Use theirs has taken one whole length. A length that hasn't been touched follows the colleague's.
- An instruction that ends at hour 24 doesn't contradict one that starts then. If they agree, they become one.
- Hours are elapsed time, shown in the device's time zone. If the clocks change during a sheet, it says so. A date that's more than 180 days after the visit has its year. No date on a sheet, in its heading or its steps, has a line break among its weekday, month and day.
- The desk can have up to three earlier visits, each with its own treatments, and a date and time that start empty. A treatment may be in several. There's no sheet, and the desk says why, until every visit has a treatment and its own finishing minute, with this visit's the latest. Next patient removes the earlier visits.
- The heading lists the earlier visits, oldest first, and says that this sheet replaces theirs. One whose instructions have all ended is named above the desk's sheet and left off the paper, but its treatments still have to be published.
- On a sheet that has an earlier visit, lengths read "5 hours 30 minutes", and above 72 hours "4 days 1 hour". So do gaps, and the hours in a held notice or a form that's about several visits.
- This visit's finishing time follows the clock until one of its treatments is picked or its time is typed. A date that isn't today gets a warning, and is allowed. In the hour that's repeated when the clocks go back, a time means the earlier of the two, even if the clock filled it in.
- A doubtful time gets a warning that says how far off it is and which way, even if nobody touches the desk. It's never on the paper. Print sheet judges the time at each press, and asks about a doubtful one before it asks the server. Cancelling changes nothing.
- Treatments' names are the same if they differ only in capitals or extra spaces, with the same limit for Turkish İ and ı.
- An instruction takes the spelling of its activity that's already in use. Renaming the activity changes that spelling.
- A minus sign counts as a dash, and a blank braille cell as a space. A soft hyphen, a zero-width space or a pasted picture's placeholder counts as invisible, so it doesn't keep two digits apart.
- An older library opens unchanged, even with several spellings of one activity or a name that's now blank. A treatment shows its names as they were saved, and a sheet uses the oldest spelling among its own instructions. The activity is listed once, under its oldest spelling, which new instructions take. A blank name has to be replaced when its instruction is next saved.
- A treatment starts as a draft, and has to be withdrawn before it's deleted. An edit to a published one applies at once. A draft's contradictions can be settled before it's published.
- Changing a note or renaming an activity counts as an edit. Saving an instruction unchanged, or renaming or withdrawing its treatment, doesn't.
- Each choice of a ruling previews a sheet of just its two treatments once that choice is saved, with their other instructions and current rulings, and with a draft taken as published. It gives hours, and doesn't repeat the sheet's notes. All the hours of each contradiction that would be left unsettled, or in a circle, are "Still to settle", and neither do nor avoid. The form says that other treatments aren't counted.
- Between visits, the preview has one of the two treatments at each visit, and counts from the later one. Its gap starts at that of those two visits in the oldest request that waits on the ruling. Otherwise it starts at 24 hours, or at another gap if the two don't disagree then. The gap is never saved.
- The form for a ruling within one visit has the box "Rule the same way between visits", unless its two instructions would disagree in neither order. It starts unticked, even after a reload, Back, or a save that leaves the form on the screen. A tick also saves a ruling for each listed order, with the same winning instruction, reason and dentist, and the message counts them all. Each is then changed or taken back by itself.
- A listed order shows any ruling that it already has, even a reopened one, and a tick replaces that. If one is made, changed or taken back while the dentist is deciding, a save with the tick saves nothing and says why. A save without the tick goes ahead.
- The form for any existing ruling, even a reopened one, starts with its saved reason, and one with no ruling starts empty. The field follows a colleague's change until the dentist types in it. A save keeps whatever it then shows.
- Any dentist can change or take back a ruling, even one that's reopened or in a circle. Only the latest one is kept.
- A note is printed only for the hours in which its instruction stands, and one that two treatments share is printed once. If an entry has several notes, each begins with a bullet.
- Two notes are different if their saved text differs at all, even in a capital or a space. Above the sheet, and off the paper, the desk names each activity that has the caution once, and says to check its notes with the dentist. The sheet isn't held, and Print sheet asks nothing more.
- A sheet leaves the screen when its ruling is reopened, and Print sheet asks the server again first. It prints nothing if the server can't be reached, or if the sheet changes or leaves the screen after the press, even for a moment. A new finishing time is a change, and so is any change to an earlier visit, even one that's left off the paper.
- A desk knows that it's out of touch once the page says that it couldn't be brought up to date, or a press of Print sheet gets no answer. A notice then takes the place of its sheet, or of its list of what's unsettled. The picks and the time stay, and the answer comes back by itself, without printing.
- On the desk, the browser's own Print gives only the line "Use the Print sheet button to print a sheet." So does a press whose dialog doesn't open within 3 seconds, or whose sheet changes before the browser has laid it out. Other screens print as they look.
- An instruction's badge counts its standing rulings of both kinds, and what it has to settle within one visit.
- Every contradiction within one visit is under To settle or Settled. Between visits lists every ordered pair that would disagree at some gap of a minute or more, settled or not.
- A request from reception puts what it waits on first under To settle, and shows a banner to dentists who have the app open. No mail is sent. A pair between visits is only under To settle, and in the menu's count, while a request waits on it. So is a ruling in a circle that only a request's gaps make.
- A request saves each visit's treatments, each earlier visit's gap before this one, who asked and when. Its title has those gaps, and keeps the names that the treatments had then, even if one is withdrawn. Anyone can clear it. It lapses after 12 hours, and is erased at the next request after that. Going back to it replaces the desk's visits with its own, and always means entering every finishing time again. This visit's date is then today's, and the others' are empty.
- The practice can have 100 requests at once. Another is refused until one is cleared or lapses, unless it has the same treatments and gaps, visit for visit, as one of them.
