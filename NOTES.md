# Notes

## Open questions for the owner
None.

## Rules that must always hold
Activities:
- Two names are the same activity if they differ only in capitals, spaces, hyphens, dashes or invisible characters. But spaces, hyphens or dashes between two digits keep those digits apart, and Turkish İ and ı aren't matched with i and I. A name with nothing else in it is refused as blank.
- Different activities never contradict each other, and neither do notes.

Sheets:
- A sheet never tells a patient to do and to avoid the same activity at the same time. Restrictions on one activity that overlap become one, from the earlier start to the later end. Both hold however the name was typed.
- A sheet starts at this visit's finish, and each instruction counts from its own visit's. Every visit's instructions are on the sheet for all of their remaining hours, and nothing else is. The exception is that a ruling's loser gives way for just the disputed hours, and a winning "do" cuts only the restriction that it beat.
- Nobody gets a sheet while any contradiction in its hours is unsettled. A circle of rulings is unsettled, whether they're for one visit, between visits or both.
- A note is in the dentist's own lines wherever it's shown. A sheet gives it for just the hours in which its instruction stands, and only once if two treatments share it.
- A patient never gets two different notes for doing one thing in the same minute, from any treatments or visits, unless that entry ends with the caution: "These are separate notes. If they disagree, ask your dentist which to follow." It's given once, and on no other entry, so never on an "avoid". Notes are different if their saved text differs at all, even in a capital or a space.
- Nobody is asked anything about the patient. Sheets and finishing times are never saved, and a finishing time is never sent to the server. The server is told the gaps between visits, and only a request saves one.

Printing:
- No sheet reaches paper unless the server confirmed it for that press of Print sheet, and it has stayed on the screen, unchanged, ever since the press. A new finishing time is a change, and so is any change to an earlier visit, even one that's left off the paper. Each press is good for one print dialog.
- A sheet with a doubtful finishing time is never printed without a yes to that very time. Each press judges the time afresh, and asks before it asks the server. Only this visit's time can be doubtful, which it is if it's more than 60 whole minutes before or after the device's clock.
- A desk that knows it's out of touch with the server shows no sheet, whatever messages are dismissed. It knows once the page says that it couldn't be brought up to date, or a press of Print sheet gets no answer.

Instructions and rulings:
- A contradiction between visits is settled only by a ruling on those two instructions, as they now read, in that order of visits. That ruling covers every gap. A ruling for one visit applies within any one visit, and never between two.
- Editing either instruction reopens all of their rulings, even if it's then changed back. Deleting one removes them.
- Every saved length is one that a dentist entered, number and unit together.
- A dentist rules only on the instructions as they saw them, and never overwrites a colleague's ruling unseen.
- Without the tick for "Rule the same way between visits", saving a ruling changes no other. With it, the same winner, reason and dentist are saved for each order of visits in which the two would disagree, and no other ruling changes. They're saved all together or not at all, and not if a ruling that they'd replace was made, changed or taken back while the dentist was deciding.
- A ruling's reason changes only when a dentist edits it, or replaces it with the tick.
- Where two treatments have a sheet, at one visit or at two with some gap, the preview of their saved ruling at that gap has exactly that sheet's hours of doing and avoiding the activity.
- A treatment never contradicts itself within one visit. If an older library has one that does, under two spellings, it gets no sheet until a dentist edits or deletes one of the two. At an earlier visit it holds the sheet while any of its instructions has hours left, even if the disputed ones are over. It's on the dentists' list, but can't be ruled on, and a saved ruling on it would count for nothing.
- A treatment that reception can pick has at least one instruction.

People:
- A visitor sees only the forms to sign in and choose a password. Nobody joins without an invitation.
- A receptionist makes sheets, reads the published treatments, and asks the dentist for rulings. They never see a dentist's reason for a ruling, or a draft, apart from a withdrawn treatment's name in an earlier request.
- Only a dentist writes treatments, instructions, rulings and the practice's details. A dentist can also do all that a receptionist can, and invite or disable receptionists. A lead dentist also gives out roles.

## Other rules that a user would notice
The library:
- Treatments' names are the same if they differ only in capitals or extra spaces. A treatment has to be withdrawn before it's deleted. A draft's contradictions can be settled before it's published.
- In an activity's name, a minus sign counts as a dash, and a blank braille cell as a space. A soft hyphen, a zero-width space or a pasted picture's placeholder counts as invisible, so it doesn't keep two digits apart.
- An instruction takes the spelling of its activity that's already in use, and renaming the activity changes that. If an older library has several, a treatment shows its own, a sheet uses the oldest among its instructions, and the list of activities and new instructions use the oldest of all. A saved name that's now blank has to be replaced when its instruction is next saved.
- Lengths are whole minutes, hours or days. An instruction that ends at hour 24 doesn't contradict one that starts then. If they agree, they become one.
- Once a dentist has touched a length's number or unit, both stay as they left them, even if they've changed it back. If a colleague changes that length meanwhile, even to the same, Save gives theirs with its unit, and saves nothing until Keep mine or Use theirs has taken one whole length. A length that hasn't been touched follows the colleague's.
- Changing a note or renaming an activity counts as an edit. Saving an instruction unchanged, or renaming or withdrawing its treatment, doesn't.
- An instruction's badge counts its standing rulings of both kinds, and what it has to settle within one visit.

Rulings:
- Every contradiction within one visit is under To settle or Settled. Between visits lists every ordered pair that would disagree at some gap of a minute or more, settled or not. Such a pair is only under To settle, and in the menu's count, while a request waits on it. So is a ruling in a circle that only a request's gaps make.
- Any dentist can change or take back a ruling, even one that's reopened or in a circle. Only the latest one is kept. Its form starts with its saved reason, which follows a colleague's change until the dentist types in it, and a save keeps whatever the field then shows.
- Each choice of a ruling previews a sheet of just its two treatments once that choice is saved, with their other instructions and current rulings, and with a draft taken as published. It gives hours, and doesn't repeat the sheet's notes. All the hours of each contradiction that would be left unsettled, or in a circle, are "Still to settle". The form says that other treatments aren't counted.
- Between visits, the preview has one of the two treatments at each visit, and counts from the later one. Its gap starts at that of those two visits in the oldest request that waits on the ruling. Otherwise it starts at 24 hours, or at another gap if the two don't disagree then.
- A ruling within one visit offers the tick, unless its two instructions would disagree in neither order. The box starts unticked, even after a reload, Back, or a save that leaves the form on the screen. Each order is listed with any ruling that the tick would replace, even a reopened one. A change to one of those stops only a save that has the tick, which says why. The message counts all the rulings that were saved, and each is then changed or taken back by itself.

The desk:
- All of a visit's treatments count from its one finishing time. This visit's follows the clock until one of its treatments is picked or its time is typed. A date that isn't today gets a warning, and is allowed. A doubtful time gets one that says how far off it is and which way, even if nobody touches the desk. Cancelling the question about it changes nothing.
- Each earlier visit has its own treatments, and a date and time that start empty. A treatment may be in several. There's no sheet, and the desk says why, until every visit has a treatment and its own finishing minute, with this visit's the latest.
- Above the sheet, the desk names each earlier visit whose instructions have all ended, and once each, the activities that have the caution. Neither holds the sheet or adds a question, though an ended visit's treatments still have to be published.
- When the desk is out of touch, a notice takes the place of its sheet, or of its list of what's unsettled. The picks and the time stay, and the answer comes back by itself, without printing.
- The desk's warnings and notices are never on the paper. The browser's own Print there gives only the line "Use the Print sheet button to print a sheet." So does a press whose dialog doesn't open within 3 seconds, or whose sheet changes before the browser has laid it out. Other screens print as they look.

The sheet:
- The heading lists the earlier visits that haven't ended, oldest first, and says that this sheet replaces theirs.
- Hours are elapsed time, shown in the device's time zone. If the clocks change during a sheet, it says so. A date that's more than 180 days after the visit has its year. No date has a line break among its weekday, month and day.
- On a sheet that has an earlier visit, lengths read "5 hours 30 minutes", and above 72 hours "4 days 1 hour". So do gaps, and the hours in a held notice or a form that's about several visits. But the warning about a doubtful time counts days from 24 hours, as in "1 day and 1 hour".
- If an entry has several notes, each begins with a bullet.

Requests:
- A request from reception puts what it waits on first under To settle, and shows a banner to dentists who have the app open. No mail is sent.
- A request saves each visit's treatments, each earlier visit's gap before this one, who asked and when. Its title has those gaps, and keeps the names that the treatments had then. Anyone can clear it. One that has lapsed is erased at the next request.
- Going back to a request replaces the desk's visits with its own, and always means entering every finishing time again. This visit's date is then today's, and the others' are empty.
- When the practice has all the requests that it can, another is refused until one is cleared or lapses, unless it has the same treatments and gaps, visit for visit, as one of them.
