# Aftercare

A dental practice's library of aftercare instructions. Dentists write what to do or avoid, and when, after each treatment. The app finds where two treatments disagree, and a dentist rules on which wins. A receptionist picks a visit's treatments and its finishing time, and prints one merged timeline. They can add up to three earlier visits that the patient is still recovering from, and a contradiction between two visits has a ruling of its own for each order. One tick on a ruling for one visit saves those the same way. If a contradiction is unsettled there's no sheet, and reception can tell the dentist that a patient is waiting. NOTES.md has the rules.

Contradictions are found by an activity's name. Two names are the same if they differ only in capitals, spaces, hyphens, dashes or invisible characters, except that "1-2" isn't "12". **Synonyms, plurals, misspellings and other punctuation aren't matched,** so "Rinse" and "Rinses" are two activities until a dentist joins them under Activities. Turkish İ and ı aren't matched with i and I either, so "Sıcak içecek" and "SICAK İÇECEK" are also two.

**The app doesn't judge what notes mean,** so two doses don't hold a sheet. If different notes for doing one thing apply at the same time, the sheet gives them all with a caution, and the desk says to check them with the dentist.

Only Print sheet puts a sheet on paper, and it asks the server first, so nothing can be printed in an outage. A desk that's out of touch also takes its sheet off the screen. It notices a refused or disconnected line in about 3 seconds, but **a line that dies with no sign can go unnoticed for about 40 seconds,** and until then the screen may show a sheet that's out of date. A tab that's hidden only starts to check when it's shown again.

## Starting it

    ADMIN_EMAIL=you@example.com ADMIN_PASSWORD=… stet run --watch

Open http://127.0.0.1:8081 and sign in as that lead dentist. Under Treatments, write your own or load the sample drafts, which aren't clinical advice, and publish them. The account menu has your name, the practice's details for the sheet, and People, where you invite the others. Any lead dentist can demote or disable another. `stet run` prints the mail that it would send, and needs Node 22.15 or later.

## What's proved
`stet prove --thorough` shows these of every call that returns, taking Stet's store, sign-in, transport and page runtime on trust. "The same activity" means one whose name the app takes to be the same, and which names those are is only tested.

**The sheet that the server sends,** whatever spellings and rulings are saved, and whatever gaps it's told. Turning the desk's times into gaps is only tested.
- It never requires and forbids the same activity at once.
- Overlapping restrictions become one. Each visit's instructions are on the sheet for all of their time that's left when this visit finishes, except while one that was ruled to beat it applies, and the sheet says nothing else.
- Whenever a treatment of any visit still says something about an activity, so does the sheet, however the rulings fall.
- A note is given with its activity, for just the time in which its instruction is on the sheet. If two instructions about that activity share it, it's given once.
- It spells each activity one way, names just the treatments that were picked for each visit, and marks an earlier visit as ended exactly when all of its instructions have.
- A draft never gets a sheet. Published treatments are refused one in exactly three cases: a contradiction in the sheet's hours has no ruling, the rulings for those hours go round in a circle, or a treatment that has hours left contradicts itself.
- A ruling only counts for its two instructions as they are now, in its own order of visits. So a ruling for one visit never settles anything between two.
- If a contradiction in its hours holds it, reception is sent every unsettled pair and no other, with the right treatments, visits and hours.
- The dentists are sent every unsettled pair within one visit, and all that hold up a waiting request of several visits. Saving a request, and finding the ones that are still waiting, are only tested. So is showing their pairs first and counting them in the menu.

**The steps that the page makes of it.** These proofs stop before anything is worded or drawn.
- Each stretch of doing or avoiding is given once, at its start, with its true end and just its own notes. No note is left out.
- A stretch is marked for the caution exactly when it's for doing something, and has two different notes in the same minute. Two such notes never escape it by falling in different stretches. The activities for the desk's notice are just those that have a marked stretch.
- The steps are in order of time. One says that something ends exactly when the sheet stops saying anything about that activity.

**Printing:**
- The page only prints, or lays a sheet out for paper, after the server has answered that press with a sheet. That it's the one on the screen, and that the styles keep it off the paper at other times, is only tested.
- It only prints after that press has found the time within 60 whole minutes of the clock, or has got a yes. That it uses the sheet's own time and the device's clock for this, and asks the server after the yes, is only tested.

**The preview that the server sends for each choice of a ruling:**
- It's made from all that the two treatments say about the activity, drafts or not, at one visit or at two with the gap that was asked for, and from the saved rulings with that choice in its place.
- The hours of each contradiction that would be left unsettled are still to settle, and neither do nor avoid. The other hours have just the instructions that stand.
- Where the two treatments have a sheet, the preview of their saved ruling, in that order and at that gap, has exactly that sheet's hours of doing and avoiding the activity, and nothing still to settle.

**The list of pairs between visits** that the server sends has every ordered pair of instructions that would disagree at some gap, and none that wouldn't.

**Changes to the library,** as the server takes them. That a form sends what the dentist saw, chose and ticked is only tested.
- Editing an instruction reopens its rulings, even if it's then changed back.
- A dentist can rule on a contradiction between two treatments or two visits, or take its ruling back, exactly when both instructions and any ruling on them are still as their form had them. The saved winner is the one that they chose, and without the tick no other ruling changes.
- With the tick, the same instruction wins at one visit and in each order in which the two would disagree, and no other ruling changes. That they all get the reason, and the count in the message, are only tested.
- A save with the tick has just one more condition: those orders and their rulings are still as the form had them. If it's refused, no ruling changes.
- No route saves a ruling for one visit between two instructions of one treatment.
- Only a dentist changes treatments, instructions, rulings or the practice's details, and rules only in their own name.

A receptionist also can't list or open a draft, and no route takes the number of requests for a ruling above 100.

The compiler checks that no other route merges a timeline or a preview, that only the dentists' lists read the reason for a ruling, and that the page's own code stores nothing on the device. But Stet keeps unsaved typing there, including a ruling's reason. That it keeps nothing from the desk is only tested.

## What's checked on every save
These aren't proved, but a change that breaks one is refused. An instruction that's added or edited doesn't contradict its own treatment, a published treatment has an instruction, an activity doesn't gain another spelling, a deleted instruction leaves no ruling, a ruling that replaces another has a different id, and nobody asks for a ruling in someone else's name.

## What's only tested
`stet test --thorough --scripts` runs the tests, some of them in Chromium.

- All that the page draws, including the clock times, the charts, the print layout, and that a date stays on one line on a phone. A sheet's words, with the caution and the desk's notice, are compared with a model, on generated libraries.
- That a note keeps its lines on each screen and on the paper.
- That the desk makes no sheet until its visits are complete, and sends the right gaps. What the server then sends for sheets, requests and previews is also compared with a model, on generated visits.
- That Print sheet prints once, and doesn't if the server can't be reached, or if the sheet or any of its visits has changed or left the screen. The tests use a fake printer. The real one is proved to call the browser's print, but no test sees the dialog.
- That the browser's own Print gives one line and no sheet on the desk, and that a press is good for one dialog. That relies on the browser saying when its dialog opens and closes, and has only been tried in Chromium on a computer.
- The warning and the question about a doubtful finishing time, on generated times and delays.
- That a desk which is out of touch shows no sheet until it has caught up. The 40 seconds are Stet's own figure.
- That making and printing a sheet saves nothing on the server or the device, that no request's address or body depends on a finishing time apart from the gaps, that a preview's gap isn't kept, and what a request for a ruling saves.
- That the form draws each choice's preview as the server sent it. What it shows is compared with a model, on generated libraries.
- That the tick starts unticked, that the form shows each order and any ruling that it would replace, and that a crash leaves all of a tick's rulings or none. What a tick saves is also compared with a model, on generated libraries.
- Which names are the same activity, and that a blank one is refused.
- That an older library opens, with its requests, and with its rulings counting within one visit.
- That an instruction's form shows all of each length, from 320 pixels wide. That has only been tried in Chromium, with an emulated touch screen or a mouse.
- That two dentists' edits save one of their lengths, with its own unit, on generated lengths and choices.
- That an instruction, or a ruling's reason, is saved as it was entered, and that a ruling's form starts with its saved reason.
- Who may call what, apart from the above, and that no reply lets a receptionist or a visitor work out a draft's name, what it says, or the reason for a ruling. The exception is that a request keeps the name of a treatment that's then withdrawn.
- That every link has an address, and that 100 requests are accepted.
- Screens that are out of date, people who act at once, lost replies, crashes and restarts.

## Reading it
Start with share/names.stet, share/visits.stet, share/advice.stet, src/contradictions.stet and src/timeline.stet, which are the pure rules. They work on instructions that are `Placed` on a sheet by their visit's gap, and the whole library is read as if it were one visit. share/tracks.stet says what the server promises the page about a timeline, and site/src/steps.stet goes on from there. src/previews.stet uses the same merge for a ruling's preview. src/state.stet has the saved data and what every change must obey, and src/access.stet says who sees what. The other files in src/ export what the screens in site/src/ call. After changing a saved type, run `stet accept`.

The page uses Stet's look, data tables, dialogs, tabs, menus, toasts, tooltips and combobox. It leaves MultiSelect: each visit on the desk has checkboxes, since a small practice's treatments can all be in view, one click each. Stet has no part for charts, so site/src/chart.stet draws them.

## Putting it online
Stet's pages are experimental, and `stet doc KNOWN.pages` lists their known bugs.

For a hosting service, run `stet release --verify --target x86_64-linux-gnu` and then `stet deploy docker`, which adds a Dockerfile and out/backup. Ship everything in out/, and give it these settings. `stet doc DEPLOY BACKUPS` has the rest.
- HOST=0.0.0.0 serves other machines, and PORT is 8080 by default. HOSTS lists the names that people call it by, separated by commas, such as aftercare.example.com or a router's nas.lan or nas.fritz.box. The server refuses any other, apart from an address or a local name such as localhost.
- STET_BEHIND_PROXY=https says that a proxy in front of it handles TLS. With no proxy, as on a local network, set it to `none`. Passwords and cookies then travel unencrypted.
- DATA is the folder that it saves in, which has to be on a disk that lasts. After the first start, set DATA_THERE=1, so that it won't start empty if that disk is missing. Back it up with `out/backup --from FOLDER --to NEW_FOLDER`, and never with cp. Do that before you upgrade from a release without earlier visits, since that one can't open the data afterward.
- ADMIN_EMAIL and ADMIN_PASSWORD add a lead dentist. Use an address that's yours, since its mail can reset the password. If no lead dentist can sign in, a new address adds another.
- SMTP is the mail relay's HOST:PORT, and SMTP_LOGIN is user:password@HOST if it needs a login. MAIL_FROM is the sender's address, and SITE_URL is where a mail's links lead.
