# Aftercare

Aftercare gives a dental patient one sheet of instructions, however many treatments they've had.

Dentists write what to do or avoid after each treatment, and for how long. The app finds where two treatments disagree, and a dentist rules on which instruction wins. A receptionist picks a visit's treatments and its finishing time, and prints one timeline, without entering anything about the patient. While a contradiction has no ruling there's no sheet, and reception can tell the dentists that a patient is waiting.

## Making your first sheet
You need Stet, and Node 22.15 or later. Run this in the project's folder. It makes an empty library in data/, and an account for you as its lead dentist.

    ADMIN_EMAIL=you@example.com ADMIN_PASSWORD=try-the-aftercare-app stet run --watch

1. Open http://127.0.0.1:8081, and sign in with that address and password.
2. Go to **Treatments**, and press **Load sample treatments**. These are drafts, and they aren't clinical advice. Open Tooth extraction and press **Publish**. Go back to **Treatments**, and do the same for Deep cleaning.
3. Go to **Front desk**, and tick both treatments. Under Finished at, enter March 1, 2027 and 9:00 AM, so that your sheet matches the one below.
4. There's no sheet yet, since the two disagree about salt-water rinses. The desk says "Deep cleaning asks for it and Tooth extraction forbids it, from 2 hours to 24 hours after." Press **Tell the dentist a patient is waiting**.
5. You're a dentist too, so a banner appears. Follow its link, **Settle it now**. In the first case, choose **Tooth extraction wins**, and press **Save ruling**.
6. Go back to **Front desk**, where the sheet has appeared, and press **Print sheet**. The desk asks about a time that's far from the clock, so answer **Yes, print**.

Here are some of that sheet's lines, as a browser in US English shows them.

    Your aftercare
    Deep cleaning + Tooth extraction
    Finished Monday, March 1, 2027 at 9:00 AM

    Mon Mar 1, 9:00 AM    Do Biting on gauze until Mon Mar 1, 9:30 AM
    Right away              Keep a firm, steady pressure.
                          Avoid Salt-water rinses until Tue Mar 2, 9:00 AM
                            Rinsing can wash out the blood clot.
                          …
    Tue Mar 2, 9:00 AM    Do Salt-water rinses until Mon Mar 8, 9:00 AM
    After 24 hours          Rinse gently after each meal.
                          …
    Mon Mar 8, 9:00 AM    Instruction ends: Salt-water rinses · Flossing
    After 7 days

## Using it in a practice
Write your own treatments under Treatments. Each starts as a draft, which reception can't pick until you publish it. Editing an instruction reopens its rulings.

If a patient is still recovering from an earlier visit, add that visit at the desk, and the new sheet takes in what's left of its instructions. A contradiction between two visits needs a ruling of its own for each order in which they may come. When you rule on two treatments at one visit, you can tick "Rule the same way between visits" to save those rulings too. This is called the tick below.

Press Next patient between patients. That clears the treatments and any earlier visits, and sets the time to now.

The account menu has your name, the practice's details for the sheet, and People, where you invite the others. Nobody can join without an invitation. On your own machine, `stet run` prints the mail that it would send.

NOTES.md has the rules in full.

## Limits
**The app only finds contradictions by an activity's name.**
- Two names are the same if they differ only in capitals, spaces, hyphens, dashes or invisible characters, except that "1-2" isn't "12".
- Synonyms, plurals, misspellings and other punctuation aren't matched, not even a curly apostrophe with a straight one. So one sheet can say to do "Rinse" and to avoid "Rinses", until a dentist joins the two under Activities. The only warning is that the instruction's form says when a name is new.
- Turkish İ and ı aren't matched with i and I, so "Sıcak içecek" and "SICAK İÇECEK" are two activities. The same goes for the names of treatments.
- The app doesn't judge what notes mean, so two different doses don't hold a sheet. It gives both with a caution, without naming their treatments, and the desk says to check them with the dentist.

**The desk relies on what reception enters.**
- The last patient's treatments, time and earlier visits stay until someone presses Next patient. The desk only questions a time that's more than an hour from the clock, and it never asks whose earlier visits it has.
- An earlier visit's date is never questioned. If it's typed with last year's year, that visit may count as ended. The desk says so above the sheet, but the paper has none of its aftercare.
- In the hour that's repeated when the clocks go back, a time means the earlier of the two, even if the clock filled it in. A restriction can then end an hour early.
- Two waiting patients with the same treatments and gaps share one request, so clearing it clears it for both.

**An edit to a published treatment applies at once.** If a change takes several saves, a sheet can be printed between them. Withdraw the treatment first to avoid that.

**Printing needs the server.**
- Only Print sheet puts a sheet on paper, and it asks the server first, so nothing can be printed in an outage.
- A desk that's out of touch takes its sheet off the screen. It notices a refused or disconnected line in about 3 seconds, but a line that dies with no sign can go unnoticed for about 40. Until then the screen may show a sheet that's out of date. A hidden tab only starts to check when it's shown again.

**Colleagues are trusted.**
- Any lead dentist can demote or disable another.
- A dentist's invitations still work after that dentist is disabled, and People doesn't say who sent each. Withdraw any that you don't recognize.
- Anyone can take a colleague's name, and a ruling shows only its dentist's current name.
- A ruling's reason that's typed but not saved is kept in the browser, and a notice may quote it on another screen, even the front desk. Sign out of a shared computer to erase it.

**Some sizes are fixed.** A sheet can have three earlier visits, and an instruction has to end within 365 days. The practice can have 100 requests at once, and each lapses after 12 hours.

**It has only been tried in Chromium on a computer,** and not with a real phone, printer or mail relay. Stet's pages are experimental, and `stet doc KNOWN.pages` lists their known bugs.

## What's proved
`stet prove --thorough` shows that the following are true of every call that returns. It takes Stet's store, sign-in, transport and page runtime on trust. "The same activity" means one whose name the app takes to be the same, and which names those are is only tested.

**The sheet that the server sends keeps these rules,** whatever spellings and rulings are saved, and whatever gaps between visits it's told. Turning the desk's times into gaps is only tested.
- It never requires and forbids the same activity at once.
- Overlapping restrictions become one. Each visit's instructions are on the sheet for all of their time that's left when this visit finishes, except while one that was ruled to beat it applies, and the sheet says nothing else.
- Whenever a treatment of any visit still says something about an activity, so does the sheet, however the rulings fall.
- A note is given with its activity, for just the time in which its instruction is on the sheet. If two instructions about that activity share it, it's given once.
- It spells each activity one way, names just the treatments that were picked for each visit, and marks an earlier visit as ended exactly when all of its instructions have.
- A draft never gets a sheet. Published treatments are refused one in exactly three cases: a contradiction in the sheet's hours has no ruling, the rulings for those hours go round in a circle, or a treatment that has hours left contradicts itself.
- A ruling only counts for its two instructions as they are now, in its own order of visits. So a ruling for one visit never settles anything between two.
- If a contradiction in its hours holds it, reception is sent every unsettled pair and no other, with the right treatments, visits and hours.
- The dentists are sent every unsettled pair within one visit, and all that hold up a waiting request of several visits. Saving a request, and finding the ones that are still waiting, are only tested. So is showing their pairs first and counting them in the menu.

**The page's steps follow that sheet.** These proofs stop before anything is worded or drawn.
- Each stretch of doing or avoiding is given once, at its start, with its true end and just its own notes. No note is left out.
- A stretch is marked for the caution exactly when it's for doing something, and has two different notes in the same minute. Two such notes never escape it by falling in different stretches. The activities for the desk's notice are just those that have a marked stretch.
- The steps are in order of time. One says that something ends exactly when the sheet stops saying anything about that activity.

**A sheet is checked before it's printed.**
- The page only prints, or lays a sheet out for paper, after the server has answered that press with a sheet. That it's the one on the screen, and that the styles keep it off the paper at other times, is only tested.
- It only prints after that press has found the time within 60 whole minutes of the clock, or has got a yes. That it uses the sheet's own time and the device's clock for this, and asks the server after the yes, is only tested.

**The server's preview of each choice of a ruling follows the same rules as a sheet.**
- It's made from all that the two treatments say about the activity, drafts or not, at one visit or at two with the gap that was asked for, and from the saved rulings with that choice in its place.
- The hours of each contradiction that would be left unsettled are still to settle, and neither do nor avoid. The other hours have just the instructions that stand.
- Where the two treatments have a sheet, the preview of their saved ruling, in that order and at that gap, has exactly that sheet's hours of doing and avoiding the activity, and nothing still to settle.

**The list of pairs between visits** that the server sends has every ordered pair of instructions that would disagree at some gap, and none that wouldn't.

**The server keeps these rules when it changes the library.** That a form sends what the dentist saw, chose and ticked is only tested.
- Editing an instruction reopens its rulings, even if it's then changed back.
- A dentist can rule on a contradiction between two treatments or two visits, or take its ruling back, exactly when both instructions and any ruling on them are still as their form had them. The saved winner is the one that they chose, and without the tick no other ruling changes.
- With the tick, the same instruction wins at one visit and in each order in which the two would disagree, and no other ruling changes. That they all get the reason, and the count in the message, are only tested.
- A save with the tick has just one more condition: those orders and their rulings are still as the form had them. If it's refused, no ruling changes.
- No route saves a ruling for one visit between two instructions of one treatment.
- Only a dentist changes treatments, instructions, rulings or the practice's details, and rules only in their own name.

A receptionist also can't list or open a draft, and no route takes the number of requests for a ruling above 100.

The compiler checks that no other route merges a timeline or a preview, that only the dentists' lists read the reason for a ruling, and that the page's own code stores nothing on the device. But Stet keeps unsaved typing there, including a ruling's reason. That it keeps nothing from the desk is only tested.

## What's checked on every save
These rules aren't proved, but the server refuses any change that breaks one.
- An instruction that's added or edited doesn't contradict its own treatment.
- A published treatment has an instruction.
- An activity doesn't gain another spelling.
- A deleted instruction leaves no ruling, and a ruling that replaces another has a different id.
- Nobody asks for a ruling in someone else's name.

## What's only tested
`stet test --thorough --scripts` runs the tests, some of them in Chromium. They follow the example above, and they check these things.

- The page draws what it should, including the clock times, the charts and the print layout, and a date stays on one line on a phone. A sheet's words, with the caution and the desk's notice, are compared with a model on generated libraries.
- A note keeps its lines on each screen and on the paper.
- The desk makes no sheet until its visits are complete, and it sends the right gaps. What the server then sends for sheets, requests and previews is also compared with a model on generated visits.
- Print sheet prints once. It doesn't print if the server can't be reached, or if the sheet or any of its visits has changed or left the screen. The tests use a fake printer. The real one is proved to call the browser's print, but no test sees the dialog.
- The browser's own Print gives one line and no sheet on the desk, and a press is good for one dialog. That relies on the browser saying when its dialog opens and closes.
- The desk warns and asks about a doubtful finishing time, on generated times and delays.
- A desk that's out of touch shows no sheet until it has caught up. The 40 seconds under Limits are Stet's own figure.
- Making and printing a sheet saves nothing on the server or the device. Nothing that the desk sends depends on a finishing time, apart from the gaps. A preview's gap isn't kept, and a request for a ruling saves only what NOTES.md says.
- The form draws each choice's preview as the server sent it. What it shows is compared with a model on generated libraries.
- The tick starts unticked, and the form shows each order and any ruling that it would replace. A crash leaves all of a tick's rulings or none. What a tick saves is also compared with a model on generated libraries.
- Names are matched as Limits says, and a blank one is refused.
- An older library opens with its requests, and its rulings count within one visit.
- An instruction's form shows all of each length from 320 pixels wide, with an emulated touch screen or a mouse.
- Two dentists' edits save one of their lengths with its own unit, on generated lengths and choices.
- An instruction, or a ruling's reason, is saved as it was entered, and a ruling's form starts with its saved reason.
- Each role can call only what it should, and nobody joins without an invitation. No reply lets a receptionist or a visitor work out a draft's name, what it says, or the reason for a ruling. The exception is that a request keeps the name of a treatment that's then withdrawn.
- Every link has an address, and 100 requests are accepted.
- The app copes with screens that are out of date, people who act at once, lost replies, crashes and restarts.

## Putting it online
For a hosting service, run `stet release --verify --target x86_64-linux-gnu` and then `stet deploy docker`, which adds a Dockerfile and out/backup. Ship everything in out/, and give it these settings. `stet doc DEPLOY BACKUPS` has the rest.
- HOST=0.0.0.0 serves other machines, and PORT is 8080 by default. HOSTS lists the names that people call it by, separated by commas, such as aftercare.example.com or a router's nas.lan or nas.fritz.box. The server refuses any other, apart from an address or a local name such as localhost.
- STET_BEHIND_PROXY=https says that a proxy in front of it handles TLS. With no proxy, as on a local network, set it to `none`. Passwords and cookies then travel unencrypted.
- DATA is the folder that it saves in, which has to be on a disk that lasts. After the first start, set DATA_THERE=1, so that it won't start empty if that disk is missing. Back it up with `out/backup --from FOLDER --to NEW_FOLDER`, and never with cp. Do that before you upgrade from a release without earlier visits, since that one can't open the data afterward.
- ADMIN_EMAIL and ADMIN_PASSWORD add a lead dentist. Use an address that's yours, since its mail can reset the password. If no lead dentist can sign in, a new address adds another.
- SMTP is the mail relay's HOST:PORT, and SMTP_LOGIN is user:password@HOST if it needs a login. MAIL_FROM is the sender's address, and SITE_URL is where a mail's links lead.

## Reading the code
Start with share/names.stet, share/visits.stet, share/advice.stet, src/contradictions.stet and src/timeline.stet, which are the pure rules. They work on instructions that are `Placed` on a sheet by their visit's gap, and the whole library is read as if it were one visit.

src/sheets.stet makes a sheet by those rules, and src/previews.stet uses the same merge for a ruling's preview. share/tracks.stet says what the server promises the page about a timeline, and site/src/steps.stet goes on from there. src/rulings.stet has a part in src/rulings/ for each of its jobs.

src/state.stet has the saved data and what every change must obey, and src/access.stet says who sees what. Most other files in src/ export what the screens in site/src/ call. AGENTS.md says what to keep in mind when you change them.

The page uses Stet's look, data tables, dialogs, tabs, menus, toasts, tooltips and combobox. It leaves MultiSelect: each visit on the desk has checkboxes, since a small practice's treatments can all be in view, one click each. Stet has no part for charts, so site/src/chart.stet draws them.
