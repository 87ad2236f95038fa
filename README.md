# Aftercare

A dental practice's library of aftercare instructions. Dentists write what to do or avoid, and when, after each treatment. The app finds where two treatments disagree, and a dentist rules on which wins. A receptionist picks a visit's treatments and its finishing time, and prints one merged timeline. If a contradiction is unsettled there's no sheet, and reception can tell the dentist that a patient is waiting. NOTES.md has the rules.

Contradictions are found by an activity's name. Two names are the same if they differ only in capitals, spaces, hyphens, dashes or invisible characters, except that "1-2" isn't "12". **Synonyms, plurals and misspellings aren't matched,** so "Rinse" and "Rinses" are two activities until a dentist joins them under Activities.

## Starting it

    ADMIN_EMAIL=you@example.com ADMIN_PASSWORD=… stet run --watch

Open http://127.0.0.1:8081 and sign in as that lead dentist. Under Treatments, write your own or load the sample drafts, which aren't clinical advice, and publish them. The account menu has your name, the practice's details for the sheet, and People, where you invite the others. Any lead dentist can demote or disable another. `stet run` prints the mail that it would send, and needs Node 22.15 or later.

## What's proved
`stet prove --thorough` shows these, taking Stet's store on trust. They're about the timeline that the server sends, and "the same activity" means one whose name the app takes to be the same. Which names those are is only tested. They hold even if a library has saved several spellings of one activity.

- A sheet never requires and forbids the same activity at once.
- Overlapping restrictions become one. Each instruction is on the sheet for all of its time, except while one that was ruled to beat it applies, and the sheet says nothing else.
- Whenever a treatment says something about an activity, so does the sheet, however the rulings fall.
- Published treatments get a sheet exactly when each of their contradictions has a ruling on both instructions as they are now, and those rulings don't go round in a circle. A draft never gets one.
- Every edit gives an instruction a higher revision, and a ruling is only made on, and only counts for, the current ones. So an edit reopens it.
- Only a dentist changes treatments, instructions, rulings or the practice's details, and rules only in their own name.

## What's checked on every save
An instruction that's added or edited doesn't contradict its own treatment, a published treatment has an instruction, an activity doesn't gain another spelling, and a deleted instruction leaves no ruling.

## What's only tested
`stet test --thorough --scripts` runs the tests, some of them in Chromium.

- Everything on the page, including the clock times, the order of the steps, the charts and the print layout. That Print sheet opens the browser's print dialog isn't tested.
- Which names are the same activity, that a blank one is refused, and that a sheet spells each activity one way.
- That an older library opens, and that a treatment in it that contradicts itself can't be ruled on.
- Which notes go on a sheet, and that an instruction or a ruling is saved as it was entered.
- That receptionists and visitors can't learn what a draft says, or the reason for a ruling.
- Screens that are out of date, people who act at once, lost replies, crashes and restarts.

## Reading it
Start with share/names.stet, share/advice.stet, src/contradictions.stet and src/timeline.stet, which are the pure rules. src/state.stet has the saved data and what every change must obey, and src/access.stet says who sees what. The other files in src/ export what the screens in site/src/ call. After changing a saved type, run `stet accept`.

The page uses Stet's look, data tables, dialogs, tabs, menus, toasts, tooltips and combobox. It leaves MultiSelect: the desk has checkboxes, since a small practice's treatments can all be in view, one click each. Stet has no part for charts, so site/src/chart.stet draws them.

## Putting it online
Stet's pages are experimental, and `stet doc KNOWN.pages` lists their known bugs.

For a hosting service, run `stet release --verify --target x86_64-linux-gnu` and then `stet deploy docker`, which adds a Dockerfile and out/backup. Ship everything in out/, and give it these settings. `stet doc DEPLOY BACKUPS` has the rest.
- HOST=0.0.0.0 serves other machines, and PORT is 8080 by default. HOSTS lists the names that people call it by, separated by commas, such as aftercare.example.com or a router's nas.lan or nas.fritz.box. The server refuses any other, apart from an address or a local name such as localhost.
- STET_BEHIND_PROXY=https says that a proxy in front of it handles TLS. With no proxy, as on a local network, set it to `none`. Passwords and cookies then travel unencrypted.
- DATA is the folder that it saves in, which has to be on a disk that lasts. After the first start, set DATA_THERE=1, so that it won't start empty if that disk is missing. Back it up with `out/backup --from FOLDER --to NEW_FOLDER`, and never with cp.
- ADMIN_EMAIL and ADMIN_PASSWORD add a lead dentist. Use an address that's yours, since its mail can reset the password. If no lead dentist can sign in, a new address adds another.
- SMTP is the mail relay's HOST:PORT, and SMTP_LOGIN is user:password@HOST if it needs a login. MAIL_FROM is the sender's address, and SITE_URL is where a mail's links lead.
