# Young Tree Watering Log

A log that park watering crews share. Drivers log tank fills, runs of trees and dumped water, and their supervisor logs rain. Beside the log is each park's shortfall in tankloads, with its thirstiest trees. **Where next** shows a driver where the water aboard would do most good, and every tree has a screen that explains its need. The rules are in [NOTES.md](NOTES.md).

A run skips the trees in its range that have been written off, so a driver logs a whole row as one entry. The form and the log name the skipped tags, and the truck is drawn on only for the rest.

Each truck has a round for the day. A driver presses **Take this stop** on Where next, and no truck is offered those trees again until the stop is released or the day ends. **Rounds** shows every truck's stops, and there a supervisor can plan the day, and look the plan over before she saves it.

On a day when a park has a rain reading of its own, that's used there in place of the readings for every park, so log 0 mm for a park that a shower missed. This only goes by the day, so **a shower that's logged on two different days still counts twice.** To mend that, correct one reading's time, or strike it out.

## Starting it
It's written in Stet, and needs Node 22.15 or later to develop.

    ADMIN_EMAIL=you@example.com ADMIN_PASSWORD='a long password' stet run

Open http://127.0.0.1:8080 and sign in with those, as the first supervisor. Add your trucks and parks, or press **Load a sample town** to look around. Invite crews from **People**, under your name. With no mail settings, their links are printed in the terminal. Any supervisor can demote or disable another, which ends the invitations that they've sent and that haven't been accepted.

To check a change, run `stet prove --thorough` and `stet test --thorough --scripts`. A few of the tests need Chromium.

## What's proved
An entry here means its latest version, and counts for nothing if it's struck out. All the proofs have these limits:
- They're about the server. What the page shows and sends is only tested, including that every row of a table is within reach, a form's total, that each form has an id of its own, the time of an entry that an outage held up, and that any other change that's made again after a lost reply is carried out just when it no longer stands.
- Which day a time falls on, in the rule's time zone, is only tested.
- They don't rule out a panic, and they take Stet's word for its store and for who is signed in.

**Every change that the server can make** keeps these rules (src/state.stet). Each is also checked as the change is saved.
- A new log has no tank that's overdrawn at any time in its history, and no change can make one.
- No new entry, correction or restoration leaves a fill, run or dump larger than its truck's tank, with one exception. A correction may, if it keeps the entry's truck, time and kind of work, adds no water, and waters no other tree. While a run is missing from the log, several draws together can be larger.
- No entry is erased or overwritten. Nobody logs or corrects in someone else's name, and each version says when it was written.
- Once a form has saved an entry, the server never forgets which, or gives it another.
- A crew corrects only its own entries, and can't take one past 50 corrections. Only a supervisor logs rain, or changes the trucks, parks, trees, thirst rule or someone else's name.
- Once anyone but its author has struck an entry out, only a supervisor can restore it.
- Every tag in a run that counts has a tree, in a new log and after every change.
- An invitation's sender is always the supervisor who sent it. That it ends when they're disabled or made crew is only tested.
- No work is dated in the future, and no planting day is set before the year 2000.
- Nobody takes a stop in someone else's name, and a crew can't release someone else's. A tree leaves its stop only when the stop ends or the tree is removed.
- No park or truck is removed, a tree's park exists, and so does an entry's truck. This is the only rule that's also checked on data from another release.

**Logging** (src/logging.stet, src/checks.stet)
- A new entry is accepted exactly when its author may log it, its time, truck, trees, park and amount pass the rules in NOTES.md, and its tank would never run short. It's saved as it was sent, to the minute, with the tags that it skips filled in.
- A form that hasn't saved an entry is always judged as a new one, however like an earlier one. A form that has changes no entry, and gets that entry's number or a refusal. That it's refused just when it has been changed is only tested.
- A new run skips exactly the trees in its range that stood written off at its minute, even if that has since been undone. If there are none, it waters every tree. If it would water no tree, it's refused.
- A correction to a run's range or time works its skips out again. Any other correction, and a restoration, keeps them.
- Writing a tree off, or undoing that, changes no entry, and doesn't reach back to earlier minutes. That it takes effect from its own minute is only tested.
- A restoration has to pass the same checks as a new entry. So does a correction, with two exceptions. It can keep a tree that the run already names at that time, whatever has become of its planting day or write-off. And it can stay larger than the tank, as above.
- A correction, a strike or a restoration is accepted if its sender may make it, it's to the latest version, it passes those checks, and it would leave no tank short. The entry then says what was sent, with its skips and any reason that was given, and no other entry changes.
- When a supervisor strikes out someone else's entry, that holds even if its author had already struck it out.

**Plantings** (src/plantings.stet)
- An edit that's saved gives just the trees in its range one species, size and planting day, and changes nothing else about any tree. A removal that's saved takes just the trees in its range. Neither reaches outside the planting that it was sent for.
- Which trees make up a planting, and that a fair edit or removal is accepted, are only tested.

**Water** (src/trucks.stet, src/tank.stet)
- The water that the list of trucks gives as loaded, poured and dumped is what the entries add up to. Water loaded equals water poured, dumped and aboard.
- A run draws one share for each tag in its range that it doesn't skip, and nothing for one that it does.

**The summary** (src/summary.stet, src/thirst.stet) is proved against src/reckoning.stet, which works the rules out the slow way.
- A tree's need is exactly what the thirst rule gives, a day at a time. It gets water from just the runs that name its tag and don't skip it, and from the rain on its park.
- A day's rain is the park's own readings, or if it has none, the readings for every park. It's never both. So logging a park's own reading can raise a need, by setting a larger one aside.
- Water that reaches a tree never adds to its need, or takes off more than its liters. On its own day it takes off all of them, down to nothing. No amount of earlier water hides the dry days since.
- Each park has one row, which lists each of its living trees once, thirstiest first. Its shortfall is what its thirsty and parched trees need, and the total is the sum of the parks'. A figure in tankloads covers its liters, with less than a tenth of a load to spare.
- With the same parks, trees and rule, the same entries give the same summary, in whatever order they were logged. But a late entry isn't always saved as a prompt one would have been. It can be refused, since it's judged by today's tanks and planting days. And a run from the very minute of a write-off, or of its undoing, can skip different trees.

**Stops and plans** (src/stops.stet, src/rounds.stet, src/plan.stet). A tree's stop is saved under its tag, so there's no way to save it in two.
- A stop that lists each tree once is accepted exactly when they're all in its park, short of water and in no stop, and the truck's tank would satisfy them. Just those trees are put in it.
- A release is accepted exactly when the stop is there, and it's from whoever added it or a supervisor.
- Taking a stop, releasing one or saving a plan changes nothing but the stops. Whether an entry is accepted, and the summary, are as above whatever stops there are.
- A round has just the truck's stops that haven't ended. Each shows just those of its trees that are short, in tag order, with what they need now. "Fill first" and the water that's left follow the rule in NOTES.md.
- A plan never offers a tree that's in a stop, and is only saved if each of its stops would have been accepted by itself.
- For rounds, these are only tested: that a stop lasts until midnight, that every truck's round is listed, the order of its stops, and the tankloads that are in no stop.
- For plans, these are only tested: whose turn it is and what they get, that no tree is named twice, and that a fair plan is accepted and saved whole, as it was shown.

**Where next** (src/advice.stet)
- It never offers a tree that's in a stop. Below, a short tree means one that's in no stop.
- It's for the truck that was asked about. It plans for the water that the truck will have left after its round. It asks for a fill just when that water would satisfy no short tree, and a full tank would satisfy one.
- It offers just the parks where that water would satisfy a short tree. A park's runs fit in the water, and have only short trees, each once. A short tree is left out only if those at least as thirsty leave too little for it.
- Placing the truck, the distances, the ranking of the parks and the order of an offer's runs are only tested.

## What's only tested
Everything else, including all that the page shows, the log's lists, a tree's own screen and which readings it shows as set aside, that names and tags are unique, who may manage accounts, that an invitation ends with its sender's role, that visitors see nothing and that only supervisors see email addresses.
- The scenes in src/*.tests read back the figures, lists and drawings, and cover stale screens, lost replies, long outages and crashes.
- src/season.tests plays random seasons of entries, corrections, strikes, dry gauges, showers that are logged twice, write-offs, edits and removals of trees, new tank sizes, new rules, and stops and plans that may be out of date. It compares what's accepted, the summary, the accounts, the rounds, the plans and the advice with a plain model, and then has the supervisor correct every entry.
- src/resending.tests presses each kind of form in each kind of outage, and then presses it again or opens another, up to 30 hours later. It counts the entries, and checks their times.
- src/every_change.tests presses each of twenty other changes in an outage, and makes it again up to 30 hours later, once it has been undone. Those that add something are also sent again while they still stand. src/remaking.tests has changes that have ended or are now refused, and a change of password.
- src/tables.tests gives every table from 1 to 101 rows, and pages through it in both orders. In Chromium, it looks for buttons that overlap, at twelve widths from 360 to 1,280 px.
- src/invitations.tests has supervisors invite, demote and disable at random, and compares the People screen's list and which links work with a plain model.
- src/races.tests has four drivers draw on one tank, setting off in each of their 24 orders. Three drivers and a plan go for one tree in the same way. It also cuts a fill while a driver draws on it, removes a tree while a stop takes it, writes one off or revives it while a run is logged, and removes a supervisor while they invite someone or their link is used. How the calls overlap after they set off is sampled.
- src/access.tests tries every export as a crew, a visitor and someone who has left, and looks for any reply that depends on someone's email address. It always notes that no correction worked for one kind of work. That's a crew's rain, which is meant to be refused.
- test/summer.py logs over 4,200 entries for 1,000 trees in the built server, out of order, and corrects or strikes out hundreds of them. It compares every tree, park and truck with a plain count, under two rules and time zones, and then does the same for a plan of 30 stops, and for a run of 1,000 tags that skips 500. It needs Python 3.9 or later, with the system's time zones.

## Stet's parts
The page uses Stet's look, icons, data_table with its pagination, dialog, toasts, tabs and menus. These might have fitted, but were left:
- data_table for the log itself, which is a diary with one order, and for a round, which is a short list with one order too. Every table does use it.
- diff_view, since a version of an entry is three short lines, and is shown whole.
- zoomable and panes, since the map fits a phone, and the summary needs only one width.
- combobox, since a town's trucks and parks fit in a plain select.
- tooltips and shortcuts, since drivers are on phones.

## Putting it online
Stet's pages are experimental, and `stet doc KNOWN.pages` lists their known bugs. Time zones are built into the program, so rebuild it with a newer Stet if your country changes its clocks.

For a hosting service, run `stet release --verify --target x86_64-linux-gnu` and then `stet deploy docker`, which adds a Dockerfile and out/backup. Ship everything in out/, and give it these settings. `stet doc DEPLOY BACKUPS` has the rest.
- HOST=0.0.0.0 serves other machines, and PORT is 8080 by default. HOSTS lists the names that people call it by, separated by commas, such as notes.example.com or a router's nas.lan or nas.fritz.box. The server refuses any other, apart from an address or a local name such as localhost.
- STET_BEHIND_PROXY=https says that a proxy in front of it handles TLS. With no proxy, as on a local network, set it to `none`. Passwords and cookies then travel unencrypted.
- DATA is the folder that it saves in, which has to be on a disk that lasts. After the first start, set DATA_THERE=1, so that it won't start empty if that disk is missing. Back it up with `out/backup --from FOLDER --to NEW_FOLDER`, and never with cp.
- ADMIN_EMAIL and ADMIN_PASSWORD add a supervisor. Use an address that's yours, since its mail can reset the password. If no supervisor can sign in, a new address adds another.
- SMTP is the mail relay's HOST:PORT, and SMTP_LOGIN is user:password@HOST if it needs a login. MAIL_FROM is the sender's address, and SITE_URL is where a mail's links lead.
