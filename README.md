# Young Tree Watering Log

A log that park watering crews share. Drivers log tank fills, runs of trees and dumped water, and their supervisor logs rain. Beside the log is each park's shortfall in tankloads, with its thirstiest trees. **Where next** shows a driver where the water aboard would do most good, and every tree has a screen that explains its need. The rules are in [NOTES.md](NOTES.md).

## Starting it
It's written in Stet, and needs Node 22.15 or later to develop.

    ADMIN_EMAIL=you@example.com ADMIN_PASSWORD='a long password' stet run

Open http://127.0.0.1:8080 and sign in with those, as the first supervisor. Add your trucks and parks, or press **Load a sample town** to look around. Invite crews from **People**, under your name. With no mail settings, their links are printed in the terminal. Any supervisor can demote or disable another.

To check a change, run `stet prove --thorough` and `stet test --thorough --scripts`.

## What's proved
For every change that the server can make (src/state.stet):
- No entry is erased or overwritten, and nobody logs or corrects in someone else's name.
- A crew corrects only its own entries. Only a supervisor logs rain, or changes the trucks, parks, trees or thirst rule.
- No work is dated in the future.
- No entry or correction is saved unless the trucks that it touches pass the overdraft check, which runs on every such change.

For the arithmetic:
- The overdraft check passes exactly when a tank's fills cover its runs and dumps at every moment. Water loaded equals water poured, dumped and aboard. Reading those amounts out of the log is only tested (src/tank.stet).
- A tree's need is the same whatever order its waterings and rain come in. It stays between nothing and the rule's limit, and no amount of earlier water hides the dry days since. Finding which entries reached a tree, and the exact need that follows, are only tested (src/thirst.stet).
- A figure in tankloads covers its liters, with less than a tenth of a load to spare. Adding up those liters is only tested.
- The runs suggested for a park fit in the water that they're planned for. Choosing that amount and ranking the parks are only tested.

## What's only tested
Everything else, including all that the page shows, that allowed work is accepted, that visitors see nothing and that only supervisors see email addresses. The scenes in src/*.tests read back the figures, lists and drawings, and cover stale screens, drivers acting at once, lost replies and crashes. test/summer.py logs 4,200 entries for 1,000 trees in the built server, out of order, and compares every need with a plain count.

## Stet's parts
The page uses Stet's look, icons, data_table with its pagination, dialog, toasts, tabs and menus. These might have fitted, but were left:
- data_table for the log itself, which is a diary with one order. Every table does use it.
- diff_view, since a version of an entry is three short lines, and is shown whole.
- zoomable and panes, since the map fits a phone, and the summary needs only one width.
- combobox, since a town's trucks and parks fit in a plain select.
- tooltips and shortcuts, since drivers are on phones.

## Putting it online
Stet's pages are experimental, and `stet doc KNOWN.pages` lists their known bugs.

For a hosting service, run `stet release --verify --target x86_64-linux-gnu` and then `stet deploy docker`, which adds a Dockerfile and out/backup. Ship everything in out/, and give it these settings. `stet doc DEPLOY BACKUPS` has the rest.
- HOST=0.0.0.0 serves other machines, and PORT is 8080 by default. HOSTS lists the names that people call it by, separated by commas, such as notes.example.com or a router's nas.lan or nas.fritz.box. The server refuses any other, apart from an address or a local name such as localhost.
- STET_BEHIND_PROXY=https says that a proxy in front of it handles TLS. With no proxy, as on a local network, set it to `none`. Passwords and cookies then travel unencrypted.
- DATA is the folder that it saves in, which has to be on a disk that lasts. After the first start, set DATA_THERE=1, so that it won't start empty if that disk is missing. Back it up with `out/backup --from FOLDER --to NEW_FOLDER`, and never with cp.
- ADMIN_EMAIL and ADMIN_PASSWORD add a supervisor. Use an address that's yours, since its mail can reset the password. If no supervisor can sign in, a new address adds another.
- SMTP is the mail relay's HOST:PORT, and SMTP_LOGIN is user:password@HOST if it needs a login. MAIL_FROM is the sender's address, and SITE_URL is where a mail's links lead.
