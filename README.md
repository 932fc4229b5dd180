# Young Tree Watering Log

This is a web app for a parks supervisor and her watering crews, who have hundreds of young trees to keep alive through a dry summer. Drivers log each tank fill, each run of trees that they water and any water that they dump, and the supervisor logs rain. From that log, the app works out which trees are short of water, how many tankloads they need, and where each truck's water would do most good. Its detailed rules are in [NOTES.md](NOTES.md).

## Starting it
You need Stet, and Node 22.15 or later. Run this in the project's folder:

    ADMIN_EMAIL=you@example.com ADMIN_PASSWORD='a long password' stet run

Then open http://127.0.0.1:8080, and sign in with that address and password. You are the first supervisor.

## A first day
Entries can't be erased, so try this before you start the log that you mean to keep. Putting `DATA=tmp/trial` before the command above gives you a separate one.

1. On **Trucks**, press **Add a truck**. Enter the name Otter and a tank size of 2000, and press **Add**.
2. On **Parks**, press **Add a park**. Enter the name Mill, 1 km east and 0 km north, and press **Add**.
3. On Mill's screen, press **Add trees**. Enter the tags 101 to 130 and the species Oak, leave the size as medium, choose April 1, 2026 as the planting day, and press **Add**.
4. Go to **Log**. A medium tree needs 10 L more each day, up to ten days' worth, so each of these needs 100 L. The summary says that 30 trees are short of water, by 3,000 L, which is **1.5 tankloads**.
5. On Otter's card, press **Fill**. The form suggests 2000 liters, so press **Log it**.
6. Press **Water**, and enter the tags 101 to 115, with 100 liters for each tree. The form shows "15 trees × 100 L = 1,500 L". Press **Log it**.

Otter's card now shows **500 L of 2,000**. The summary says that 15 trees are short of water, by 1,500 L, which rounds up to **0.8 tankloads**, and that Mill's thirstiest are 116–130. **Where next?** suggests giving the last 500 L to 116–120, and **Take this stop** there would keep other trucks from being offered those trees today.

To mend an entry, open it from the log. A supervisor plans the day on **Rounds**, adjusts how thirst is worked out on **Rule**, and invites crews from **People**, under her name. With no mail settings, their links are printed in the terminal. An empty log also offers **Load a sample town**, if you'd rather look around a larger one.

## Limits, and what to do about them
- **A fill and its run that both name the wrong truck can't be moved one at a time,** since either move would overdraw a tank. Strike the run out, correct the fill, and log the run again with its original time.
- **A late entry is refused if a later one has already used its water.** The refusal names that entry. If it's wrong and it's someone else's, ask them or a supervisor to correct it, and then log yours.
- **A late entry has to fit the tank as it is today.** If a 2,000 L tank has been made smaller, log last week's 2,000 L fill as two.
- **A driver can't release a stop that someone else added,** including one that the supervisor planned. Ask them or a supervisor to release it. Any truck can still water its trees, which marks it as done, and it ends at midnight anyway.
- **An account stays signed in on at most 20 devices,** and the 21st signs the first out. Sign in again there, or give each driver an account in place of a shared one.
- **A shower that's logged on two days counts twice,** because a park's own reading only replaces the one for every park on the same day. Correct one reading's time, or strike it out.
- **Reloading the page loses a form that hasn't been sent.** After an outage, leave the form open and press again. If you have reloaded, look in the log first, and if the entry isn't there, log it again with **This happened earlier**.
- **A phone with a wrong clock misdates an entry that an outage held up,** or gets it refused as being in the future. Check the form's **When** before you press again, or correct the entry afterwards.
- **Trees that were put in the wrong park can't be removed once they're watered,** and an edit can't change their park. A supervisor can strike out the runs that name them, remove the trees, add them to the right park, and restore the runs. A run that now spans two parks has to be logged again as two.
- **An invitation from the first release outlives its sender,** since that release didn't record who sent it. After upgrading, delete any such invitation on **People**, or send it again to make it yours.
- **The log covers one season.** Need keeps building all year, and established trees stay in the summary, so start each season with a new data folder.

## What's proved, and what's only tested
Run `stet prove --thorough` and then `stet test --thorough --scripts` to check a change. Some tests need Chromium, and test/summer.py needs Python 3.9 or later with the system's time zones.

These things are proved about the server:
- No change can overdraw a tank at any time in its history, and the water that a truck has loaded equals what it has poured, has dumped and has aboard.
- No entry is erased or overwritten, logged in someone else's name or dated in the future. A crew corrects only its own entries, and only a supervisor logs rain or changes the trucks, parks, trees or thirst rule.
- A new entry is accepted exactly when it passes the checks and leaves no tank short, and a form that has saved one never saves another. A correction that passes them is accepted too, if its sender may make it and it's to the latest version.
- A new run skips exactly the trees that stood written off at its minute, and draws water only for the others.
- Each tree's need and each shortfall are what the thirst rule gives, a day at a time. With the same parks, trees and rule, the same saved entries give the same summary in any order.
- Where next and a plan never offer a tree that's in a stop, and Where next offers only short trees that the water would satisfy. Taking or releasing a stop changes nothing but the stops.

The proofs don't rule out a panic, and they take Stet's word for its store and for who is signed in. Those about changes say nothing of rows that another release saved.

The claims in the code prove some smaller rules too, but take anything that isn't listed here as only tested. That includes all that the page shows and sends, what it does after a lost reply, which day a time falls on, how parks are ranked and plans are shared out, who may manage accounts, and what visitors and crews can see. The tests play scenes with outages, crashes and people acting at once, compare random seasons with a plain model, and put a summer of over 4,200 entries through the built server.

## Stet's parts
The page uses Stet's look, icons, data_table with its pagination, dialog, toasts, tabs and menus. These might have fitted, but were left:
- data_table for the log itself, which is a diary with one order, and for a round, which is a short list with one order too. Every table does use it.
- diff_view, since a version of an entry is three short lines, and is shown whole.
- zoomable and panes, since the map fits a phone, and the summary needs only one width.
- combobox, since a town's trucks and parks fit in a plain select.
- tooltips and shortcuts, since drivers are on phones.

## Putting it online
Stet's pages are experimental, and `stet doc KNOWN.pages` lists their known bugs. Time zones are built into the program, so rebuild it with a newer Stet if your country changes its clocks.

For a hosting service, run `stet release --verify --target x86_64-linux-gnu` and then `stet deploy docker`, which adds a Dockerfile and out/backup. Ship everything in out/, and give it these settings. `stet doc DEPLOY BACKUPS` has the rest.
- HOST=0.0.0.0 serves other machines, and PORT is 8080 by default. HOSTS lists the names that people call it by, separated by commas, such as notes.example.com or a router's nas.lan or nas.fritz.box. The server refuses any other, apart from an address or a local name such as localhost.
- STET_BEHIND_PROXY=https says that a proxy in front of it handles TLS. With no proxy, as on a local network, set it to `none`. Passwords and cookies then travel unencrypted.
- DATA is the folder that it saves in, which has to be on a disk that lasts. After the first start, set DATA_THERE=1, so that it won't start empty if that disk is missing. Back it up with `out/backup --from FOLDER --to NEW_FOLDER`, and never with cp.
- ADMIN_EMAIL and ADMIN_PASSWORD add a supervisor. Use an address that's yours, since its mail can reset the password. If no supervisor can sign in, a new address adds another.
- SMTP is the mail relay's HOST:PORT, and SMTP_LOGIN is user:password@HOST if it needs a login. MAIL_FROM is the sender's address, and SITE_URL is where a mail's links lead.
