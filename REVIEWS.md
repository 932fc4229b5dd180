# Reviews

## 2027-01-08, of commit 000aa65
I found two bugs, and neither loses data or water.

**Tried in the built server:** a stranger, a crew on another's entry, forged skips, odd names, dates and time zones, the highest tags, 16 callers at once on one tank and on one stop, two supervisors disabling each other, a removed supervisor's invitation, a kill during writes, and a data file cut short. With 20,000 trees and some 3,000 runs, the summary, Where next and a plan each took about 0.1 s.

**Tried on the page:** double presses, lost requests and replies, long outages, a reload and Back with a form open, two people correcting one run, decimal commas, the repeated hour when clocks go back, a screen left open past midnight, a narrow phone, and long tables.

### Bugs
**1. Every table stops at 25 rows, and doesn't say so.**
- Input: add 30 parks, Park 01 to Park 30, each with 20 medium trees planted 30 days ago. Open the first screen.
- Right answer: all 30 parks, or a way to reach the rest. SPEC.md says that the table "shows every park's thirstiest trees and the shortfall".
- What it did: it showed Park 01 to Park 25, at 1.0 tankloads each, under a total of 30.0. Five parks with 100 parched trees were missing, with no page buttons and no count of rows. Sorting by a heading shows a different 25.
- A park's screen does the same, and a small town can meet it there. With 60 plantings in a park, such as tags 1–60 as limes and oaks by turns, Plantings lists 1–25. The others' Edit and Remove buttons are missing with them, and 26–35 are in neither order of Tags. With trees 1001–1300 and every tenth written off, the table of trees ends at 1249. The Trucks screen stops at 25 too.

**2. A correction can move an entry that's too large for its tank to another time, or to other trees.**
- Input: Heron holds 2,000 L. Ann logs a fill of 2,000 L for seven days ago, and a run of 101–120 at 100 L each for six days ago. The supervisor makes the tank 1,000 L. Ann corrects the run's time to now, then its range to 111–130, and then the fill's time to five minutes ago.
- Right answer: each is refused with "Heron's tank only holds 1,000 L.", as a new entry is. NOTES.md lets a correction repeat what its entry says once a tank is smaller, but says that "another tree or another time is checked afresh".
- What it did: it accepted all three, so a 1,000 L tank loaded and poured 2,000 L at one go today.

### For the owner to decide
I saw each of these. NOTES.md or README.md allows most of them, but they could hurt a user.
- **A mistaken write-off still costs the tree its water once it's undone.** 105 is written off at 09:00, and that's undone at 10:00. At 11:00, a run of 101–110 for 09:30 skips it, and takes 900 L for the 1,000 L that were poured. A run of just 105 for 09:30 is refused as "written off", though it no longer is. This is the open question in NOTES.md.
- **A fill and its run that were both logged for the wrong truck can't both be corrected.** Moving either one first overdraws a tank. If the run is struck out and the fill moved, the run can be neither corrected nor restored. It has to be logged again, and no message says so.
- **Work that's held up can lose its time.** If the page can't tell whether an entry was saved, and it wasn't, a press 20 hours later dates it the next day, with no mark that it's late. If the page is reloaded after an outage, a run's form is gone, and a notice quotes only "101 110 80", without its truck or its time.
- **A park whose gauge stayed dry can't be logged as 0 mm.** So 20 mm on every park takes 40 L off its trees' need, unless the supervisor makes up a reading of 0.1 mm.
- **One shower counts twice if it's logged on two days.** 20 mm on every park yesterday, and the same 20 mm from Mill's gauge today, leave Mill's trees needing 10 L and not 60 L.
- **A true late entry can be refused.** Once a tank is made 1,000 L, last week's 2,000 L fill is. And with two fills logged and the run between them missing, two more runs can draw 4,000 L from a 2,000 L tank, and the missing run is then refused.
- **In the minute of a write-off, the order of logging counts.** A run that's logged just before it waters the tree, and the same run just after skips it. If the first is struck out, it can't be restored.
- **Two rules disagree about a tag that's used again.** A run skips 303 and is struck out. 303 is removed and planted again, and the run is restored. It still skips 303. NOTES.md says that a restoration keeps the skips, but also that the run then counts for the new tree.

## 2027-01-08, a second review, of commit ecbf8cc
I found two more bugs. The first loses an entry, but only after a rare network fault. The second is small. The code hasn't changed since the review above, so its two bugs still stand.

**Tried in the built server:** data from the first release and from the one before skips, going back to an older release, two servers on one data folder, ADMIN_EMAIL naming a crew, an invitee or a removed supervisor, inviting an address that's taken, a mail relay that's busy or refuses one address, a restart with mail waiting, 22 sign-ins to one account, old names of time zones, and a stop that names one tree 100,000 times.

**Tried on the page, mostly in Chromium:** editing and removing parts of plantings, a German browser, odd amounts and addresses, a tab left open through an upgrade or a restart, a truck renamed while a plan is typed, an entry that changes under its Strike out or Correct form, Cancel during an outage, a phone that's put away in mid-send, and a park of 5,000 trees.

**Not tried:** backups, since this toolchain lacks the tool that makes out/backup.

### Bugs
**1. After a form that may have been saved is canceled, the next entry like it is thrown away as a repeat.**
- Input: Otter is empty. Ann presses Fill and logs the 2,000 L that's suggested. It's saved, but every reply to that call is lost for 50 seconds, while her other calls get through. The form says "This may or may not have been saved. Please check." She sees that it was, and presses Cancel. Someone else logs a run that empties Otter. Two hours after the first fill, on the same screen, she presses Fill and logs 2,000 L again.
- Right answer: a second fill, and 2,000 L aboard. It's new work, from a form that she opened afresh, and SPEC.md has crews log each tank fill.
- What it did: it saved nothing, and closed the form. It gave the first fill's number, as in "Logged as entry 1.", and said "That was the same as your earlier try, so it's been saved only once." Otter stayed at 0 L, and her next run was refused. Logging the fill once more did save it.
- Rain goes the same way, and there no later refusal points to the loss. With 10 mm on Monday at 09:00, canceled as above, and another 10 mm on Tuesday at 07:00, the log had only Monday's. A medium tree that should have needed 20 L needed 45 L.
- I saw the fill in a scene, with `:lost_reply(every_time)`, and in Chromium, through a proxy, with the fills two minutes apart. I saw the rain in a scene. It didn't happen if she logged a run or changed screens in between, or if the whole connection was down.

**2. A crew isn't told that only a supervisor can restore an entry that has reached its 50 changes.**
- Input: Ann corrects her dump 49 times, strikes it out, and opens its screen.
- Right answer: a line that says who can restore it. NOTES.md says "Where only a supervisor can restore it, a crew's screen says so."
- What it did: it showed no Restore button, and no reason.

### For the owner to decide
I saw each of these, and none is in the list above.
- **An invitation from the first release outlives its sender.** Bo, a supervisor, invites a second address of his own as a supervisor. The app is upgraded, and Bo is disabled, with no warning about that invitation. His link still makes him a supervisor. NOTES.md allows this, so delete any such invitations when you upgrade.
- **A crew can undo a supervisor's correction.** She cuts Ann's run from 100 L each to 50 L, and Ann puts it back. Only the entry's history shows that.
- **The page gives a supervisor no way to strike out what its author already has.** NOTES.md says that her strike holds in either order, but her only button is Restore. So she has to restore the entry first, or the author stays free to.
- **A driver can't give up a planned stop.** It belongs to the supervisor. If Otter breaks down while she's away, no other truck is offered its trees until midnight, though runs for them can still be logged.
- **Trees that were put in the wrong park are stuck there once they're watered.** An edit can't change the park, and a removal is refused until every run that names them is struck out.
- **Light rain can count for nothing.** Eight daily readings of 0.7 mm took nothing off a small tree's 40 L, since each is rounded down by itself. As one reading, the 5.6 mm would be worth 7 L.
- **Everyone who is added by ADMIN_EMAIL is named "Supervisor",** so the log can't tell two of them apart. Nobody's name can be changed once they've joined.
- **A shared account holds 20 sign-ins.** The 21st signs the oldest out. NOTES.md says that a crew may share one, and gives no limit.
- **Two things don't fit a phone.** A long link in a correction's reason makes the entry's screen over twice as wide as the phone. With nine-digit tags, the summary's Loads column is out of sight until the table is scrolled sideways.
