# Notes

## Open questions
None.

## Rules that always hold
### Who may do what
- A visitor sees nothing but the sign-in form. Nobody joins without a supervisor's invitation.
- Nobody joins by an invitation once its sender has been disabled or made crew, unless it was saved before the app kept senders.
- Everyone who is signed in reads the whole log, the summary, the parks, the trucks, their rounds and the thirst rule.
- Crews and supervisors log fills, runs and dumps, for any truck. Nobody logs or corrects in someone else's name.
- Only a supervisor logs or corrects rain.
- A crew corrects only its own entries. A supervisor corrects any, whatever has since become of its truck or its trees.
- An entry that was struck out by anyone other than its author can be restored only by a supervisor.
- Anyone who is signed in takes a stop, for any truck, in their own name. Only they or a supervisor can release it. Only a supervisor plans the day.
- Only a supervisor changes the parks, the trees, the trucks, the thirst rule and the accounts, or sees people's email addresses.

### Water
- The water loaded into a truck equals what it has poured, plus what it has dumped, plus what's still aboard.
- No tank is ever overdrawn, at any time in its history. An entry or a correction that would overdraw one, then or later, is refused whole, and nothing is saved.
- No fill, run or dump is larger than its truck's tank, however much the log says is aboard. A driver who refills on the way logs a run for each load.
- No new entry or correction has a truck load, pour or dump more than its tank holds, beyond what that entry already said.
- A run takes no water from the truck for a tree that it skips.
- A new run skips nothing if no tree in its range stood written off at its minute.
- No tree needs less than nothing. Spare water drains away, and isn't put by for later.

### Time
- An entry counts from when the work happened. The order in which entries were logged, rain readings included, makes no difference to the summary.
- Nobody logs work that hasn't happened yet.

### Stops
- No tree is ever in two stops at once, even if people press at the same moment.
- Where next and the plan never offer a tree that's in a stop.
- A stop changes no need, shortfall, tank or entry, and never gets an entry refused.

### The record
- No entry is ever erased or overwritten. A correction is added after the original, which stays readable.
- Each version of an entry says when it was written.
- Each form that says its work was logged has saved one entry of its own, dated from when the work happened. A form that's opened afresh is a new entry, however like an earlier one, and pressing again in the same form never saves a second.
- Every tree is in a park that exists, and every fill, run and dump names a truck that exists.
- No run that counts ever names a tree that has been removed. A run names every tag in its range, even one that it skips.

### Lost replies
- When the page says that a change was saved, or closes its form with no complaint, that change has been made. An earlier one that has since been undone, or has ended, doesn't count.
- Pressing again after a lost reply never makes one change twice.

### Tables
- The summary's table shows every park at once, and no row of any table is out of reach.
- On a screen 360 px wide or wider, no button in a table covers another.

## Other rules
- An invitation belongs to whoever sent it last. When they're disabled or made crew, it ends unless it's been accepted, leaves the People screen and frees its address. That screen says so beforehand. Enabling or promoting them again doesn't bring it back.
- An invitation that was saved before the app kept senders belongs to nobody until it's sent again, so it stays whoever is removed.
- An entry belongs to the account that logged it. A crew may share an account, or each driver may have their own. There's no limit on how many entries an account logs.
- The log covers one season. Need keeps building all year, and established trees stay in the summary, so a new season takes a new data folder.
- Amounts are in whole liters, and rain is in tenths of a millimeter. Work is timed to the minute, and times are typed and shown in the device's zone.
- A fill covers a run or a dump in the same minute. A run is refused until the fill that it drew on is in the log.
- A fill is accepted even if the log says that the tank has no room for it, and the truck is flagged until the missing entry arrives. Meanwhile two runs can together draw more than the tank holds. If one of those is a slip, the missing run is refused until the slip is corrected.
- A late entry or a restoration is judged by the tanks and planting days as they are now. So once a 2,000 L tank is made smaller, last week's 2,000 L fill is refused, and has to be logged as two.
- If an entry can't reach the server, may or may not have been saved, or is held up by a session's end or a fault in the server, its form ticks "This happened earlier" and keeps the time of that first press, by the device's clock. A time that's typed stands. Work that gets through at once is dated by the server's clock.
- If a form turns out to have been saved, pressing again gives that entry's number. If it has been changed meanwhile, even by typing a time, it's refused, and says which entry to correct. If it wasn't saved and 23 hours have passed, the page asks for a second press.
- Any other change that got no answer and is made again in that tab, even in a new form, is done with if it still stands. Otherwise it's a new change, and is carried out or refused by how things are now. The page may first ask for one more press, and says that this one wasn't sent. A truck or a park that has been edited since it was added no longer stands as it was added.
- An invitation that's pressed again after a lost reply isn't mailed again, unless it never arrived or its week is up.
- A form that's left open follows other people's changes to its fields, even after a lost reply, and saves what it shows. If they've put in a new value, it also asks about that, as it always does.
- An entry that's logged an hour or more after the work says so. Work or a planting day that's dated before the year 2000 is refused as a slip.
- A run's range has up to 1,000 tags. Each needs a tree, all in one park and planted by that day, even if it's skipped.
- A run skips each tree that stood written off at its minute, even if that has since been undone, and gives the same amount to each of the others. That total has to fit the tank and be aboard. The range may begin or end on a skipped tree, but a run that would skip them all is refused. If any of them is alive again, the refusal says that they stood written off at that time.
- The log and each version in a history show a run's range as typed, its skipped tags, with neighbors as a range, and the liters poured. The form's total leaves the skipped trees out, and names them.
- What a run skips is settled when it's logged, and afresh when its range or time is corrected. Nothing else changes that: not another correction, a restoration, a write-off or its undoing.
- A write-off covers the minute that it's made in, and not the minute that it's undone in. A run that was already logged in either minute stays as it is. If it waters a tree that's written off in its minute, and is struck out, it can't be restored, and has to be logged again.
- A gauge reading is the rain since the last one, for one park or for all. Readings add up, and each counts on its own day, rounded down by itself to whole liters for each tree.
- A reading may be 0 mm. It gives no water, and is otherwise a reading like any other, so a park's own sets aside that day's readings for every park. A blank is refused, and so is a thirst rule in which 0 mm is worth a day's water.
- On a day when a park has a reading of its own that counts, the readings for every park don't count in that park. That goes by the rule's days, over the whole season. A tree's screen still lists a reading that was set aside, and says that the park's own gauge was used.
- A correction may leave an entry larger than today's tank only if it keeps its truck, its time and its kind of work, adds no water in all, and waters no other tree. Otherwise it's refused, as a new entry would be.
- A correction may keep a tree that its run already names, even if the tree's planting day or write-off no longer fits. Another tree or another time is checked afresh.
- Once an entry has been corrected, struck out or restored 50 times, only a supervisor can change it.
- A correction that changes nothing adds a version only if it gives a reason.
- An entry that shouldn't be there is struck out, which is a correction too. It can be restored if it still fits. Where only a supervisor can restore it, a crew's screen says so.
- If a supervisor and an entry's author have both struck it out, in either order, her strike holds. So hers adds a version even if the entry was struck out already.
- A crew can restore what it struck out itself, and can correct an entry that a supervisor has corrected or restored.
- A tree needs nothing on the day that it's planted. If that day is changed, water from before it stops counting for the tree, both in its need and as its last watering.
- A tree's screen lists every run that names its tag and doesn't skip it, and all rain on its park, even from before it was planted. A run is shown in the park that its first tag is in now.
- Days turn at midnight in the rule's time zone. That's UTC until a supervisor changes it, and the first screen offers her own.
- A change to the thirst rule reaches back, so the whole season is worked out again by it.
- Any table but the summary's has pages once it passes 25 rows, and then says how many rows there are. Sorting covers every page.
- Thirstiest means the most days behind, and then the longest since a truck came.
- Each figure in tankloads is rounded up by itself, so the parks' figures may add up to more than the total.
- Where next suggests only trees that are short of water, and only as many as the tank can satisfy in full, so never one that needs more than the tank holds. Distances are in a straight line.
- A truck's round is its stops, in the order they were added. A stop is some trees in one park, and its runs are listed in tag order, whether it's offered or taken.
- A stop is refused whole if one of its trees is in a stop, naming that truck, or is no longer short, or has left the park, or if it needs more than the tank holds. What's aboard makes no difference.
- A tree in a stop is open while it's short, and is shown with what it needs now. It stays in the stop when it's closed, so a correction can open it again. A removed tree leaves for good. A stop with no open tree is done.
- A stop ends when it's released, or at the next midnight in the zone that the rule had when it was added. A planned stop belongs to the supervisor who saved the plan.
- A round is gone through with what's aboard, up to the tank's size. A stop that needs more than is left is marked "Fill first", and starts from a full tank. One that has outgrown the tank stays, is marked even if the truck is full, and leaves nothing.
- Log run suggests what each open tree needs, or one tankful if a tree has come to need more than that. The run is then judged like any other.
- Further stops are offered for what's left after the round, or for a full tank if only that would satisfy a short tree that's in no stop. Unless the driver picks a place, they start from the last stop that isn't done, or else the truck's last run today, or else the yard.
- A plan adds 0 to 10 stops for each truck. The trucks take turns in order of name, ignoring case, and each gets the best stop for its full tank from the yard, or is passed over.
- A plan stays as it was shown while others work. Just that plan is saved, after any stops already there, or none of it if one of its stops would be refused.
- No two trees share a tag, and no two parks or trucks share a name. Parks and trucks can be renamed, but not removed.
- Neighboring tags in a park, of the same species, size and planting day, are one planting, of up to 1,000 trees. A supervisor can edit or remove any range of tags inside one. The form starts with the whole planting, and a range that reaches outside it is refused.
- An edit changes the species, size or planting day of just the trees in its range. A removal is refused whole, naming the entry, if a run that still counts names one of them. Removed tags are free to use again.
- A run that was struck out can't be restored while one of its tags has no tree. If the tag is used again, the run is judged by the new tree, and counts for that one once it's restored.
- A tree that has died is written off, which takes it out of the summary and can be undone. It keeps its tag, so a replacement needs another.
- The sample town only goes in an empty log. Its entries are in the name of the supervisor who loads it.
