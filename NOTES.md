# Notes

## Rules that always hold
### Who may do what
- A visitor sees nothing but the sign-in form. Nobody joins without a supervisor's invitation.
- An invitation belongs to whoever sent it last, and nobody joins by it once they've been disabled or made crew, even if that's undone. One from the first release belongs to nobody until it's sent again.
- Everyone who is signed in reads the whole log, the summary, the parks, the trucks, their rounds and the thirst rule.
- Crews and supervisors log fills, runs and dumps, for any truck, and only a supervisor logs or corrects rain. Nobody logs or corrects in someone else's name.
- A crew corrects only its own entries, whoever last changed them, and only until one has been corrected, struck out or restored 50 times. A supervisor corrects any, whatever has since become of its truck or its trees.
- An entry that was struck out by anyone other than its author can be restored only by a supervisor, even if its author struck it out too, before or after.
- Anyone who is signed in takes a stop, for any truck, in their own name. Only they or a supervisor can release it. Only a supervisor plans the day, and the stops that she saves are hers.
- Only a supervisor changes the parks, the trees, the trucks, the thirst rule and the accounts, or sees people's email addresses.

### Water
- The water loaded into a truck equals what it has poured, plus what it has dumped, plus what's still aboard.
- No tank is ever overdrawn, at any time in its history. An entry or a correction that would overdraw one, then or later, is refused whole.
- No new entry, correction or restoration has a truck load, pour or dump more than its tank holds today, however much the log says is aboard. The one exception is a correction that keeps its entry's truck, time and kind of work, adds no water in all, and waters no other tree.
- A run skips just the trees in its range that stood written off at its minute, even if that has since been undone, and takes no water for them. That's settled when it's logged, and afresh only when its range or time is corrected.
- No tree needs less than nothing. Spare water drains away, and isn't put by for later.

### Time
- An entry counts from when the work happened. The order in which entries were logged, rain readings included, makes no difference to the summary.
- Nobody logs work that hasn't happened yet.

### Stops
- No tree is ever in two stops at once, even if people press at the same moment, and neither Where next nor a plan offers a tree that's in one.
- A stop changes no need, shortfall, tank or entry, and never gets an entry refused.

### The record
- No entry is ever erased or overwritten. A correction is added after the original, which stays readable, and each version says when it was written.
- Every tree is in a park that exists, and every fill, run and dump names a truck that exists.
- No run that counts ever names a tree that has been removed. A run names every tag in its range, even one that it skips.

### Lost replies
- When the page says that a change was saved, or closes its form with no complaint, that change has been made. An earlier one that has since been undone, or has ended, doesn't count.
- Pressing again after a lost reply never makes one change twice.
- Each form that says its work was logged has saved one entry of its own, dated from when the work happened. A form that's opened afresh is a new entry, however like an earlier one.

### Tables
- No row of any table is out of reach, and on a screen 360 px wide or wider, none of its buttons covers another. The summary's table shows every park at once. Any other has pages once it passes 25 rows, says how many rows there are, and sorts across its pages.

## Other rules
### Entries
- An entry belongs to the account that logged it, which a crew may share.
- Amounts are in whole liters, and rain is in tenths of a millimeter. Work is timed to the minute, and times are typed and shown in the device's zone.
- An entry that's logged an hour or more after the work says so. Work or a planting day that's dated before the year 2000 is refused as a slip.
- A fill covers a run or a dump in the same minute. A run is refused until the fill that it drew on is in the log.
- A fill is accepted even if the log says that the tank has no room for it, and the truck is flagged until the missing entry arrives. Meanwhile two runs can together draw more than the tank holds. If one of those is a slip, the missing run is refused until the slip is corrected.
- A run's range has up to 1,000 tags. Each needs a tree, all in one park and planted by that day, even if it's skipped. Each tree that isn't skipped gets the same amount, and a run that would skip them all is refused. If any of them is alive again, the refusal says that they stood written off at that time.
- The log and each version in a history show a run's range as typed, its skipped tags, with neighbors as a range, and the liters poured. The form's total leaves the skipped trees out, and names them.

### Corrections
- A late entry, a correction or a restoration is judged by the trees as they are now. But a correction may keep a tree that its run already names at that time, even if the tree's planting day or write-off no longer fits.
- A correction that changes nothing adds a version only if it gives a reason, or if it's a supervisor's strike of an entry that only its author had struck out.
- An entry that shouldn't be there is struck out, which is a correction too, and it can be restored if it still fits. A crew's screen says that only a supervisor can restore what a supervisor struck out. An entry that was struck out as its 50th change just has no Restore button.
- A run that was struck out can't be restored while one of its tags has no tree. If the tag is used again, the run is judged by the new tree, and once it's restored it counts for that tree, unless it skipped the tag.

### Lost replies
- If an entry can't reach the server, may or may not have been saved, or is held up by a session's end or a fault in the server, its form ticks "This happened earlier" and keeps the time of that first press, by the device's clock. A time that's typed stands. Work that gets through at once is dated by the server's clock.
- If an entry's form turns out to have been saved, pressing again gives that entry's number. If the form has been changed meanwhile, even by typing a time, it's refused, and says which entry to correct. If it wasn't saved and 23 hours have passed, the page asks for a second press.
- Any other change that got no answer and is made again in that tab, even in a new form, is done with if it still stands, and is otherwise judged as a new change. The page may first ask for one more press. A truck or a park that has since been edited no longer stands as it was added, and an invitation is only mailed again if it never arrived or its week is up.
- A form that's left open follows other people's changes to its fields, even after a lost reply, and saves what it shows once it has asked about them.

### Trees and rain
- No two trees share a tag, and no two parks or trucks share a name. Parks and trucks can be renamed, but not removed.
- Neighboring tags in a park, of the same species, size and planting day, are one planting, of up to 1,000 trees. A supervisor can change the species, size or planting day of any range inside one, or remove it. The form starts with the whole planting, and a range that reaches outside it is refused.
- A removal is refused whole, naming the entry, if a run that still counts names one of its trees. Removed tags are free to use again.
- A tree that has died is written off, which takes it out of the summary and can be undone. It keeps its tag, so a replacement needs another.
- A write-off covers the minute that it's made in, and not the minute that it's undone in. If a run was already logged in that first minute, and waters the tree, then once it's struck out it can't be restored, and has to be logged again.
- A tree needs nothing on the day that it's planted. If that day is changed, water from before it stops counting for the tree, both in its need and as its last watering.
- A gauge reading is the rain since the last one, for one park or for all. Readings add up, and each counts on its own day, rounded down by itself to whole liters for each tree. A reading may be 0 mm, but not blank, and a thirst rule in which 0 mm is worth a day's water is refused.
- On a day when a park has a reading of its own that counts, even of 0 mm, the readings for every park don't count in that park.
- A tree's screen lists every run that names its tag and doesn't skip it, and all rain on its park, even from before it was planted. It says which readings were set aside for the park's own gauge. A run is shown in the park that its first tag is in now.

### The summary
- Days turn at midnight in the rule's time zone. That's UTC until a supervisor changes it, and the first screen offers her own.
- A change to the thirst rule reaches back, so the whole season is worked out again by it.
- Thirstiest means the most days behind, and then the longest since a truck came.
- Each figure in tankloads is rounded up by itself, so the parks' figures may add up to more than the total.

### Stops and plans
- Where next suggests only trees that are short of water, and only as many as the tank can satisfy in full, so never one that needs more than the tank holds. Distances are in a straight line.
- A truck's round is its stops, in the order they were added. A stop is some trees in one park, and its runs are listed in tag order, whether it's offered or taken.
- A stop is refused whole if one of its trees is in a stop, naming that truck, or is no longer short, or has left the park, or if it needs more than the tank holds. What's aboard makes no difference.
- A tree in a stop is open while it's short, and is shown with what it needs now. It stays in the stop when it's closed, so a correction can open it again. A removed tree leaves for good. A stop with no open tree is done.
- A stop ends when it's released, or at the next midnight in the zone that the rule had when it was added.
- A round is gone through with what's aboard, up to the tank's size. A stop that needs more than is left is marked "Fill first", and starts from a full tank. One that has outgrown the tank stays, is marked even if the truck is full, and leaves nothing.
- Log run suggests what each open tree needs, or one tankful if a tree has come to need more than that.
- Further stops are offered for what's left after the round, or for a full tank if only that would satisfy a short tree that's in no stop. Unless the driver picks a place, they start from the last stop that isn't done, or else the truck's last run today, or else the yard.
- A plan adds 0 to 10 stops for each truck. The trucks take turns in order of name, ignoring case, and each gets the best stop for its full tank from the yard, or is passed over.
- A plan stays as it was shown while others work. Just that plan is saved, after any stops already there, or none of it if one of its stops would be refused.

### Setting up
- An invitation that ends with its sender's role leaves the People screen and frees its address. That screen says so beforehand.
- The sample town only goes in an empty log. Its entries are in the name of the supervisor who loads it.
