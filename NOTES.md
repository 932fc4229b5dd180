# Notes

## Open questions
- **Should a fill be refused if the log says that the tank has no room for it?** The brief only refuses overdrawing. A tank that looks too full usually means that someone's run is still on a clipboard, and refusing would hold up the next driver. So the fill is accepted, and the truck is flagged until the missing entry arrives. The price is that, meanwhile, two runs can together draw more than the tank holds. If one of those is a slip, the missing run is refused until the slip is corrected.
- **Is a crew one account or several?** Here it's one: an entry belongs to the account that logged it. A crew may share an account, or each driver may have their own.
- **Does a change to the thirst rule reach back?** Here it does. The whole season is worked out again by the new rule.
- **May a crew correct their entry after the supervisor has?** Here they may, and may restore one that she struck out. Every version stays readable, with who made it, but she isn't told. The alternative is that her change is final.
- **When a tank's size or a planting day is changed, was the old one a mistake, or true until then?** Here it was a mistake, so a late entry or a restoration is judged by the trucks and trees as they are now. If a 2,000 L tank really is swapped for a smaller one, last week's 2,000 L fill is refused, and has to be logged as two. The alternative is to keep each tank's sizes with their dates.
- **Should a driver be advised to water a tree partway?** Here a tree is only suggested if the tank can satisfy it in full. So 140 L beside parched trees that need 150 L each is sent elsewhere, and a tree that needs more than a tank holds is never suggested.
- **What of water that's poured on a tree which has been written off?** Here the run is refused, though the driver may not have known. They log the trees on each side, and that tree's share stays aboard until it's logged as dumped. The alternative is to accept the run, and count that share as poured.
- **Should a supervisor be able to edit or remove part of a planting?** Here she can't, and neighboring tags of the same species, size and day are one planting. So if she adds too many tags, and some of the real ones are watered, the rest swell the shortfall until she writes off each. Nor can a replacement tree take a dead one's tag.
- **Does a park's own gauge replace a reading for every park?** Here they add up, so one shower that's logged both ways counts twice in that park. Each reading is also rounded down by itself, so by the usual rule ten of 0.7 mm give a small tree nothing.
- **Should a supervisor's invitations end when they're disabled?** Here they last their week. Someone who invited a second address of their own can come back by it, unless that's deleted on the People screen.
- **Should an account's entries be limited?** Here crews are trusted, and can log as many as they like. Thousands of made-up runs slow the summary for everyone, and can only be struck out one at a time.
- **What happens when the summer ends?** The brief covers one season. Here need keeps building all year, and trees that are established stay in the summary. A new season is simplest with a new data folder.

## Rules that always hold
### Who may do what
- A visitor sees nothing but the sign-in form. Nobody joins without a supervisor's invitation.
- Everyone who is signed in reads the whole log, the summary, the parks, the trucks and the thirst rule.
- Crews and supervisors log fills, runs and dumps, for any truck. Nobody logs or corrects in someone else's name.
- Only a supervisor logs or corrects rain.
- A crew corrects only its own entries. A supervisor corrects any, whatever has since become of its truck or its trees.
- Only a supervisor changes the parks, the trees, the trucks, the thirst rule and the accounts, or sees people's email addresses.

### Water
- The water loaded into a truck equals what it has poured, plus what it has dumped, plus what's still aboard.
- No tank is ever overdrawn, at any time in its history. An entry or a correction that would overdraw one, then or later, is refused whole, and nothing is saved.
- No fill, run or dump is larger than its truck's tank, however much the log says is aboard. A driver who refills on the way logs a run for each load.
- No tree needs less than nothing. Spare water drains away, and isn't put by for later.

### Time
- An entry counts from when the work happened. The order in which entries were logged makes no difference to the summary.
- Nobody logs work that hasn't happened yet.

### The record
- No entry is ever erased or overwritten. A correction is added after the original, which stays readable.
- Each version of an entry says when it was written.
- Every tree is in a park that exists, and every fill, run and dump names a truck that exists.

## Other rules
- Amounts are in whole liters, and rain is in tenths of a millimeter. Work is timed to the minute, and times are typed and shown in the device's zone.
- A fill covers a run or a dump in the same minute. A run is refused until the fill that it drew on is in the log.
- If an entry can't reach the server, its form ticks "This happened earlier" and keeps the time of that first press, by the device's clock. If the page can't tell whether it was saved, the next press sends it unchanged, so that it counts only once. One that wasn't saved after all is then dated when it arrives.
- An entry that's logged an hour or more after the work says so. Work or a planting day that's dated before the year 2000 is refused as a slip.
- A run gives the same amount to each of up to 1,000 trees. They all have to be in one park, planted by that day, and not written off by that minute.
- A gauge reading is the rain since the last one, for one park or for all. Readings add up, and each counts on its own day, rounded down to whole liters for each tree.
- A correction may repeat what its entry says, even if the tank has since been made smaller, or a tree's planting day or write-off no longer fits. More water, another truck, another tree or another time is checked afresh.
- Once an entry has been corrected, struck out or restored 50 times, only a supervisor can change it.
- A correction that changes nothing adds a version only if it gives a reason.
- An entry that shouldn't be there is struck out, which is a correction too. It can be restored if it still fits.
- A tree needs nothing on the day that it's planted. If that day is changed, water from before it stops counting for the tree, both in its need and as its last watering.
- A tree's screen lists every run that names its tag and all rain on its park, even from before it was planted. A run is shown in the park that its first tag is in now.
- Days turn at midnight in the rule's time zone. That's UTC until a supervisor changes it, and the first screen offers her own.
- Thirstiest means the most days behind, and then the longest since a truck came.
- Each figure in tankloads is rounded up by itself, so the parks' figures may add up to more than the total.
- Where next suggests only trees that are short of water, and only as many as the tank can satisfy in full. Distances are in a straight line.
- No two trees share a tag, and no two parks or trucks share a name. Parks and trucks can be renamed, but not removed. A planting can be removed, whole, unless a run that still counts names one of its trees.
- A tree that has died is written off, which takes it out of the summary and can be undone.
- The sample town only goes in an empty log. Its entries are in the name of the supervisor who loads it.
