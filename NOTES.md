# Notes

## Open questions
- **Should a fill be refused if the log says that the tank has no room for it?** The brief only refuses overdrawing. A tank that looks too full usually means that someone's run is still on a clipboard, and refusing would hold up the next driver. So the fill is accepted, and the truck is flagged until the missing entry arrives. A single fill that's larger than the tank is refused.
- **Is a crew one account or several?** Here it's one: an entry belongs to the account that logged it. A crew may share an account, or each driver may have their own.
- **Does a change to the thirst rule reach back?** Here it does. The whole season is worked out again by the new rule.
- **May a crew correct their entry after the supervisor has?** Here they may. Every version stays readable, with who made it.

## Rules that always hold
### Who may do what
- A visitor sees nothing but the sign-in form. Nobody joins without a supervisor's invitation.
- Everyone who is signed in reads the whole log, the summary, the parks, the trucks and the thirst rule.
- Crews and supervisors log fills, runs and dumps, for any truck. Nobody logs or corrects in someone else's name.
- Only a supervisor logs or corrects rain.
- A crew corrects only its own entries. A supervisor corrects any.
- Only a supervisor changes the parks, the trees, the trucks, the thirst rule and the accounts, or sees people's email addresses.

### Water
- The water loaded into a truck equals what it has poured, plus what it has dumped, plus what's still aboard.
- No tank is ever overdrawn, at any time in its history. An entry or a correction that would overdraw one, then or later, is refused whole, and nothing is saved.
- No tree needs less than nothing. Spare water drains away, and isn't put by for later.

### Time
- An entry counts from when the work happened. The order in which entries were logged makes no difference to the summary.
- Nobody logs work that hasn't happened yet.

### The record
- No entry is ever erased or overwritten. A correction is added after the original, which stays readable.
