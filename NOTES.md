# Notes

## Open questions
- **How much does a shared unit give each hall?** The spec doesn't say. If a chiller counted in full for two halls, both could pass while it can't cool them together. So an engineer states a unit's capacity for each hall that it serves, and should divide a shared unit's between them. Nothing compares those numbers with a nameplate.
- **Is cooling that equals the load enough?** The spec says "above", so it's refused, with a shortfall of 0 kW.
- **May a broken unit be repaired in a hall that's already short?** Its permit would take no more cooling away, but the spec makes no exception, so it's refused.
- **What if work runs past its window?** The unit is taken to be running again when the window ends. If it isn't, an engineer has to mark it out of service, which checks the other permits again.
- **Should a technician check in before taking a unit offline?** There's no such step, so work is taken to begin when its window does. A technician who looks early can miss a suspension, and take offline a unit that's counted as running. One who starts late still sees "approved" after a change has made the work unsafe, though the permit's page then has shortfalls. A check-in would close both gaps in rules 3 and 4.
- **May an admin act as someone else?** An admin can add accounts in any role, and is shown the new token on replacing anyone's. So one admin could request and approve the same permit, under other people's names. Admins are trusted not to.
- **Should a caller's rate, or a window's length, be limited?** Neither is, since the spec gives no limit and every caller is staff. On a large campus, someone who opens a years-long permit many times at once can still hold up everyone else.
- **When is "next week"?** It's taken as the seven days from now. A supervisor can name any other period.

## What must always hold
1. A permit is approved only if every hall that its unit serves stays cool through the whole window, with all other approved work going on, even if any one more unit fails.
2. Approvals that are given at the same time never break that rule together, and nor do an approval and a change to a load or a unit.
3. No work starts on an approval that a later change to a load or a unit has made unsafe.
4. A unit that's offline under a permit is never counted as running, until its window ends or someone says that it's back.
5. Only technicians request, only supervisors approve, and only engineers change the equipment records. So nobody approves their own permit.
6. A refusal names the hall, the time and the shortfall. Every decision is kept, with who made it, and is never rewritten.
7. The report never shows a hall with more spare cooling than it has at its worst moment.

## Other rules
- A window includes its start and not its end, so one permit can begin as another ends.
- A request may have a window that has begun, but not one that's over. It can be approved until it ends, and its whole window is checked.
- A permit's unit and window never change. To move one, cancel it and request another.
- A refused or suspended permit may be put up for approval again. A canceled or finished one may not.
- Only approved permits count as taking a unit offline, and two on the same unit take it offline once.
- A unit that isn't in service gives no cooling at any time, until an engineer puts it back.
- A hall has one load, which applies to all future times. So an engineer should record the peak that's expected.
- The reply to a change lists work as at risk only in the halls that the change touches: the hall itself, or those that the unit served or now serves. A permit's own page shows all of its halls.
- A permit that's approved again takes its place in line from its latest approval.
- Nobody is notified of a suspension, so a technician should look at the permit once its window has begun, and start only if it's approved and shows no shortfalls.
- Spare cooling is what's left above the load after one more failure. A hall at 0 or less is short.
- The report names a permit as a cause if it has a unit of the limiting kind offline at any of the hall's worst moments. It names none for a hall that's as low without permits, and leaves out the part of a period that has passed. A period that's wholly past is refused.
- Halls, units, permits and accounts are never deleted. To retire a unit, have it serve no hall.
- An account has one role, which never changes. An admin manages accounts and can read the records, but has no other role's rights.
- Revoking or replacing a token doesn't stop a write that's already running, or one that was sent in the few seconds before.
- Loads and capacities go up to 1,000,000,000 kW, names up to 100 characters and a permit's `work` up to 2,000. Halls' names are unique, and so are units'.
