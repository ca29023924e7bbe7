# Notes

## What must always hold
1. No approval, start or extension is granted unless every hall that the unit serves would stay cool, with all other approved and started work going on, even if any one more unit fails. That covers an approval's whole window, a start's time from now to the window's end, and the time that an extension adds. It holds whatever is sent at the same time, including a change to a load or a unit.
2. No work starts on an approval that a later change to a load or a unit has made unsafe.
3. From when work is started, however early, until it's handed back, no approval, start, extension or report treats its unit as running.
4. Only technicians request, only supervisors approve or extend, and only engineers change the equipment records. So nobody approves their own permit. Only its own technician or a supervisor starts, cancels or finishes one.
5. A refusal names the hall, the time and the shortfall. Every decision is kept, with who made it, and is never rewritten. That includes a start or an extension that's refused for lack of cooling.
6. The report never shows a hall with more spare cooling than it has at its worst moment.
7. A permit's end changes only by a supervisor's recorded extension, and its unit and start never change.
8. A permit follows its life:
   - Only one that's pending, refused or suspended can be approved, and only until its window ends.
   - Only an approved one can be started, from 30 minutes before its window, that instant included, until the window ends.
   - It can be canceled at any time until it's started. After that it can't be canceled or suspended, and only then can it be extended or finished.
   - Nothing follows a cancellation or a finish.
9. Within the sizes that README.md gives, a valid change to a load or a unit is saved with all its suspensions, whatever else is being sent.
10. No reply, repeated or not, says that a permit is approved or started when it no longer is.

## Other rules
### Permits
- A window includes its start and not its end, so one permit can begin as another ends.
- A request may have a window that has begun, but not one that's over.
- An approved permit holds its whole window, and nothing after it. If it's never started, it stays approved.
- Only an approved permit's start is told that it's too early. That adds no decision.
- An extension's new end has to be after both the present end and now.
- A refusal uses up its idempotency key as a grant does, so a different request under that key gets 409 `key_reused`.
- Nobody is notified of a suspension or an overrun. A technician finds out on starting, and should take a unit offline only once that's granted.
- The upgrade that brought in starts made each approved permit whose window was open started, with a `started` decision in the first admin's name. Those that were over stay approved, and aren't overdue.

### Cooling
- Only approved and started permits count as taking a unit offline, and two on the same unit take it offline once.
- A refusal's `other_permit_ids` includes a permit on the same unit, or on one that's out of service, though ending it wouldn't help.
- A unit that isn't in service gives no cooling at any time, until an engineer puts it back. It needs no permit to go offline, so a repair gets no exception to the rule.
- An engineer states a unit's capacity for each hall that it serves, and should split a shared unit's between them. Nothing compares those numbers with a nameplate.
- A hall has one load, which applies to all future times. So an engineer should record the peak that's expected.
- An approved permit's page doesn't show what would hold up an early start.

### Changes and the report
- A change touches the hall itself, or the halls that the unit served or now serves. Its reply is about those alone, while a permit's page is about all of its halls.
- A suspension's ten worst halls are those that lack the most kW, and are listed in order of id. Work that's at risk names all of its short halls.
- A permit takes its place in line from its latest approval. A refused start doesn't move it.
- The report names a permit as a cause if it has a unit of the limiting kind offline at any of the hall's worst moments. It names none for a hall that's as low without permits.
- The report leaves out the part of a period that has passed, and refuses one that's wholly past.

### Accounts and records
- Halls, units, permits and accounts are never deleted. To retire a unit, have it serve no hall.
- An account has one role, which never changes. An admin manages accounts and can read the records, but has no other role's rights. An admin can issue a token for any role, and is trusted not to act as someone else.
- Revoking or replacing a token doesn't stop a write that's already running, or one that was sent in the few seconds before.
- A caller's rate and a window's length have no limit.
- Loads and capacities go up to 1,000,000,000 kW, names up to 100 characters and a permit's `work` up to 2,000. Halls' names are unique, and so are units'.
