# Notes

## Open questions
- Is rule 12 meant to hold at any size? A change still fails past the sizes in README.md, since its recheck has to fit in one request.

## What must always hold
1. A permit is approved only if every hall that its unit serves stays cool through the whole window, with all other approved and started work going on, even if any one more unit fails.
2. Approvals that are given at the same time never break that rule together, and nor do an approval and a change to a load or a unit.
3. No work starts on an approval that a later change to a load or a unit has made unsafe.
4. From when work is started, however early, until it's handed back, no approval, start, extension or report treats its unit as running.
5. Only technicians request, only supervisors approve, and only engineers change the equipment records. So nobody approves their own permit.
6. A refusal names the hall, the time and the shortfall. Every decision is kept, with who made it, and is never rewritten.
7. The report never shows a hall with more spare cooling than it has at its worst moment.
8. No start or extension is granted unless every affected hall would survive one more failure throughout the time checked, whatever is sent simultaneously.
9. A permit's end changes only by a supervisor's recorded extension, and its unit and start never change.
10. No permit is started more than 30 minutes before its window, or once its window has ended.
11. Only an approved permit can be started, early or not, and only by its own technician or a supervisor.
12. A valid change to a load or a unit is saved with all its suspensions, whatever else is being sent.
13. No reply, repeated or not, says that a permit is approved or started when it no longer is.

## Other rules
### A permit's life
- A window includes its start and not its end, so one permit can begin as another ends.
- A request may have a window that has begun, but not one that's over. It can be approved until it ends, and its whole window is checked.
- To move a permit that hasn't been started, cancel it and request another.
- A refused or suspended permit may be put up for approval again. A started, canceled or finished one may not.
- An approved permit holds its whole window, and nothing after it. It can be canceled at any time, and can't be finished. If it's never started, it stays approved.
- It can be started from 30 minutes before its window, that instant included. The rule is checked from now to the window's end, and after a refusal it stays approved.
- An approval doesn't hold those 30 minutes, and an early start never displaces another permit. So it's refused if the cooling is needed for other work until then, even work that's approved and hasn't been started.
- Only an approved permit's start is told that it's too early, and from when it can be sent. That adds no decision.
- Started work holds its window too, and the time from its start if that was early. It can't be canceled or suspended. Finishing it hands the unit back, however late.
- Started work is overdue from its window's end until it's finished or extended. Its unit then counts as offline with no end.
- Only a supervisor extends a permit, and only one that's started. The new end has to be after both the present end and now, and only the time from the later of those is checked. An extension never displaces another permit.
- A refused start or extension is kept as a decision, with its shortfalls. Both outcomes of an extension have `previous_ends_at`, and the `ends_at` that was asked for.
- A refusal uses up its idempotency key as a grant does, so a different request under that key gets 409 `key_reused`.
- A repeated request for a permit still gets its first reply, which says `pending`. So does a repeated change to a load or a unit, whose lists are as they were then.
- Nobody is notified of a suspension or an overrun. A technician finds out on starting, and should take a unit offline only once that's granted.
- The upgrade that brought in starts made each approved permit whose window was open started, with a `started` decision in the first admin's name. Those that were over stay approved, and aren't overdue.

### Cooling
- Only approved and started permits count as taking a unit offline, and two on the same unit take it offline once.
- A refusal's `other_permit_ids` includes a permit on the same unit, or on one that's out of service, though ending it wouldn't help.
- A unit that isn't in service gives no cooling at any time, until an engineer puts it back. It needs no permit to go offline, so a repair gets no exception to the rule.
- An engineer states a unit's capacity for each hall that it serves, and should split a shared unit's between them. Nothing compares those numbers with a nameplate.
- A hall has one load, which applies to all future times. So an engineer should record the peak that's expected.
- Spare cooling is what's left above the load after one more failure. A hall at 0 or less is short, so cooling that equals the load is refused.
- An approved permit's page has the shortfalls of what's left of its window, so it doesn't show what would hold up an early start. A started one's has those from now to its end, or with no end if it's overdue.

### Changes and the report
- A change to a load or a unit checks what's left of each approved permit's window, and may suspend it until that ends. It decides that as if overdue work had ended on time, so an overrun never suspends another permit.
- A suspension's ten worst halls are those that lack the most kW, and are listed in order of id. Work that's at risk names all of its short halls.
- A permit takes its place in line from its latest approval. A refused start doesn't move it.
- The reply to a change lists only started work as at risk, over the same time as its page, and only in the halls that the change touches: the hall itself, or those that the unit served or now serves. A permit's own page shows all of its halls.
- "Next week" is the seven days from now. A supervisor can name any other period.
- The report names a permit as a cause if it has a unit of the limiting kind offline at any of the hall's worst moments. It names none for a hall that's as low without permits, and leaves out the part of a period that has passed. A period that's wholly past is refused.

### Accounts and records
- Halls, units, permits and accounts are never deleted. To retire a unit, have it serve no hall.
- An account has one role, which never changes. An admin manages accounts and can read the records, but has no other role's rights. An admin can issue a token for any role, and is trusted not to act as someone else.
- Revoking or replacing a token doesn't stop a write that's already running, or one that was sent in the few seconds before.
- A caller's rate and a window's length have no limit.
- Loads and capacities go up to 1,000,000,000 kW, names up to 100 characters and a permit's `work` up to 2,000. Halls' names are unique, and so are units'.
