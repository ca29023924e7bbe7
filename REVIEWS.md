# Reviews

## 2027-01-07, at 97f3b46 (early starts)
**No bug found.**

### What was tried
All of it was on the built server, with a real Postgres and the real clock.
- **A model of the reviewer's own,** over 33,500 random steps on two copies: requests, approvals, early and ordinary starts, overruns, extensions, finishes, cancellations, changes to loads and units, pages and reports. Some starts came within two seconds of the 30 minutes' edge. Every verdict, shortfall, suspension, at-risk list and cause agreed.
- **Races between two copies,** 120 times each: an early start against an approval, two early starts and a cancellation, four approvals, and an approval against a breakdown. Also eight starts and eight extensions of one permit, 150 approvals at once, and a start that was held up until its window had ended.
- **Strangers and repeats:** each write and the report under every role, another technician and a bad token, and writes sent twice under one idempotency key.
- **Odd input:** the years 0 and 9999, offsets, a leap second, windows under a millisecond, nulls, unknown and repeated fields, and names with NUL, emoji or quotes.
- **Restarts:** a server killed during a recheck of 1,000 permits saved none of it, and the retry saved all of it once. Data from 221de63 upgraded, and that build then refused to start.
- **Size:** with 1,000 halls that share 120 units and have 100 permits, a start, a breakdown and the report each took 0.5 s or less. So did a page of 100 refusals that each name 1,000 halls.

### For the owner to decide
README.md or NOTES.md allows each of these, and each was seen. The hall is the ticket's: 900 kW, with four chillers and four pumps of 500 kW. The clock times are only examples.
1. **An old copy that's left running can approve unsafe work.** C1's work was started early through the new build. A copy of 221de63 that was still running then approved C2 inside those minutes, and the report showed the hall 400 kW short. Only README.md's instruction to stop old copies prevents it. Should the database refuse their writes?
2. **A shared unit can be counted in full for each hall.** Four chillers that can each remove 500 kW in all were entered as 500 kW for each of two 900 kW halls. A permit for one was approved, though one more failure leaves 1,000 kW for 1,800 kW of load. Should a unit have a total that its shares can't exceed?
3. **An overrun leaves the next permit approved, and nobody is told.** With C1 overdue, C2's permit stayed approved, and a change to the load didn't suspend it or list it as at risk. Its page shows the 400 kW shortfall, and its start is refused. The same goes for an approval that's being saved just as the other work becomes overdue. So only the start's check protects the hall. Is that enough?
4. **A repair can't get a permit in a hall that's short.** With C1 and C2 out of service, a permit to work on C1 is refused as 400 kW short, though it takes no cooling away. The crew then works with no permit on record. Should it be approved?
5. **A crew that never came blocks an early start.** C2 is approved until 08:00 and was never started. C1's start at 07:40, for 08:00, is refused as 400 kW short, though every unit is running. C1's page shows no shortfall, and the refusal doesn't name the permit that's in the way. Should it?
6. **A refusal can be for a time that has passed.** C1 was approved until 08:00 and never started. After 08:00, a permit for C2 from 07:55 to 09:00 is refused as short at 07:55, when nothing was offline. The technician has to request a later start. Should an approval check only what's left of its window?
7. **One forgotten hand-back blocks all later work.** With C1 overdue by a second, a permit for C2 eleven months later is refused. The refusal doesn't name the overdue permit. Should it?
8. **An admin can approve in a supervisor's name,** by replacing that supervisor's token and using the new one. The decision names only the supervisor. And an approval that was already running was saved after its token had been revoked. Are both acceptable?
