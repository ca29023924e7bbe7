# Reviews

## 2027-01-07, at 97f3b46 (early starts)
**No bug found.**

### What was tried
All of it was on the built server, with a real Postgres and the real clock.
- **A model of the reviewer's own,** over 33,500 random steps on two copies: requests, approvals, early and ordinary starts, overruns, extensions, finishes, cancellations, changes to loads and units, pages and reports. Some starts came within two seconds of the 30 minutes' edge. Every verdict, shortfall, suspension, at-risk list and cause agreed.
- **Races between two copies,** 120 times each: an early start against an approval, two early starts and a cancellation, four approvals, and an approval against a breakdown. Also eight starts and eight extensions of one permit, 150 approvals at once, and a start that was held up until its window had ended.
- **Strangers and repeats:** each write and the report under every role, another technician and a bad token, and writes sent twice under one idempotency key.
- **Odd input:** the years 0 and 9999, offsets, a leap second, windows under a millisecond, nulls, unknown and repeated fields, and names with NUL, emoji or quotes.
- **Restarts:** a server killed during a recheck of 1,000 permits saved none of it, and the retry saved all of it once. Data from 221de63 upgraded, and that build then refused to start.
- **Size:** with 1,000 halls that share 120 units and have 100 permits, a start, a breakdown and the report each took 0.5 s or less. So did a page of 100 refusals that each name 1,000 halls.

### For the owner to decide
README.md or NOTES.md allows each of these, and each was seen. The hall is the ticket's: 900 kW, with four chillers and four pumps of 500 kW. The clock times are only examples.
1. **An old copy that's left running can approve unsafe work.** C1's work was started early through the new build. A copy of 221de63 that was still running then approved C2 inside those minutes, and the report showed the hall 400 kW short. Only README.md's instruction to stop old copies prevents it. Should the database refuse their writes?
2. **A shared unit can be counted in full for each hall.** Four chillers that can each remove 500 kW in all were entered as 500 kW for each of two 900 kW halls. A permit for one was approved, though one more failure leaves 1,000 kW for 1,800 kW of load. Should a unit have a total that its shares can't exceed?
3. **An overrun leaves the next permit approved, and nobody is told.** With C1 overdue, C2's permit stayed approved, and a change to the load didn't suspend it or list it as at risk. Its page shows the 400 kW shortfall, and its start is refused. The same goes for an approval that's being saved just as the other work becomes overdue. So only the start's check protects the hall. Is that enough?
4. **A repair can't get a permit in a hall that's short.** With C1 and C2 out of service, a permit to work on C1 is refused as 400 kW short, though it takes no cooling away. The crew then works with no permit on record. Should it be approved?
5. **A crew that never came blocks an early start.** C2 is approved until 08:00 and was never started. C1's start at 07:40, for 08:00, is refused as 400 kW short, though every unit is running. C1's page shows no shortfall, and the refusal doesn't name the permit that's in the way. Should it?
6. **A refusal can be for a time that has passed.** C1 was approved until 08:00 and never started. After 08:00, a permit for C2 from 07:55 to 09:00 is refused as short at 07:55, when nothing was offline. The technician has to request a later start. Should an approval check only what's left of its window?
7. **One forgotten hand-back blocks all later work.** With C1 overdue by a second, a permit for C2 eleven months later is refused. The refusal doesn't name the overdue permit. Should it?
8. **An admin can approve in a supervisor's name,** by replacing that supervisor's token and using the new one. The decision names only the supervisor. And an approval that was already running was saved after its token had been revoked. Are both acceptable?

## 2027-01-07, at 6603786 (a second look)
**One bug found,** on a very large campus.

### Bug: a breakdown that suspends thousands of permits in hundreds of halls can't be recorded
- **Input.** 500 halls of 900 kW, named `Hall 0` to `Hall 499`, share chillers C1 to C4 and pumps P1 to P4, each of 500 kW in every hall. C2 has 3,000 approved permits, for an hour each day, and the first begins within half an hour. README.md gives that size as one that works for a page, an approval or a start. With nobody else calling, an engineer sends `PATCH /units/1` with `{"is_in_service":false}`, for C1.
- **The right answer** is 200, with C1 out of service and all 3,000 permits suspended. README.md says that "the change is saved whatever it does to the permits". Its only exceptions are a minute of computing, five minutes in all, and conflicts with other writes. This took 3 s of the server's computing and 54 s in all, and met no other write.
- **What it did.** It answered 500, "this needs more than a request's memory limit of 268435456 bytes: it may have been done, so check before you try again". Nothing was saved, and sending it again gave the same reply. C1 still showed as in service, and all 3,000 permits stayed approved. **The first one's start was then granted,** and the report showed 100 kW spare. With C1 broken, every hall would really be 400 kW short.
- **Where it begins.** It failed all three times, on two databases. The same change was saved for 2,200 permits in 500 halls, 1,000 in 1,000 and 8,000 in 100. Those took 44 to 52 s, with replies of roughly 100 MB or more.

### What else was tried
All of it was on the built server, with a real Postgres, and none of it showed a bug.
- **Lost connections.** Two copies had their database connections cut at random, 2,290 times, while approvals raced and starts raced breakdowns in 150 halls. Retried under their idempotency keys, all writes were saved once, and each hall had just one approval.
- **A copy frozen during a recheck.** The same change through another copy waited a minute and was saved. The frozen one's got 503, and nothing was suspended twice.
- **A long history.** With 200,000 past permits, decisions, filters, the report and a breakdown each took under 0.1 s. Then 32 callers requested and approved 3,000 permits with no error.
- **Old data.** An upgrade from cf19906, which had no starts, with work that was over, under way, ahead, refused, canceled and finished. Also a dump and a restore, after which the database still refused to change a decision.
- **Smaller things.** Every list but the halls paged to its end across two copies, bad cursors and filters, partial `PATCH`es of a unit that's out of service, and a revoked token on another copy.

Not tried: copies whose clocks differ, and a recheck that uses up its minute of computing.

### For the owner to decide
README.md or NOTES.md allows each of these, and each was seen. The numbers go on from the last review's.

9. **Light, unrelated traffic can keep a breakdown from being recorded.** In 200 halls with 2,000 permits to suspend, the change takes about 20 s by itself. While a technician requested one permit every 15 s, for a hall that shares no unit with those, it got 503 after 150 s. It also failed with one every 5 s. The unit stayed in service and the permits approved, as in the bug above. With 50 halls it was saved each time. README.md says to send it again, but nothing holds the other callers off. Should a breakdown be saved at once, however long its recheck takes?
10. **A change that leaves a hall short gives no warning, unless it hits a permit.** The ticket's hall had no permits, and its load was raised to 2,500 kW, which is more than all four chillers can remove. The reply was 200 with nothing suspended or at risk, just as for a harmless change. Only a supervisor can see the report. Should the reply name the short halls?
11. **A repeated start says `started` after the unit was handed back.** C1's work was started under an idempotency key and finished, and C2's was then started. C1's start, sent again under that key, got its first reply: 200 and `started`. A crew that acted on it would leave the hall 400 kW short. A repeated approval likewise says `approved` after a suspension, though that permit's start is refused. It takes a client that uses a key again, as one that makes it from the permit's id would. Should a repeat show the permit as it is now?
12. **A mistyped load suspends a hall's permits, and correcting it restores none.** The load was set to 9,000 kW and straight back to 900. The permit stayed suspended, with no shortfall, and the second reply didn't mention it. A supervisor has to find and approve each one again. Should a change list the suspended permits that would now pass?
