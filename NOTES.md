# Notes

## Open questions
- **How much does a shared unit give each hall?** The spec doesn't say. If a chiller counted in full for two halls, both could pass while it can't cool them together. So an engineer states a unit's capacity for each hall that it serves, and should divide a shared unit's between them. Nothing compares those numbers with a nameplate.
- **Is cooling that equals the load enough?** The spec says "above", so it's refused, with a shortfall of 0 kW.
- **May a broken unit be repaired in a hall that's already short?** Its permit would take no more cooling away, but the spec makes no exception, so it's refused.
- **When is "next week"?** It's taken as the seven days from now. A supervisor can name any other period.

## What must always hold
1. A permit is approved only if every hall that its unit serves stays cool through the whole window, with all other approved work going on, even if any one more unit fails.
2. Approvals that are given at the same time never break that rule together, and nor do an approval and a change to a load or a unit.
3. No work starts on an approval that a later change to a load or a unit has made unsafe.
4. A unit that's offline under a permit is never counted as running, until its window ends or someone says that it's back.
5. Only technicians request, only supervisors approve, and only engineers change the equipment records. So nobody approves their own permit.
6. A refusal names the hall, the time and the shortfall. Every decision is kept, with who made it, and is never rewritten.
7. The report never shows a hall with more spare cooling than it has at its worst moment.
