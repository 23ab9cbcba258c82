# Notes

## Rules that must always hold
1. No client ever gets more than its rate plus its burst, over any stretch of time in which the limit stays the same. That holds across changes of the capacity or the seed. Units that are given back count as never spent, so long as each give-back names a real request, and names it only once.
2. A refused request uses no allowance. Like a look, a count, a refused change or a give-back that takes nothing off, it changes no later answer, whatever time it's given.
3. A request or a give-back never changes what another client owes as of its time. So a client who still owes time is never evicted, and nobody is charged for another's request.
4. A request within the allowance proceeds, unless it's from a newcomer whose two buckets hold only clients who still owe time. That newcomer is told that the table is full.
5. A client who is told to wait can afford its request after exactly that long, and no sooner, unless the limit is changed or it gives units back meanwhile.
6. A request, a give-back, a look or a count never allocates from the heap, and never panics.
7. The index of heavy debtors and the backlog of charges change no answer. Each is the one that the plain table in tests/plain gives.
8. A look agrees with a request at the same time: that many units proceed, unless the table is full for that client, and one more doesn't.
9. A give-back never lowers an allowance, and never raises it by more than the units given back, or above the burst.
10. A change never forgets a client who owes time, and raises an allowance only by as much as it raises the burst.
11. A change never allocates for a capacity that's both over ten million and over ten times the table's present one.
12. A change that keeps the rate and forgives nobody makes no difference to what a give-back takes off.

## Other rules
- A new client starts with its whole burst, and a request is granted in full or not at all.
- A request that costs nothing holds no slot, but a newcomer whose buckets are occupied is still told that the table is full.
- A wait reserves nothing. A client that has fully recovered by the end of its wait is a newcomer again, and may find the table full.
- If a call's time is early, and so counts as a later one, the time in its answer is still measured from the one that was given. But a client who owes nothing as of the later time has no time to go.
- A look gives a client who owes nothing its whole burst, even if the table is full.
- After a change, the table is as small and as fast as a new one with those settings.
- A change to a capacity that needs the same number of buckets, with the same seed, moves nobody and is never refused for room.
- The present capacity, which a step is measured from, is exactly the one that was given to `new` or to the last completed change.
- A give-back that names a request later than its own time counts that request as just made.
- A give-back's cost counts in full even if it's over the burst, since the burst may have been higher when the request was made.
