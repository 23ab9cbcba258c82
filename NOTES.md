# Notes

## Open questions about the spec
- **What if the time goes backward?** The spec doesn't say. Believing an earlier time would be unsafe, since a client's slot may already have been reused. So a time before that of the last admitted request counts as that request's time. The price is that one admitted request with a time far in the future, even one that costs nothing, clears every debt once and then stops all recovery until the clock gets there. No slot is freed meanwhile, so newcomers are soon told that the table is full. Refusing a leap in time would need a limit that the spec doesn't give.
- **Is a newcomer let through when the table is full?** The spec only says that it's told. The table charges nothing and records nothing, so a caller that lets it through does so outside the limit. But a caller that turns it away can be shut down by a flood of made-up client numbers, since every client who owes nothing is a newcomer.
- **Should `new` touch all of the table's memory?** It only reserves it, so the system supplies pages during the first requests, and a shortage may only show then. Touching it would move that cost and that failure to the start, but even an idle table would take its full size.
- **Is there one rate, or one for each client?** One for the whole table, since a slot has room for only a timestamp. Use a table for each tier.

## Rules that must always hold
1. No client ever gets more than its rate plus its burst, over any stretch of time.
2. A refused request uses no allowance.
3. A client who still owes time is never evicted, and nobody is charged for another's request.
4. A request within the allowance proceeds, unless it's from a newcomer whose two buckets hold only clients who still owe time. That newcomer is told that the table is full.
5. A client who is told to wait can afford its request after exactly that long, and no sooner.
6. A request never allocates from the heap, and never panics.
7. The index of heavy debtors and the backlog of charges change no answer. Each is the one that the plain table in tests/plain gives.

## Other rules
- A new client starts with its whole burst, and a request is granted in full or not at all.
- A cost over the burst is answered with `over_burst`, even if the table is full.
- A request that costs nothing holds no slot, but a newcomer whose buckets are occupied is still told that the table is full.
- A wait reserves nothing. A client that has fully recovered by the end of its wait is a newcomer again, and may find the table full.
- Clients are never moved between buckets to make room.
