# Reviews

## 2027-01-07, after give-backs (18b514f)
**No bug found.** Everything below was tried from built programs that import the package.

- 3.6 million random requests, give-backs, looks, counts and changes on 2,400 tables, with early times, ties, full tables, long and short timestamps and times near 2^53. Every answer agreed with a model in exact fractions that was written from README.md.
- 729,000 of those give-backs were also checked by replaying the past without their units. None left a client better off.
- The extremes of limits, costs and times, with give-backs across changes. Nothing panicked.
- 50 patterns of a million client numbers under five seeds, and nobody was turned away. With steady turnover at capacity, up to 26 newcomers in a million were.
- Changes to a capacity of exactly `count`, from a thousand clients to 20 million, and from overfull tables. None was refused or lost a client, and the largest took 2 s. A hundred changes in a row leaked no memory.
- Four cores requesting, giving back and changing one locked table. The units added up exactly.

### For the owner to decide
README.md or NOTES.md allows each of these, but they could hurt a user. The worst is first. The limit is 1 a second with a burst of 10, unless a case says otherwise.

1. **Small requests get nothing back.** A client makes ten requests for 1 at time 0. All ten fail, and are given back at 1 s. It's left with 1 unit, where "never spent" would leave 10. So a request for 1 gets nothing once its work has taken as long as a unit takes to regain, which is 10 ms at 100 a second. This is NOTES.md's first open question, and one timestamp can't do better without breaking the burst.
2. **One time far in the future stops the whole table, and give-backs too.** A give-back of nothing with a wall-clock time, 1.8 billion seconds, clears every debt. Client 1 then spends 10 at 1 s and gets none of it back. An hour later it's told to wait 57 years for 1. Only a new table cures that.
3. **Two changes of the limit cancel every open give-back, however small they are.** At 100 a second with a burst of 1,000, a client spends 800 at 0. The burst is raised to 1,001 and then to 1,002. At 1 s it gives back all 800, and gets none. A service that tunes its limit often would meet this all the time.
4. **A lower burst can cancel a give-back for a client who was forgiven nothing.** With a burst of 1,000, a client spends 100 at 0. At 1 s the burst is lowered to 500, and it spends 400. It gives back the 100, and gets none.
5. **That also hits a request made after the change, if the times tie.** At 5 s, client 2 spends 1, the burst is lowered to 4, and client 1 spends 4 and gives all 4 back. It gets none. A coarse clock makes this likelier.
6. **A request with an early time loses units, even if it's given back at once.** Client 2 spends 1 at 10 s. Client 1 then spends 5 with a time of 5 s, which counts as 10 s. It gives all 5 back with that same time, and gets none.
7. **A repeated give-back hands out units.** A client spends 5 and 5 at 0, and the first is given back twice. It has all 10 again. The ticket trusts the service here, so a retry of a give-back isn't safe.
8. **Lowering the burst and restoring it forgives debts.** A client spends 10 at 0, and the burst goes to 1 and back to 10. It has 9 units at once.

## 2027-01-07, a second look (d2b9239)
**No bug found.** This looked where the review above didn't, again from built programs that import the package.

- An HTTP server on four cores with one locked table, under 35,000 requests with give-backs while it was resized 4,500 times. The client got 1,097 units, where its limit allowed 1,105. An argument that's out of range failed only its own request, and the table went on working.
- One run of 1.5 million mixed calls, built as native code, with `--dev`, as WebAssembly, as JavaScript and for Python, and also run under valgrind. All six gave the same checksum of the answers. An ARM build couldn't be made here. `stet release` passes.
- Changes to a capacity of exactly `count`: 300,000 of them with 20 to 300 clients, and 400 with five million under the same seed. None was refused. Tables that had been churned or flooded first were no harder to change.
- Turnover at capacity, with clients who leave at random or owe for very different times. Tables for 10,000 clients or more turned away 2 to 4 newcomers in a million, as README.md says.
- Memory. A new table for 100 million clients takes next to none, and a change returns the old table's to the system within 5 s.
- bench/busy.stet, built before and after give-backs were added. Its totals are the same, and it's no slower, as far as a noisy machine can show.

### More for the owner to decide
README.md or NOTES.md allows each of these too. The worst is first.

1. **A flood of made-up numbers locks ordinary clients out, long after it has stopped.** The capacity is 100,000, and the limit is 1,000 a day with a burst of 1,000. At time 0, 200,000 numbers each ask for 1,000. An hour later, 9,854 of 10,000 other clients are told that the table is full, with 23 hours to go. A new seed is then refused for room, and so is a capacity of 120,000. A service that lets `full` through would have no limit for those clients instead.
2. **A change to a capacity that's too large for the machine ends the whole process.** On a machine with 24 GB, a running server was changed to a capacity of two billion, which is within the range. It exited with "out of memory", so every debt was lost. Neither `catch` nor `tasks.isolated` stops that, so an operator's extra zeros can take a service down.
3. **README.md's example panics if the work costs more than its estimate.** It gives back `estimate - used`. In a server that copied that line, a request that was charged 3 and used 4 failed with a 500 after its work was done. README.md does say that negative units panic, but the example doesn't allow for them.
4. **With a known seed, 16 numbers lock out a chosen client.** The capacity is 100,000 and the seed is 0. Finding 16 numbers that share client 42's buckets took 4 s. Once they had spent, it was told that the table is full, with a count of 16. Any seed is accepted, so this matters if one is fixed in a service's code.
5. **A client who waits just as long as it's told can lose its slot.** The capacity is 1, and the limit is 1 a second with a burst of 10. At 0, client 1 spends 1 and 15 others spend 10. It asks for 10, and is told to wait 1 s. At 1 s a newcomer comes first, and client 1 is told that the table is full for 9 s.
6. **A brief spike of heavy debtors slows requests for two whole recoveries.** The capacity is five million, and the limit is 1,000 a day with a burst of 1,000. Half a million clients spend 600, and give it all back at once. Ordinary requests go from about 60 ns to about 125, and are still that slow 40 hours later. They're back to 60 ns after 60 hours. README.md says when this starts, but not that it lasts.
7. **With the same seed, a change to less than `count` is refused more often than a new table would overflow.** Taking 3,000 clients from a capacity of 6,000 to 2,400 was refused 287 times in 1,000. With another seed it was 29 times, and a new table overflowed 24 times. Nothing is promised below `count`, and no refusal was seen at `count`.

## Since those reviews
The ticket "Five faults in changes and give-backs" mended 3 and 4 of the first review's list, and 2 for give-backs, and 5 where the change forgives nobody. It settled that 1 stays as it is. It mended 3 of the second list, and 2 for a capacity that's too large a step.
