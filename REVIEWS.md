# Reviews

## 2027-01-07, after give-backs (18b514f)
**No bug found.** Everything below was tried from built programs that import the package.

- 3.6 million random requests, give-backs, looks, counts and changes on 2,400 tables, with early times, ties, full tables, long and short timestamps and times near 2^53. Every answer agreed with a model in exact fractions that was written from README.md.
- 729,000 of those give-backs were also checked by replaying the past without their units. None left a client better off.
- The extremes of limits, costs and times, with give-backs across changes. Nothing panicked.
- 50 patterns of a million client numbers under five seeds, and nobody was turned away. With steady turnover at capacity, up to 26 newcomers in a million were.
- Changes to a capacity of exactly `count`, from a thousand clients to 20 million, and from overfull tables. None was refused or lost a client, and the largest took 2 s. A hundred changes in a row leaked no memory.
- Four cores requesting, giving back and changing one locked table. The units added up exactly.

### For the owner to decide
README.md or NOTES.md allows each of these, but they could hurt a user. The worst is first. The limit is 1 a second with a burst of 10, unless a case says otherwise.

1. **Small requests get nothing back.** A client makes ten requests for 1 at time 0. All ten fail, and are given back at 1 s. It's left with 1 unit, where "never spent" would leave 10. So a request for 1 gets nothing once its work has taken as long as a unit takes to regain, which is 10 ms at 100 a second. This is NOTES.md's first open question, and one timestamp can't do better without breaking the burst.
2. **One time far in the future stops the whole table, and give-backs too.** A give-back of nothing with a wall-clock time, 1.8 billion seconds, clears every debt. Client 1 then spends 10 at 1 s and gets none of it back. An hour later it's told to wait 57 years for 1. Only a new table cures that.
3. **Two changes of the limit cancel every open give-back, however small they are.** At 100 a second with a burst of 1,000, a client spends 800 at 0. The burst is raised to 1,001 and then to 1,002. At 1 s it gives back all 800, and gets none. A service that tunes its limit often would meet this all the time.
4. **A lower burst can cancel a give-back for a client who was forgiven nothing.** With a burst of 1,000, a client spends 100 at 0. At 1 s the burst is lowered to 500, and it spends 400. It gives back the 100, and gets none.
5. **That also hits a request made after the change, if the times tie.** At 5 s, client 2 spends 1, the burst is lowered to 4, and client 1 spends 4 and gives all 4 back. It gets none. A coarse clock makes this likelier.
6. **A request with an early time loses units, even if it's given back at once.** Client 2 spends 1 at 10 s. Client 1 then spends 5 with a time of 5 s, which counts as 10 s. It gives all 5 back with that same time, and gets none.
7. **A repeated give-back hands out units.** A client spends 5 and 5 at 0, and the first is given back twice. It has all 10 again. The ticket trusts the service here, so a retry of a give-back isn't safe.
8. **Lowering the burst and restoring it forgives debts.** A client spends 10 at 0, and the burst goes to 1 and back to 10. It has 9 units at once.
