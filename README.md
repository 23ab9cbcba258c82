# ratetable
A rate limiter for millions of clients, in memory that's allocated once. Give it a client number, a cost and the time, and it says whether to proceed or how long to wait. While it runs, you can give back units that a request didn't use, read what a client has left, count the clients who owe time, and change its limit or its size without forgetting a debt.

It keeps one timestamp for each client, which is when its allowance will be full again, in one of two hash buckets of eight slots. Once that moment has passed, the slot is free for anyone, so there's nothing to sweep.

## Using it
Add this folder to your program with `stet add DIR local/ratetable`.

```stet
import local/ratetable { Allowance, BadLimit, Limit, NoRoom, RateTable, TooLargeStep }

// The headers for a reply. The seconds are rounded up, so that a caller isn't back too soon.
fn headers(left: Allowance) -> Text {
  seconds = left.full_in.micros().ceil_div(1_000_000)
  "RateLimit-Remaining: {left.units}\nRateLimit-Reset: {seconds}"
}

fn main() {
  // Each client regains 5 units a second, and can save up 3.
  limit = Limit { units: 5, per: 1s, burst: 3 }
  seed = u64(Random.below(Int.max_value()))
  var table = RateTable.new(limit, 1_000_000, seed)

  for cost in [1, 2, 1, 4] {
    match table.request(42, cost, Clock.monotonic_micros()) {
      :proceed => Console.print("go ahead")
      :wait(wait) => Console.print("try again in {wait}")
      :full(wait) => Console.print("no room for a newcomer, so try again in {wait}")
      :over_burst => Console.print("that can never be afforded")
    }
  }

  // Slow everyone to a unit a minute, and make more room. Client 42 still owes what it spent.
  now = Clock.monotonic_micros()
  table.change(Limit { units: 1, per: 1m, burst: 3 }, 2_000_000, seed, now) catch e {
    match e {
      BadLimit(reason) => Console.print("the limit wasn't changed, since {reason}")
      TooLargeStep(_) => Console.print("that's too much more room to add at once")
      NoRoom(_) => Console.print("that's too small for {table.count(now)} clients")
    }
  }

  Console.print(headers(table.look(42, now)))

  // Charge client 7 for an estimate before its work is done, and then give back the rest.
  (estimate, began) = (3, Clock.monotonic_micros())
  if table.request(7, estimate, began) is :proceed {
    used = 1  // The work goes here.
    unused = max(estimate - used, 0)  // Work that goes over the estimate isn't charged for more.
    left = table.give_back(7, estimate, began, unused, Clock.monotonic_micros())
    Console.print("client 7 has {left.units} units left")
  }
}
```

demo/main.stet is a longer example. Build it with `stet build demo/main.stet -o tmp/demo`.

| Call | What it does |
|-|-|
| `RateTable.new(limit, capacity, seed)` | Allocates about 20 bytes for each client of the capacity, or 26 if a burst is very long (see Speed). It fails with a `BadLimit` if the limit is out of range. |
| `request(client, cost, now)` | Charges the cost, or says why not. `client` is any u64, and `now` is in microseconds. |
| `give_back(client, cost, requested_at, units, now)` | Gives back some `units` of a request that proceeded with that cost at that time, and answers as a look just afterward would. It's never refused, and if it takes nothing off the debt, it changes no later answer. See Giving units back for how much comes back. |
| `look(client, now)` | Gives the whole `units` that the client has left, and `full_in`, the time until its whole burst is back. A client who owes nothing has its whole burst and no time to go, even if the table is full. |
| `count(now)` | Gives exactly how many clients owe time. It reads the whole table. |
| `change(limit, capacity, seed, now)` | Gives the table new settings, and keeps every debt. It fails with a `BadLimit` as `new` would, or else with `TooLargeStep` if the capacity grows too much at once (see Changing a table), or else with `NoRoom` if a client who owes time would have no slot. Then nothing has changed. |
| `prefetch(client)` | Starts loading the client's buckets. In a batch, call it about eight requests ahead. |

- **Capacity** counts the clients who owe time at once, and not all that you've ever seen. It's a guide and not a hard limit. At capacity, a large table tells a few newcomers in a million that it's full, and a table for under a thousand clients tells a few dozen. Size it for the peak, and leave room if that matters. Someone who can make up client numbers can fill it with about twice the capacity of them.
- **The seed** should be random and secret, since someone who knows it can fill another client's buckets. The hash is fast, and isn't cryptographic.
- **Time** should come from a monotonic clock. In every call, a time before that of an admitted request, a give-back that took something off or a completed change counts as that time. So one of those that's far in the future clears every debt once, and then stops all recovery until the clock gets there. Meanwhile the table fills up.
- **Memory** is reserved by `new`, but the system may only supply each page when a request first uses it. So a new table grows quickly to its full size, some of its first requests take a few tenths of a millisecond, and a shortage of memory may only show under traffic.
- **Rates** are exact if `units` is at most 1,000, or reduces to that as a fraction of the period's microseconds. Others may be slowed by up to 0.2%.
- **Sharing.** To share a table between cores, declare `locked port Limiter = RateTable { request, give_back, look, count, change }`, as tests/sharing.tests does. Requests wait for as long as a count or a change takes (see Speed), and another core's request may come between your request and your look.
- **Ranges.** Every moment has to fit in 64 bits, so a rate can be up to a billion units a second, a whole burst has to recover within four years (at the slowed rate, if it's slowed), and `now` is from 0 to 2^53. A capacity is from 1 to 2^32, and a cost isn't negative. A give-back's `requested_at` and `units` have the ranges of a time and a cost. The types of times, capacities and costs are checked where you call, and a value outside them panics, so convert outside input with `Micros.of`, `Capacity.of` or `Cost.of`.

### Giving units back
What comes off the client's debt is the least of these three, fractions included:
- the `units` that you give back
- the request's cost, less all that the rate has regained since `requested_at`, or nothing if that's more than the cost
- what the client owes

Say that the limit is 100 a second, and a request is charged 800. After 2 s, 200 have been regained, so up to 600 can come back. After 5 s it's 300, and after 8 s nothing. That's so even if the client still owes for other requests. It may have spent the regained units again, which one timestamp can't tell, and then giving them back would let it exceed its burst.

- **Name a real request, and only once.** The table can't check, and a made-up or repeated give-back can hand out extra units.
- **If the work costs more than its estimate,** give back nothing, as the example does. The excess isn't charged. Negative units are out of range, and panic.
- **Pass the time that you gave the request.** If that was early, what's been regained is still counted from it, so less may come back.
- **A client who is left owing nothing frees its slot at once.** So a wait that was given earlier, or the time that came with `full`, may turn out longer than it needed to be.
- **A change that keeps the rate and forgives nobody** makes no difference to what comes back, for requests before it or after it, however many there are. It forgives nobody if no client owes more than the new burst at its time. The rest of this list is about the changes that count, which are those that set another rate or forgive any client anything.
- **After one such change,** what's been regained since an earlier request is counted at the old rate up to the change, and at the new rate from then. Rounding goes against the client, so even giving everything back can leave it owing up to a microsecond.
- **If that change lowered the burst,** it may have forgiven those units already. So its own drop in the burst is taken off the first two amounts above, unless the client will have recovered sooner than one who owed the whole new burst at the change. That's so whatever the burst has become since.
- **After two such changes,** nothing comes back for a request from before both.
- **A request counts as made before such a change** unless its time is later than 0, and later than that of each call before the change that was an admitted request, a give-back that took something off, or a change that counts.

### Changing a table
- **Debts are kept in units.** Clients recover at the old rate up to the change, and at the new rate from then. Each goes on owing the same units, fractions included. Rounding goes against the client and adds under a microsecond, and there's none if the rate is the same.
- **One who owes more than the new burst owes just that burst.** So lowering the burst and then raising it again forgives the rest.
- **With the same capacity and seed,** nobody moves, so it's never refused for room, even in a flood.
- **Otherwise** clients are placed afresh. A capacity of at least `count` is enough, about as surely as if they came to a new table.
- **It builds a second table and then frees the first,** so there has to be memory for both. Afterward the table is as small and as fast as a new one with those settings.
- **A capacity that's both over ten million and over ten times the table's present one** is refused as too large a step. Grow further in steps. `new` has no such limit.
- **A smaller change can still exhaust memory.** That ends the process, which can't be caught, and every debt is lost.

## Speed
Most requests are answered without waiting for a bucket to come from memory, and the answers are just what they would have been.
- Clients who owe over half a burst are copied into a small index, and are told to wait from there.
- Anyone else can afford up to half a burst. Such a request proceeds at once, and its charge is written a few requests later, with up to 15 others.

bench/busy.stet sends a busy service's traffic to a table for five million clients, and half of it comes from 50,000 clients who are mostly told to wait. On one core of a shared Xeon server, **a request takes 33 to 41 ns, and the program peaks at 97 MB.** Reading the buckets for every request took 87 to 106 ns, and 125 MB.

A request does read its buckets if it costs over half a burst, if its first bucket is full or has a charge waiting to be written, or if the index has no room. That starts when about 2% of the capacity owe over half a burst at once, and past 3% the index is little help. That's where `prefetch` helps. The loads in bench/main.stet are of that kind, with bursts of 1 and 2, and 20 million requests.

| Capacity | Memory | A request | With `prefetch` |
|-|-|-|-|
| 10,000 | 200 KB | 18 to 31 ns | the same |
| 1 million | 20 MB | 48 to 59 ns | 20 to 35 ns |
| 5 million | 99 MB | 92 to 109 ns | 32 to 43 ns |

bench/running.stet times the other calls, on a table that holds five million clients and takes 97 MB. A change's time grows with the old capacity plus the new, and it needs a third more memory for each of the two tables whose timestamps take 64 bits. One that keeps the rate and lowers the burst also takes the time of a count.

| Call | Time | Peak memory |
|-|-|-|
| A look | 85 to 150 ns, as for a request that reads its buckets | nothing more |
| A give-back | 170 to 310 ns | nothing more |
| A count | 7 to 17 ms | nothing more |
| A change that keeps the capacity and the seed | 0.12 to 0.21 s | 192 MB |
| A change of the seed | 0.55 to 0.67 s | 194 MB |
| A change to a capacity of six million | 0.45 to 0.70 s | 212 MB |

A give-back waits for its buckets once, as a look does. The processor overlaps fewer of them in a tight loop like that one, so there it takes about half as long again. When each call has to wait for the one before, the two take about as long.

Timestamps take 32 bits if a whole burst recovers within 62 minutes, and otherwise 64. For a rate that isn't a whole number of microseconds for each unit, divide that time by the denominator, so it's about 9 minutes at 7 units a second. Short timestamps count from a base that moves as time passes. The first write to a group of 32 buckets after that adds about 250 ns.

## What's proved
These are proved of the table that you call, for every limit, capacity, seed and order of calls. No claim is left to tests.

Where a rule compares debts before and after a call, both are as of that call's time. So no rule stops an admitted request or a completed change that's far in the future from clearing every debt (see Time above).

**The spec's promises**
- No client is granted more than its burst plus its rate over any stretch of time in which the limit stays the same, even if the capacity or the seed changes. That's by the times that you pass, and if they arrive out of order, the stretch runs to the latest one so far.
- Units that you give back don't count as granted. The rule still holds, so long as each give-back names a real request, and names it only once. Here, and after a change of the limit, the stretch has to be a run of calls, timed from the earliest of them.
- A refused request uses no allowance, and changes no later answer. The table goes on as one that was never asked would.
- A request that proceeds is charged exactly its cost. No request changes what another client owes, so nobody who owes time is evicted.
- A request is told that the table is full exactly when its cost is within the burst, its client owes nothing, and all 16 of that client's slots hold clients who owe time. Any other request that the allowance covers proceeds.

**The other answers**
- `over_burst` is answered exactly when the cost is over the burst.
- A wait is exact to the microsecond: the allowance covers the cost then, and no sooner. Likewise, the time that comes with `full` is when the first of the 16 slots recovers. A request, a give-back or a change that comes meanwhile can make either time too short or too long.
- `request` always returns, never panics and never allocates. The explicit panics in its code are proved to be unreachable.

**A give-back**
- For a real request, exactly the amount in Giving units back comes off the debt. That can be nothing, even while the client still owes for that request.
- That amount doesn't depend on the present burst, and a change counts for it just if it sets another rate or forgives some client. With calls in order of time, any number of other changes leave every client owing just what it would have without them. That's so long as the same requests are admitted, and each change that counts starts from the same burst and isn't refused.
- Even for a made-up request, it never lowers an allowance, and never raises it by more than the units or the cost, or above the burst. It never changes what another client owes.
- It answers as a look just afterward does. If it takes anything off, its time counts as an admitted request's, and if it clears a debt, one of that client's slots is vacant.
- If it takes nothing off, then whatever time it's given, every debt and the table's time are as they were, and later requests get the answers that they would have.
- It always returns, never panics and never allocates.

**A look and a count**
- A look gives the most whole units that the allowance covers. A request at the same time proceeds just if it costs no more, unless it's told that the table is full. The time to a whole burst is exact to the microsecond, and is zero just if the client owes nothing.
- A count is exactly the number of clients who owe time.
- Both always return, never panic and never allocate. They can only read the table, so they change no later answer.

**A change**
- It's refused for its limit exactly when `new` would be, and with the same reason. Otherwise it's too large a step exactly when its capacity is over ten million and over ten times the table's, and then it allocates no slots or index. With the same capacity and seed, it's never refused for either room or its step. It always returns, and never panics.
- After a refusal, every debt and the table's time and capacity are as they were, and later requests get the answers that they would have.
- Otherwise the table has the rate and the buckets that a new one would, and the change's time counts as an admitted request's.
- Each client owes the units that it did at that time, up to the new burst, with under a microsecond added. So a client owes time afterward exactly when it did before, and its allowance rises only if the burst does, and by no more.
- Giving a table the settings that it already has makes no difference to any request from its time on.

**The shortcuts**
- Every answer to a run of requests is the one that the plain table in tests/plain gives, which reads and writes whole timestamps for every request. Comparing the two on looks, counts and give-backs, and across changes, is only tested.
- The index of clients who owe over half a burst is never wrong about what they owe. A charge that's written later always finds a slot.
- A 32-bit timestamp reads back as it was stored, through any change of base. One that has already passed may read as another that has.

**A new table**
- Nobody starts in debt. The rate is never faster than the limit's, is exact where Rates says so, and is otherwise at most 0.2% slower.
- `new` refuses every limit that's outside the ranges above, with the right reason, and accepts the rest. The one exception is a rate that has to be slowed, which may be refused if its burst takes within 0.2% of four years.

The laws about many calls are in proofs/promise.stet, proofs/changes.stet, proofs/give_backs.stet, proofs/gentle.stet and tests/plain/same.stet, and state.stet says what one request does. `stet prove` in a program that imports the package repeats part of the proof, which takes about half a minute the first time, and test/importer.sh and test/importer-claims.sh check that it passes. Such a program can put `claim never panics` on a function that calls `request`, but `must not panic` rejects the call, because of those explicit panics.

### Where the proofs stop
- **Checked at run time:** that times, costs, units and capacities are in their ranges. A value outside them panics. No proof covers running out of memory. "Never allocates" is about the program's heap, and not the system's pages (see Memory above).
- **The hash is only tested.** The proofs hold however it spreads clients, and however many slots a capacity gets, so they don't say how seldom a newcomer is told that the table is full.
- **Finding room in a change is only tested.** The proofs would allow `NoRoom` for any change that gives clients other buckets.
- **That a rate is the same when it's written another way is only tested,** such as 2 in 2 seconds for 1 in 1. A change between the two keeps the rate, so it rounds no debt.
- **That a give-back leaves a client no better off than if it had never spent those units is only tested.** What's proved is the bound on its rate and burst.
- **Speed is only tested and measured.** The proofs would pass if no shortcut were ever taken, so tests check that they are. The memory that a table takes is measured by hand.
- **Sharing between cores is only tested.** The proofs are about one call at a time, which is what the lock gives.
- **The proofs are about the source.** Scripts compare a built table with the plain one on 52 million requests, with looks, give-backs and changes among them, and run, give back and change five million clients at once. Tests also compare it with a token bucket that shares no code with it.
