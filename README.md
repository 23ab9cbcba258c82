# ratetable
This package limits how fast each of a service's clients can make requests. Give it a client number, a cost and the time, and it says whether to proceed or how long to wait. It holds millions of clients in memory that's allocated once.

Each client has an *allowance* of units, which refills at a steady *rate* up to a *burst*. A client whose allowance isn't full *owes time*, and holds one slot in either of its two hash buckets. Once it has recovered, the slot is free for anyone, so there's nothing to sweep.

## Limiting requests
Add this folder to your program with `stet add DIR local/ratetable`. Then put this in src/main.stet, and run `stet run`.

```stet
import local/ratetable { Limit, RateTable }

fn main() {
  // Each client regains 5 units a second, and can save up 3.
  limit = Limit { units: 5, per: 1s, burst: 3 }
  seed = u64(Random.below(Int.max_value()))
  var table = RateTable.new(limit, 1_000_000, seed)

  // Client 42 makes four requests at once.
  now = Clock.monotonic_micros()
  for cost in [1, 2, 1, 4] {
    match table.request(42, cost, now) {
      :proceed => Console.print("go ahead")
      :wait(wait) => Console.print("try again in {wait}")
      :full(wait) => Console.print("no room for a newcomer, so try again in {wait}")
      :over_burst => Console.print("that can never be afforded")
    }
  }
}
```
```text
go ahead
go ahead
try again in 200ms
that can never be afforded
```

Only `proceed` charges the client. When the table is full, it's up to you whether to serve the newcomer.

| Call | What it does |
|-|-|
| `RateTable.new(limit, capacity, seed)` | It makes a table, or fails with `BadLimit` if the limit is out of range. |
| `request(client, cost, now)` | It charges the cost, or says why not. A client is any u64, and times are in microseconds. |
| `look(client, now)` | It gives the whole `units` that the client has left, and `full_in`, the time until its whole burst is back. |
| `count(now)` | It reads the whole table, and gives how many clients owe time. |
| `give_back(client, cost, requested_at, units, now)` | It gives back unused units, and answers as a look would afterward. |
| `change(limit, capacity, seed, now)` | It gives a running table new settings. |
| `prefetch(client)` | It starts loading the client's buckets. In a batch, call it about eight requests ahead. |

- **The capacity** is how many clients can owe time at once, so size it for the peak. It isn't a hard limit. At capacity, a few newcomers in a million are told that the table is full, or a few dozen if it's for under a thousand clients. Someone who can make up client numbers can fill it with about twice the capacity of them.
- **The seed** should be random and secret, since someone who knows it can fill another client's buckets. The hash isn't cryptographic.
- **Times** should come from a monotonic clock. A time before that of an admitted request, a give-back that took something off or a completed change counts as that time. So one of those that's far in the future clears every debt once, and then stops all recovery until the clock gets there.
- **Ranges.** A rate can be up to a billion units a second, and a whole burst has to recover within four years. A time is from 0 to 2^53, a capacity is from 1 to 2^32, and costs and units aren't negative. A time, a capacity, a cost or a number of units that's out of range panics, so convert outside input with `Micros.of`, `Capacity.of` or `Cost.of`.
- **A rate** is exact if `units` is at most 1,000, or reduces to that as a fraction of the period's microseconds. Others may be slowed by up to 0.2%.
- **To share a table between cores,** declare `locked port Limiter = RateTable { request, give_back, look, count, change }`, as tests/sharing.tests does. Requests then wait for any count or change, and another core's call may come between two of yours.

## Telling a client what it has left
A look gives what a reply's headers need.

```stet
import local/ratetable { Allowance, Limit, RateTable }

// The seconds are rounded up, so that the client isn't back too soon.
fn headers(left: Allowance) -> Text {
  seconds = left.full_in.micros().ceil_div(1_000_000)
  "RateLimit-Remaining: {left.units}\nRateLimit-Reset: {seconds}"
}

fn main() {
  seed = u64(Random.below(Int.max_value()))
  var table = RateTable.new(Limit { units: 5, per: 1s, burst: 3 }, 1000, seed)
  now = Clock.monotonic_micros()
  _ = table.request(42, 1, now)
  Console.print(headers(table.look(42, now)))
}
```
```text
RateLimit-Remaining: 2
RateLimit-Reset: 1
```

## Giving units back
If you only know what some work costs once it's done, charge for an estimate and give back the rest.

```stet
import local/ratetable { Limit, RateTable }

fn main() {
  seed = u64(Random.below(Int.max_value()))
  var table = RateTable.new(Limit { units: 1, per: 1m, burst: 3 }, 1000, seed)

  (estimate, began) = (3, Clock.monotonic_micros())
  if table.request(7, estimate, began) is :proceed {
    used = 1  // The work goes here.
    unused = max(estimate - used, 0)
    left = table.give_back(7, estimate, began, unused, Clock.monotonic_micros())
    Console.print("client 7 has {left.units} units left")
  }
}
```
```text
client 7 has 2 units left
```

- **Name a real request, and only once,** by the cost and the time that you gave it. The table can't check, and a made-up or repeated give-back can hand out extra units.
- **If the work goes over its estimate,** give back nothing, as the example does. The excess isn't charged.
- **Give back promptly.** What comes off the debt is the least of your `units`, what the client owes, and the part of the cost that the rate hasn't regained since `requested_at`. Fractions of a unit count.

For instance, at 100 a second, a request for 800 can have up to 600 back after 2 s, and nothing after 8 s. That's so even if the client still owes time, because it may have spent the regained units again.

## Changing a table
You can change a running table's limit, capacity or seed without forgetting who owes time.

```stet
import local/ratetable { BadLimit, Limit, NoRoom, RateTable, TooLargeStep }

fn main() {
  seed = u64(Random.below(Int.max_value()))
  var table = RateTable.new(Limit { units: 5, per: 1s, burst: 3 }, 1000, seed)
  now = Clock.monotonic_micros()
  _ = table.request(42, 2, now)

  // Slow everyone to a unit in ten seconds, and make more room.
  table.change(Limit { units: 1, per: 10s, burst: 3 }, 2000, seed, now) catch e {
    match e {
      BadLimit(reason) => Console.print("the limit wasn't changed, since {reason}")
      TooLargeStep(_) => Console.print("that's too much more room to add at once")
      NoRoom(_) => Console.print("that's too small for {table.count(now)} clients")
    }
  }

  left = table.look(42, now)
  Console.print("client 42 has {left.units} unit, and will have 3 in {left.full_in}")
}
```
```text
client 42 has 1 unit, and will have 3 in 20s
```

Each client goes on owing the same units, and recovers at the new rate from then. Rounding adds under a microsecond, and nothing if the rate is the same. A client who owes more than the new burst is *forgiven* the excess.

A change can be refused for these reasons, in this order, and then the table is as it was.
- `BadLimit` means that `new` would refuse the limit.
- `TooLargeStep` means that the capacity is both over ten million and over ten times the present one, so grow in steps. `new` has no such limit.
- `NoRoom` means that a client who owes time would have no slot. That never happens with the same capacity and seed. Otherwise a capacity of at least `count` is enough, about as surely as for a new table.

A change builds a second table before it frees the first, so there has to be memory for both. Running out ends the process, and loses every debt.

### Giving back across a change
Few callers need these rules. A change *counts* if it sets another rate or forgives any client anything. Other changes make no difference to what comes back, however many there are.

1. After one change that counts, an earlier request's cost is regained at the old rate up to the change, and at the new rate from then. Rounding can leave the client owing up to a microsecond.
2. If that change lowered the burst, it may have forgiven those units already. So its own drop in the burst is taken off both your `units` and the part of the cost that's left, whatever the burst has become since. A client is spared this if it will recover sooner than one who owed the whole new burst at the change.
3. After two changes that count, nothing comes back for a request from before both.
4. A request is taken to have come before a change unless its time is later than the change's *cutoff*. That's the latest time given to any earlier admitted request, give-back that took something off or change that counts, or 0 if there was none.

```stet
import local/ratetable { Limit, RateTable }

const second = 1_000_000

fn main() {
  seed = u64(Random.below(Int.max_value()))
  var table = RateTable.new(Limit { units: 1, per: 1s, burst: 10 }, 1000, seed)
  _ = table.request(7, 10, 0)

  // The client owes 8 by now, and the new burst cuts that to 6.
  table.change(Limit { units: 2, per: 1s, burst: 6 }, 1000, seed, 2 * second)

  // Of its 10 units, 2 were regained before the change and 2 since, which leaves 6.
  // The burst dropped by 4, so 2 come back.
  before = table.look(7, 3 * second)
  after = table.give_back(7, 10, 0, 10, 3 * second)
  Console.print("client 7 had {before.units} units, and now has {after.units}")
}
```
```text
client 7 had 2 units, and now has 4
```

## Speed and memory
A table takes about 20 bytes for each client of its capacity, or 26 if a burst is very long. `new` only reserves that memory, so some early requests are slower, and a shortage may only show under traffic.

With five million clients and a busy service's traffic, a request takes 33 to 41 ns on one core, and a change takes under a second. bench/README.md has the other measurements.

Requests are that fast because the *heavy debtors*, who owe over half a burst, fit in a small index. If they're more than 2 or 3% of the capacity, requests take two or three times as long. **A spike of heavy debtors can slow requests for two whole recoveries after it ends,** which is two days if a burst takes a day to recover. The answers are the same.

## What's proved
These hold for every limit, capacity, seed and order of calls. Where a rule compares debts before and after a call, both are as of that call's time.

**No client gets more than its rate plus its burst,** over any stretch of time in which the limit stays the same, even if the capacity or the seed changes. If times arrive out of order, the stretch runs to the latest so far. Units that are given back don't count, so long as each give-back names a real request only once. With give-backs, or after a change of the limit, the stretch has to be an unbroken run of calls, timed from the earliest.

- **A request** proceeds if the allowance covers it, unless it's from a newcomer whose 16 slots all hold clients who owe time. That newcomer is told that the table is full, though a cost over the burst is always `over_burst`. The time to wait, for the allowance or for a slot, is exact to the microsecond if no other call comes between.
- **Only a request that proceeds is charged,** and exactly its cost. A refusal changes no later answer. No request or give-back changes what another client owes, so nobody who owes time is evicted.
- **A give-back** of a real request takes off just the amount described above, and frees a slot if it clears a debt. Even a made-up one never lowers an allowance, or raises it above the burst or by more than its units or cost. One that takes nothing off changes no debt and no later request's answer.
- **A look and a count** are exact, and change nothing. A look agrees with a request at the same time, unless the table is full.
- **A change** keeps each debt as described above, and raises an allowance by no more than it raises the burst. It's refused for its limit or its step just as described, and never for room with the same capacity and seed. It allocates no table for too large a step. A refused change makes no difference to later requests, and nor does one to the same settings, from its time on.
- **Changes that don't count** leave every client owing what it would have without them. That's for calls in order of time, if the same requests are admitted, and each other change starts from the same burst and isn't refused.
- **A new table** has no debts, and its rate is as exact as described and never faster. `new` refuses just the limits that are out of range, except that a slowed rate may be refused within 0.2% of four years.
- **The shortcuts** change no answer to any run of requests. Each is the one that the plain table in tests/plain gives.
- **A request, a give-back, a look, a count or a change** always returns and never panics, and only a change allocates from the heap. The ranges of their arguments are checked on every call, and no proof covers running out of memory.

`stet prove` in your program repeats part of the proof, which takes about half a minute the first time. You can put `claim never panics` on a function that calls `request`. But `must not panic` rejects the call, since the package has explicit panics, even though none can be reached.

## What's only tested
- Newcomers are seldom told that the table is full, since the hash spreads them well.
- A change to other buckets finds room for everyone.
- A rate is the same when it's written another way, such as 2 in 2 seconds for 1 in 1.
- A give-back leaves a client no better off than if it had never spent those units.
- The plain table agrees on looks, counts, give-backs and changes, and so does a token bucket that shares no code with the package.
- A locked table works on several cores.
- The shortcuts are really taken. Speed and memory are measured by hand.
- The built code does what the source says. Scripts run it on 52 million requests, and with five million clients at once.

## Which file holds what
| Files | What they hold |
|-|-|
| ratetable.stet | The seven calls, and what each promises |
| internals.stet | Their private steps |
| pace.stet | A limit, and the arithmetic of one allowance |
| timeline.stet | The table's time, and which requests came before a change |
| refund.stet | How much a give-back takes off |
| growth.stet, handover.stet, carry.stet | How far a change may grow a table, what it makes of a debt, and how it moves clients |
| slots.stet, buckets.stet | The hash table, and its memory |
| debtors.stet, backlog.stet, ledger.stet | The two shortcuts, and what keeps them in step with the slots |
| terms.stet, state.stet, contents.stet | The definitions that claims use |
| proofs/ | Lemmas, and in laws/ the promises about many calls, of which rate_and_burst.stet is the main one |
| tests/, test/ | Tests with the plain table, and scripts that run built programs |
| bench/, demo/ | Benchmarks, and a client that waits when it's told to |

To check a change, run `stet prove --thorough` and then `stet test --thorough --scripts`. That also proves and runs each example on this page.
