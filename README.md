# ratetable
A rate limiter for millions of clients, in memory that's allocated once. Give it a client number, a cost and the time, and it says whether to proceed or how long to wait.

It keeps one timestamp for each client, which is when its allowance will be full again, in one of two hash buckets of eight slots. Once that moment has passed, the slot is free for anyone, so there's nothing to sweep.

## Using it
Add this folder to your program with `stet add DIR local/ratetable`.

```stet
import local/ratetable { Limit, RateTable }

fn main() {
  // Each client regains 5 units a second, and can save up 3.
  limit = Limit { units: 5, per: 1s, burst: 3 }
  seed = u64(Random.below(Int.max_value()))
  var table = RateTable.new(limit, 1_000_000, seed)

  for cost in [1, 2, 1, 4] {
    match table.request(42, cost, Clock.monotonic_micros()) {
      :proceed => Console.print("go ahead")
      :wait(wait) => Console.print("try again in {wait}")
      :full(wait) => Console.print("no room for a newcomer for at least {wait}")
      :over_burst => Console.print("that can never be afforded")
    }
  }
}
```

demo/main.stet is a longer example. Build it with `stet build demo/main.stet -o tmp/demo`.

| Call | What it does |
|-|-|
| `RateTable.new(limit, capacity, seed)` | Allocates about 26 bytes for each client of the capacity. It fails with a `BadLimit` if the limit is out of range. |
| `request(client, cost, now)` | Charges the cost, or says why not. `client` is any u64, and `now` is in microseconds. |
| `prefetch(client)` | Starts loading the client's buckets. In a batch, call it about eight requests ahead. |

- **Capacity** counts the clients who owe time at once, and not all that you've ever seen. It's a guide and not a hard limit. At capacity, a large table tells a few newcomers in a million that it's full, and a table for under a thousand clients tells a few dozen. Leave room if that matters.
- **The seed** should be random and secret, since someone who knows it can fill another client's buckets. The hash is fast, and isn't cryptographic.
- **Time** should come from a monotonic clock. A time before that of an admitted request counts as that request's time, so one far in the future stops all recovery until the clock gets there.
- **Rates** are exact if `units` is at most 1,000, or reduces to that as a fraction of the period's microseconds. Others may be slowed by up to 0.2%.
- **Sharing.** To share a table between cores, declare `locked port Limiter = RateTable { request }`, as tests/sharing.tests does.
- **Ranges.** Every moment has to fit in 64 bits, so a rate can be up to a billion units a second, a whole burst has to recover within four years, and `now` is from 0 to 2^53. A capacity is from 1 to 2^32, and a cost isn't negative. The types of those last three are checked where you call, and a value outside them panics, so convert outside input with `Micros.of`, `Capacity.of` or `Cost.of`.

## Speed
These are from bench/main.stet, on one core of a Xeon server, with 20 million requests.

| Capacity | Memory | A request | With `prefetch` |
|-|-|-|-|
| 10,000 | 256 KB | 13 to 23 ns | the same |
| 1 million | 26 MB | 41 to 52 ns | 15 to 24 ns |
| 5 million | 128 MB | 75 to 92 ns | 27 to 37 ns |

## What's proved
- Whatever requests are made, no client is granted more than its burst plus its rate over any stretch of time. If times arrive out of order, the stretch runs to the latest one so far.
- A refused request changes nothing at all.
- A request that proceeds is charged exactly its cost. No request changes what another client owes, so nobody who owes time is evicted.
- A request is told that the table is full exactly when its cost is within the burst, its client owes nothing, and all 16 of that client's slots hold clients who owe time. Any other request that the allowance covers proceeds.
- A wait is exact to the microsecond: the allowance covers the cost then, and no sooner. Likewise, the time that comes with `full` is when the first of the 16 slots recovers. Requests that are made meanwhile may use that allowance or take that slot.
- `request` never allocates and never panics.

The proofs say that the table's rate is never faster than the limit's. That it's exact or within 0.2% is only tested. So are which limits `new` accepts, how evenly the hash spreads clients, and sharing between cores. The tests also compare the table with a plain token bucket, and run five million clients at once through a built program.
