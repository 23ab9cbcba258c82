# Speed
To run a benchmark, build it from the top of the package, as in `stet build bench/busy.stet -o tmp/busy`.

## Requests
Most requests are answered without waiting for a bucket to come from memory, and the answers are just what they would have been.
- Clients who owe over half a burst are copied into a small index, and are told to wait from there.
- Anyone else can afford up to half a burst. Such a request proceeds at once, and its charge is written a few requests later, with up to 15 others.

busy.stet sends a busy service's traffic to a table for five million clients, and half of it comes from 50,000 clients who are mostly told to wait. On one core of a shared Xeon server, **a request takes 33 to 41 ns, and the program peaks at 97 MB.**

A request does read its buckets if it costs over half a burst, if its first bucket is full or has a charge waiting to be written, or if the index has no room. That starts when about 2% of the capacity owe over half a burst at once, and past 3% the index is little help. That's where `prefetch` helps. The loads in main.stet are of that kind, with bursts of 1 and 2, and 20 million requests.

| Capacity | Memory | A request | With `prefetch` |
|-|-|-|-|
| 10,000 | 200 KB | 18 to 31 ns | the same |
| 1 million | 20 MB | 48 to 59 ns | 20 to 35 ns |
| 5 million | 99 MB | 92 to 109 ns | 32 to 43 ns |

## The other calls
running.stet times the other calls, on a table that holds five million clients and takes 97 MB. A change's time grows with the old capacity plus the new, and it needs a third more memory for each of the two tables whose timestamps take 64 bits. One that keeps the rate and lowers the burst also takes the time of a count.

| Call | Time | Peak memory |
|-|-|-|
| A look | 85 to 150 ns, as for a request that reads its buckets | nothing more |
| A give-back | 170 to 310 ns | nothing more |
| A count | 7 to 17 ms | nothing more |
| A change that keeps the capacity and the seed | 0.12 to 0.21 s | 192 MB |
| A change of the seed | 0.55 to 0.67 s | 194 MB |
| A change to a capacity of six million | 0.45 to 0.70 s | 212 MB |

A give-back waits for its buckets once, as a look does. The processor overlaps fewer of them in a tight loop like that one, so there it takes about half as long again. When each call has to wait for the one before, the two take about as long.

## Long bursts
Timestamps take 32 bits if a whole burst recovers within 62 minutes, and otherwise 64. For a rate that isn't a whole number of microseconds for each unit, divide that time by the denominator, so it's about 9 minutes at 7 units a second. Short timestamps count from a base that moves as time passes. The first write to a group of 32 buckets after that adds about 250 ns.
