// Compares the built table with its plain version at full size. Unlike tests/same.tests, this runs
// the processor's real vector instructions.
import random
import ratetable { Capacity, Limit, Micros, RateTable }
import /tests/plain/table { PlainTable }

// Sends both tables a busy service's traffic, a microsecond apart.
fn compare(limit: Limit, capacity: Capacity, start: Micros) {
  var fast = RateTable.new(limit, capacity, 0x5eed), plain = PlainTable.new(limit, capacity, 0x5eed)
  var rng = random.new(start)
  for n in 0..10_000_000 {
    number = match rng.below(10) {
      0..=4 => rng.below(50_000)
      5..=8 => 50_000 + rng.below(20_000_000)
      else => 20_050_000 + n
    }

    client = u64(number) *% 0xbf58_476d_1ce4_e5b9
    cost = if rng.below(10) < 9 { 1 } else { rng.between(2, 10) }
    if fast.request(client, cost, start + n) != plain.request(client, cost, start + n) {
      panic("request {n} got a different answer, at a capacity of {capacity} from {start}")
    }
  }
}

fn main() {
  // The ticks outrun their first base partway through.
  busy = Limit { units: 10, per: 1m, burst: 20 }
  compare(busy, 5_000_000, (1 << 31) - 125_000_000)

  // This one is overloaded, and its index pauses.
  compare(Limit { units: 1, per: 1s, burst: 2 }, 100_000, 1 << 50)

  // These have wide buckets, and ticks so fine that a base only lasts a few seconds.
  compare(Limit { units: 10, per: 1h, burst: 20 }, 5_000_000, 0)
  compare(Limit { units: 997, per: 100s, burst: 20 }, 100_000, 0)
}
