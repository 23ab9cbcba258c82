// Compares the built table with its plain version at full size. Unlike tests/same.tests, this runs
// the processor's real vector instructions.
import random
import ratetable { Capacity, Cost, Limit, Micros, RateTable }
import /tests/plain/table { PlainTable }
import /tests/traffic { OpenRequests, busy_request }

// Compares the two as they're made, then with a slower rate, then with more room, and last with
// give-backs.
fn compare(limit: Limit, capacity: Capacity, start: Micros) {
  var fast = RateTable.new(limit, capacity, 0x5eed), plain = PlainTable.new(limit, capacity, 0x5eed)
  send(edit fast, edit plain, start, 10_000_000)

  slower = Limit { ..limit, per: limit.per * 2 }
  for at, next_capacity in [capacity, 2 * capacity] {
    now = start + 10_000_000 + at * 1_000_000
    fast.change(slower, next_capacity, 0x5eed, now)
    plain.change(slower, next_capacity, 0x5eed, now)
    send(edit fast, edit plain, now, 1_000_000)
  }

  send_estimates(edit fast, edit plain, start + 12_000_000, 1_000_000)
}

// Sends both tables requests that give some of their cost back, up to a few hundred requests later.
fn send_estimates(edit fast: RateTable, edit plain: PlainTable, start: Micros, requests: Int) {
  var rng = random.new(start), open = OpenRequests()
  for now in start..start + requests {
    client = u64(rng.below(1 << rng.between(10, 24))) *% 0xbf58_476d_1ce4_e5b9
    cost = rng.between(1, 12)
    verdict = fast.request(client, cost, now)
    if verdict != plain.request(client, cost, now) { panic("the request at {now} was different") }
    if verdict is :proceed { open.add(client, cost, now) }
    if open.size() < 100 { continue }

    earlier = open.draw_any(edit rng)
    units = rng.between(0, earlier.cost)
    allowance = fast.give_back(earlier.client, earlier.cost, earlier.requested_at, units, now)
    if allowance
        != plain.give_back(earlier.client, earlier.cost, earlier.requested_at, units, now) {
      panic("the give-back at {now} got a different answer")
    }
  }

  end = start + requests
  if fast.count(end) != plain.count(end) { panic("the counts at {end} are different") }
}

// Sends both tables a busy service's traffic, a microsecond apart.
fn send(edit fast: RateTable, edit plain: PlainTable, start: Micros, requests: Int) {
  var rng = random.new(start)
  for n in 0..requests {
    (number, cost) = busy_request(edit rng, 50_000, n)
    client = number *% 0xbf58_476d_1ce4_e5b9
    if fast.request(client, cost, start + n) != plain.request(client, cost, start + n) {
      panic("request {n} from {start} got a different answer")
    }

    if fast.look(client, start + n) != plain.look(client, start + n) {
      panic("the look after request {n} from {start} got a different answer")
    }
  }

  end = start + requests
  if fast.count(end) != plain.count(end) { panic("the counts at {end} are different") }
}

fn main() {
  // The ticks outrun their first base partway through.
  busy = Limit { units: 10, per: 1m, burst: 20 }
  compare(busy, 5_000_000, (1 << 31) - 125_000_000)

  // This one is overloaded, and its index pauses.
  compare(Limit { units: 1, per: 1s, burst: 2 }, 100_000, 1 << 50)

  // These have wide buckets, and ticks so fine that a base only lasts a few seconds.
  compare(Limit { units: 10, per: 1h, burst: 20 }, 5_000_000, 0)
  compare(Limit { units: 997, per: 100s, burst: 20 }, 100_000, 0)
}
