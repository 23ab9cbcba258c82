// Times the table under two loads. The argument is how many clients it's sized for.
import random
import ratetable { Capacity, Limit, RateTable }

const requests = 20_000_000
const lookahead = 8

type Tally { proceeded: Int = 0, full: Int = 0 }

// Makes one request in each microsecond.
fn send(edit table: RateTable, clients: [u64], should_prefetch: Bool) -> Tally {
  var tally = Tally {}
  for at, client in clients {
    if should_prefetch and clients.get(at + lookahead) is some(later) { table.prefetch(later) }
    verdict = table.request(client, 1, at)
    tally.proceeded += Int(verdict is :proceed)
    tally.full += Int(verdict is :full(_))
  }

  tally
}

fn report(name: Str, limit: Limit, capacity: Capacity, clients: [u64]) {
  for should_prefetch in [false, true] {
    var table = RateTable.new(limit, capacity, 0x5eed)
    start = Clock.monotonic()
    tally = send(edit table, clients, should_prefetch)
    nanos = (Clock.monotonic() - start).micros() * 1000 / requests
    label = if should_prefetch { "{name}, prefetched" } else { name }
    Console.print("{label}: {nanos} ns a request, {tally.proceeded} proceeded, {tally.full} full")
  }
}

fn main() -> u8 {
  capacity = Capacity.of(Env.args().first()?.to_int() else 0) else {
    Log.line("usage: bench CLIENTS")
    return 2
  }

  // The same clients come back at random, at twice their rate.
  var rng = random.new(1)
  regulars = List.filled_by(requests, _ => u64(rng.below(capacity)))
  report("regulars", Limit { units: 1, per: 2 * capacity * 1us, burst: 2 }, capacity, regulars)

  // Nobody comes twice, and each owes time for just long enough to keep the table at its capacity.
  newcomers = List.filled_by(requests, n => u64(n))
  report("newcomers", Limit { units: 1, per: capacity * 1us, burst: 1 }, capacity, newcomers)
  0
}
