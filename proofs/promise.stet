// The package's main promise, in a user's terms and with no mention of ticks. A law about many
// calls is a function that makes them, so this code is only here for its claim.
part of ratetable

data Request { client: u64, cost: Cost, now: Micros }

// Makes any requests of a new table, in any order of time, up to the time `end`. Returns how many
// units one client was granted by those that were made at `start` or later.
fn units_granted(
  limit: Limit,
  capacity: Capacity,
  seed: u64,
  requests: [Request],
  client: u64,
  start: Micros,
  end: Micros,
) -> Int {
  require start <= end, requests.all(request => request.now <= end)

  // This says that result <= burst + rate * (end - start), without dividing.
  tested claim if succeeds {
    (result - limit.burst) * limit.per.micros() <= limit.units * (end - start)
  }

  var table = RateTable.new(limit, capacity, seed), granted = 0
  for request in requests {
    verdict = table.request(request.client, request.cost, request.now)
    if verdict is :proceed and request.client == client and request.now >= start {
      granted = granted.checked_add(request.cost) else panic("far too much was granted")
    }
  }

  granted
}
