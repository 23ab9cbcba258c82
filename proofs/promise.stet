// The package's promises, in a user's terms and with no mention of ticks. A law about many
// calls is a function that makes them, so this code is only here to be proved.
part of ratetable

// Makes any requests of a new table, and keeps one client's account apart from it, where nobody
// else can evict it or add to it. Returns whether that client got just what the account allowed. It
// may be told that the table is full instead, but only while it owes nothing.
fn is_account_honored(
  limit: Limit,
  capacity: Capacity,
  seed: u64,
  requests: [Request],
  client: u64,
) -> Bool {
  claim never panics
  claim if succeeds { result }

  var table = RateTable.new(limit, capacity, seed), clock: Micros = 0, full_at = 0
  pace = table.pace
  for request in requests {
    invariant identical(table.pace, pace) and table.clock() == clock
    invariant table.due_at(client, 0) == max(full_at, clock * pace.ticks_per_micro)

    proof debt_is_within_burst(table, client, request.now)
    proof slots.time_passes(table.ledger.settled(), table.tick_at(0), table.tick_at(request.now))
    tick = max(clock, request.now) * pace.ticks_per_micro
    debt = max(full_at, tick) - tick
    prove table.debt(client, request.now) == debt
    verdict = table.request(request.client, request.cost, request.now)
    if verdict is :proceed { clock = max(clock, request.now) }
    if request.client != client or (verdict is :full(_) and debt == 0) { continue }

    is_covered =
      request.cost <= pace.burst and debt + request.cost * pace.ticks_per_unit <= pace.max_debt()
    if (verdict is :proceed) != is_covered { return false }
    if is_covered { full_at = tick + debt + request.cost * pace.ticks_per_unit }
  }

  true
}

// Takes two new tables through the same history, and then makes one more request of only the first.
// Returns whether that proceeded, or else the two give the same answers to all later requests.
fn is_refusal_harmless(
  limit: Limit,
  capacity: Capacity,
  seed: u64,
  history: [Request],
  extra: Request,
  later: [Request],
) -> Bool {
  claim never panics
  claim if succeeds { result }

  var asked = RateTable.new(limit, capacity, seed), unasked = RateTable.new(limit, capacity, seed)
  _ = answer_alike(edit asked, edit unasked, history)
  asked.request(extra.client, extra.cost, extra.now) is :proceed
    or answer_alike(edit asked, edit unasked, later)
}

fn answer_alike(edit one: RateTable, edit other: RateTable, requests: [Request]) -> Bool {
  proved require identical(one.state(), other.state())
  claim result and identical(one.state(), other.state())
  claim one.has_settings_of(old one)

  for request in requests {
    // The same state gives the same answer, and the same state again.
    invariant identical(one.state(), other.state())

    spec before = one.state()
    first = one.request(request.client, request.cost, request.now)
    second = other.request(request.client, request.cost, request.now)
    proof state.has_one_outcome(
      before,
      request.client,
      request.cost,
      request.now,
      first,
      one.state(),
      second,
      other.state(),
    )
    if first != second { return false }
  }

  true
}

// Looks at a client, and then makes a request for it at the same time. Returns whether it proceeded
// just if the look said that it could, or else was turned away by a full table while owing nothing.
fn does_look_agree(edit table: RateTable, request: Request) -> Bool {
  claim never panics
  claim result

  allowance = table.look(request.client, request.now)
  verdict = table.request(request.client, request.cost, request.now)
  if verdict is :full(_) { return allowance.full_in == 0s }
  (verdict is :proceed) == (request.cost <= allowance.units)
}
