// That a client can spend just its own allowance, and that no call adds more to it than it should.
part of ratetable

// Makes any requests of a new table, and keeps one client's account apart from it, where nobody
// else can evict it or add to it. Returns whether that client got just what the account allowed. It
// may be told that the table is full instead, but only while it owes nothing.
fn is_account_honored(
  limit: Limit,
  capacity: Capacity,
  seed: u64,
  requests: [Request],
  client: u64,
) -> Bool {
  claim never panics
  claim if succeeds { result }

  var table = RateTable.new(limit, capacity, seed), clock: Micros = 0, full_at = 0
  pace = table.pace
  for request in requests {
    invariant identical(table.pace, pace) and table.clock() == clock
    invariant table.due_at(client, 0) == max(full_at, clock * pace.ticks_per_micro)

    proof debt_is_within_burst(table, client, request.now)
    proof slots.time_passes(table.ledger.settled(), table.tick_at(0), table.tick_at(request.now))
    tick = max(clock, request.now) * pace.ticks_per_micro
    debt = max(full_at, tick) - tick
    prove table.debt(client, request.now) == debt
    verdict = table.request(request.client, request.cost, request.now)
    if verdict is :proceed { clock = max(clock, request.now) }
    if request.client != client or (verdict is :full(_) and debt == 0) { continue }

    is_covered =
      request.cost <= pace.burst and debt + request.cost * pace.ticks_per_unit <= pace.max_debt()
    if (verdict is :proceed) != is_covered { return false }
    if is_covered { full_at = tick + debt + request.cost * pace.ticks_per_unit }
  }

  true
}

// Looks at a client, and then makes a request for it at the same time. Returns whether it proceeded
// just if the look said that it could, or else was turned away by a full table while owing nothing.
fn does_look_agree(edit table: RateTable, request: Request) -> Bool {
  claim never panics
  claim result

  allowance = table.look(request.client, request.now)
  verdict = table.request(request.client, request.cost, request.now)
  if verdict is :full(_) { return allowance.full_in == 0s }
  (verdict is :proceed) == (request.cost <= allowance.units)
}

// Looks at a client just before and just after any give-back, whether or not it's that client's.
// Returns whether its own gave it no less than it had, no more than it was due, and the answer that
// the look did, or whether another's left it as it was.
fn is_give_back_fair(edit table: RateTable, back: GiveBack, client: u64) -> Bool {
  claim never panics
  claim result

  spec was = table
  before = table.look(client, back.now)
  answer = table.give_back(back.client, back.cost, back.requested_at, back.units, back.now)
  after = table.look(client, back.now)
  proof left_follows_debt(was, table, client, back.now, before, after, min(back.units, back.cost))
  if client != back.client { return after == before }

  proof left_follows_debt(table, table, client, back.now, answer, after, 0)
  answer == after
    and after.full_in <= before.full_in
    and 0 <= after.units - before.units <= min(back.units, back.cost)
    and after.units <= table.pace.burst
}

// Looks at a client just before and just after a change to any table. Returns whether it owes time
// afterward just if it did before, and has gained no more units than the burst has.
fn is_change_fair(edit table: RateTable, change: Change, client: u64) -> Bool {
  claim never panics
  claim if succeeds { result }

  spec was = table
  burst = table.pace.burst
  before = table.look(client, change.now)
  table.change(change.limit, change.capacity, change.seed, change.now)
  after = table.look(client, change.now)
  proof pace.units_rise_with_burst(
    was.pace,
    was.debt(client, change.now),
    table.pace,
    table.debt(client, change.now),
    after.units,
    before.units,
  )
  (after.full_in > 0s) == (before.full_in > 0s)
    and after.units - before.units <= max(change.limit.burst - burst, 0)
}
