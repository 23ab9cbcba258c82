// The promises about changes. Like promise.stet, this code is only here to be proved.
part of ratetable

// Looks at a client just before and just after a change to any table. Returns whether it owes time
// afterward just if it did before, and has gained no more units than the burst has.
fn is_change_fair(edit table: RateTable, change: Change, client: u64) -> Bool {
  claim never panics
  claim if succeeds { result }

  spec was = table
  burst = table.pace.burst
  before = table.look(client, change.now)
  table.change(change.limit, change.capacity, change.seed, change.now)
  after = table.look(client, change.now)
  proof pace.units_rise_with_burst(
    was.pace,
    was.debt(client, change.now),
    table.pace,
    table.debt(client, change.now),
    after.units,
    before.units,
  )
  (after.full_in > 0s) == (before.full_in > 0s)
    and after.units - before.units <= max(change.limit.burst - burst, 0)
}

// Makes any requests of a new table, and any changes that keep its limit, in any order of time up
// to `end`. Returns how many units one client was granted by requests at `start` or later.
fn units_granted(
  limit: Limit,
  capacity: Capacity,
  seed: u64,
  calls: [Call],
  client: u64,
  start: Micros,
  end: Micros,
) -> Int {
  require start <= end, calls.all(call => call.now() <= end)

  claim never panics
  claim if succeeds {
    (result - limit.burst) * limit.per.micros() <= limit.units * (end - start)
  }

  var table = RateTable.new(limit, capacity, seed), granted = 0
  spec pace = table.pace
  for call in calls {
    invariant identical(table.pace, pace) and table.clock() <= end and granted >= 0
    invariant granted * pace.ticks_per_unit + start * pace.ticks_per_micro
      <= max(table.due_at(client, 0), start * pace.ticks_per_micro)

    match call {
      :request(request) => if make_request(edit table, request, client) and request.now >= start {
        proof debt_is_within_burst(table, client, 0)
        granted += request.cost
      }
      :give_back(_) => {}
      :change(change) => keep_limit(edit table, limit, change, client, 0)
    }
  }

  proof debt_is_within_burst(table, client, 0)
  prove (granted - pace.burst) * pace.ticks_per_unit <= (end - start) * pace.ticks_per_micro
  granted
}

// Makes any client's request, and returns whether it was granted to this one.
fn make_request(edit table: RateTable, request: Request, client: u64) -> Bool {
  spec before = old table
  spec charged_from = max(before.due_at(client, 0), request.now * before.pace.ticks_per_micro)

  claim never panics
  claim table.is_later(before, request.now)
  claim table.due_at(client, 0) >= before.due_at(client, 0)
  claim if result {
    table.due_at(client, 0) == charged_from + request.cost * before.pace.ticks_per_unit
  }

  proof slots.time_passes(table.ledger.settled(), table.tick_at(0), table.tick_at(request.now))
  table.request(request.client, request.cost, request.now) is :proceed and request.client == client
}

// Tries to change the capacity and the seed, with the limit that the table has. Whether it's
// refused or not, that takes nothing off a debt as of the time `since`, and doesn't count for
// give-backs.
fn keep_limit(edit table: RateTable, limit: Limit, change: Change, client: u64, since: Micros) {
  spec before = old table
  proved require Pace.new(limit) returns rate and identical(before.pace, rate)

  claim never panics
  claim table.is_later(before, change.now)
  claim table.due_at(client, since) >= before.due_at(client, since)
  claim identical(table.timeline.past, before.timeline.past)
  claim table.timeline.give_back_cutoff == before.timeline.give_back_cutoff

  proof debt_is_within_burst(table, client, change.now)
  table.change(limit, change.capacity, change.seed, change.now) catch _ { return }
  prove table.debt(client, change.now) == before.debt(client, change.now)
}

// Takes two new tables through the same history, and then tries to change only the first. Returns
// whether that was done, or else the two give the same answers to all later requests.
fn is_refused_change_harmless(
  limit: Limit,
  capacity: Capacity,
  seed: u64,
  history: [Request],
  change: Change,
  later: [Request],
) -> Bool {
  claim never panics
  claim if succeeds { result }

  var asked = RateTable.new(limit, capacity, seed), unasked = RateTable.new(limit, capacity, seed)
  _ = answer_alike(edit asked, edit unasked, history)
  asked.change(change.limit, change.capacity, change.seed, change.now) catch _ {
    return answer_alike(edit asked, edit unasked, later)
  }

  true
}

// Takes two new tables through the same history, and changes the first to the settings that it has.
// Returns whether that was done, and the two give the same answers to requests from its time on.
fn is_needless_change_harmless(
  limit: Limit,
  capacity: Capacity,
  seed: u64,
  history: [Request],
  now: Micros,
  later: [Request],
) -> Bool {
  require later.all(request => request.now >= now)

  claim never panics
  claim if succeeds { result }

  var changed = RateTable.new(limit, capacity, seed), left = RateTable.new(limit, capacity, seed)
  _ = answer_alike(edit changed, edit left, history)
  changed.change(limit, capacity, seed, now) catch _ { return false }
  for request in later {
    invariant changed.state().is_like(left.state(), now)

    spec before = changed.state()
    spec other_before = left.state()
    first = changed.request(request.client, request.cost, request.now)
    second = left.request(request.client, request.cost, request.now)
    proof state.has_like_outcome(
      before,
      other_before,
      now,
      request.client,
      request.cost,
      request.now,
      first,
      changed.state(),
      second,
      left.state(),
    )
    if first != second { return false }
  }

  true
}
