// The promises about changes. Like promise.stet, this code is only here to be proved.
part of ratetable

// Looks at a client just before and just after a change to any table. Returns whether it owes time
// afterward just if it did before, and has gained no more units than the burst has.
fn is_change_fair(edit table: RateTable, change: Change, client: u64) -> Bool {
  claim never panics
  claim if succeeds { result }

  spec was = table
  burst = table.pace.burst
  before = table.look(client, change.now)
  table.change(change.limit, change.capacity, change.seed, change.now)
  after = table.look(client, change.now)
  proof pace.units_rise_with_burst(
    was.pace,
    was.debt(client, change.now),
    table.pace,
    table.debt(client, change.now),
    after.units,
    before.units,
  )
  (after.full_in > 0s) == (before.full_in > 0s)
    and after.units - before.units <= max(change.limit.burst - burst, 0)
}

// Takes two new tables through the same history, and then tries to change only the first. Returns
// whether that was done, or else the two give the same answers to all later requests.
fn is_refused_change_harmless(
  limit: Limit,
  capacity: Capacity,
  seed: u64,
  history: [Request],
  change: Change,
  later: [Request],
) -> Bool {
  claim never panics
  claim if succeeds { result }

  var asked = RateTable.new(limit, capacity, seed), unasked = RateTable.new(limit, capacity, seed)
  _ = answer_alike(edit asked, edit unasked, history)
  asked.change(change.limit, change.capacity, change.seed, change.now) catch _ {
    return answer_alike(edit asked, edit unasked, later)
  }

  true
}

// Takes two new tables through the same history, and changes the first to the settings that it has.
// Returns whether that was done, and the two give the same answers to requests from its time on.
fn is_needless_change_harmless(
  limit: Limit,
  capacity: Capacity,
  seed: u64,
  history: [Request],
  now: Micros,
  later: [Request],
) -> Bool {
  require later.all(request => request.now >= now)

  claim never panics
  claim if succeeds { result }

  var changed = RateTable.new(limit, capacity, seed), left = RateTable.new(limit, capacity, seed)
  _ = answer_alike(edit changed, edit left, history)
  changed.change(limit, capacity, seed, now) catch _ { return false }
  for request in later {
    invariant changed.state().is_like(left.state(), now)

    spec before = changed.state()
    spec other_before = left.state()
    first = changed.request(request.client, request.cost, request.now)
    second = left.request(request.client, request.cost, request.now)
    proof state.has_like_outcome(
      before,
      other_before,
      now,
      request.client,
      request.cost,
      request.now,
      first,
      changed.state(),
      second,
      left.state(),
    )
    if first != second { return false }
  }

  true
}
