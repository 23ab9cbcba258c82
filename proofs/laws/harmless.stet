// That a refusal, or a change to the settings that a table already has, changes no later answer.
part of ratetable

// Takes two new tables through the same history, and then makes one more request of only the first.
// Returns whether that proceeded, or else the two give the same answers to all later requests.
fn is_refusal_harmless(
  limit: Limit,
  capacity: Capacity,
  seed: u64,
  history: [Request],
  extra: Request,
  later: [Request],
) -> Bool {
  claim never panics
  claim if succeeds { result }

  var asked = RateTable.new(limit, capacity, seed), unasked = RateTable.new(limit, capacity, seed)
  _ = answer_alike(edit asked, edit unasked, history)
  asked.request(extra.client, extra.cost, extra.now) is :proceed
    or answer_alike(edit asked, edit unasked, later)
}

// Takes two new tables through the same history, and then tries to change only the first. Returns
// whether that was done, or else the two give the same answers to all later requests.
fn is_refused_change_harmless(
  limit: Limit,
  capacity: Capacity,
  seed: u64,
  history: [Request],
  change: Change,
  later: [Request],
) -> Bool {
  claim never panics
  claim if succeeds { result }

  var asked = RateTable.new(limit, capacity, seed), unasked = RateTable.new(limit, capacity, seed)
  _ = answer_alike(edit asked, edit unasked, history)
  asked.change(change.limit, change.capacity, change.seed, change.now) catch _ {
    return answer_alike(edit asked, edit unasked, later)
  }

  true
}

// Takes two new tables through the same history, and changes the first to the settings that it has.
// Returns whether that was done, and the two give the same answers to requests from its time on.
fn is_needless_change_harmless(
  limit: Limit,
  capacity: Capacity,
  seed: u64,
  history: [Request],
  now: Micros,
  later: [Request],
) -> Bool {
  require later.all(request => request.now >= now)

  claim never panics
  claim if succeeds { result }

  var changed = RateTable.new(limit, capacity, seed), left = RateTable.new(limit, capacity, seed)
  _ = answer_alike(edit changed, edit left, history)
  changed.change(limit, capacity, seed, now) catch _ { return false }
  for request in later {
    invariant changed.state().is_like(left.state(), now)

    spec before = changed.state()
    spec other_before = left.state()
    first = changed.request(request.client, request.cost, request.now)
    second = left.request(request.client, request.cost, request.now)
    proof state.has_like_outcome(
      before,
      other_before,
      now,
      request.client,
      request.cost,
      request.now,
      first,
      changed.state(),
      second,
      left.state(),
    )
    if first != second { return false }
  }

  true
}

fn answer_alike(edit one: RateTable, edit other: RateTable, requests: [Request]) -> Bool {
  proved require identical(one.state(), other.state())
  claim result and identical(one.state(), other.state())
  claim one.has_settings_of(old one)

  for request in requests {
    // The same state gives the same answer, and the same state again.
    invariant identical(one.state(), other.state())

    spec before = one.state()
    first = one.request(request.client, request.cost, request.now)
    second = other.request(request.client, request.cost, request.now)
    proof state.has_one_outcome(
      before,
      request.client,
      request.cost,
      request.now,
      first,
      one.state(),
      second,
      other.state(),
    )
    if first != second { return false }
  }

  true
}
