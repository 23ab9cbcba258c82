// That the real table's shortcuts change no answer. This code is only here to be proved.
part of table

data Request { client: u64, cost: Cost, now: Micros }

// Makes any requests of a new table of each kind, and returns whether all their answers agree.
fn answers_agree(limit: Limit, capacity: Capacity, seed: u64, requests: [Request]) -> Bool {
  claim never panics
  claim if succeeds { result }

  var real = RateTable.new(limit, capacity, seed), plain = PlainTable.new(limit, capacity, seed)
  for request in requests {
    // The real table's buckets, once they're settled, are the plain one's.
    invariant identical(real.state(), plain.state())

    spec before = real.state()
    first = real.request(request.client, request.cost, request.now)
    second = plain.request(request.client, request.cost, request.now)
    proof state.has_one_outcome(
      before,
      request.client,
      request.cost,
      request.now,
      first,
      real.state(),
      second,
      plain.state(),
    )
    if first != second { return false }
  }

  true
}
