// The promises about give-backs. Like promise.stet, this code is only here to be proved.
part of ratetable

// Looks at a client just before and just after any give-back, whether or not it's that client's.
// Returns whether its own gave it no less than it had, no more than it was due, and the answer that
// the look did, or whether another's left it as it was.
fn is_give_back_fair(edit table: RateTable, back: GiveBack, client: u64) -> Bool {
  claim never panics
  claim result

  spec was = table
  before = table.look(client, back.now)
  answer = table.give_back(back.client, back.cost, back.requested_at, back.units, back.now)
  after = table.look(client, back.now)
  proof left_follows_debt(was, table, client, back.now, before, after, min(back.units, back.cost))
  if client != back.client { return after == before }

  proof left_follows_debt(table, table, client, back.now, answer, after, 0)
  answer == after
    and after.full_in <= before.full_in
    and 0 <= after.units - before.units <= min(back.units, back.cost)
    and after.units <= table.pace.burst
}

proof fn left_follows_debt(
  before: RateTable,
  after: RateTable,
  client: u64,
  now: Micros,
  had: Allowance,
  has: Allowance,
  most: Int,
) {
  spec fall = before.debt(client, now) - after.debt(client, now)

  require identical(before.pace, after.pace), max(before.clock(), now) == max(after.clock(), now)
  require before.has_left(client, had, now), after.has_left(client, has, now)
  require 0 <= fall <= most * before.pace.ticks_per_unit

  claim 0 <= has.units - had.units <= most and has.full_in <= had.full_in
  claim if fall == 0 { has == had }

  full_in_is_due(before, client, now, had)
  full_in_is_due(after, client, now, has)
}

proof fn full_in_is_due(table: RateTable, client: u64, now: Micros, left: Allowance) {
  spec per_micro = table.pace.ticks_per_micro
  spec end = now + left.full_in.micros()

  require table.has_left(client, left, now)

  claim if table.debt(client, now) > 0 {
    (end - 1) * per_micro < table.due_at(client, now) <= end * per_micro
  }
}

// Takes a new table through any history, and then through a stretch of calls under one limit, whose
// times are from `start` to `end` in any order. Returns how many units one client was granted in
// that stretch and didn't give back. It may give back requests from the history too.
fn units_kept(
  first_limit: Limit,
  capacity: Capacity,
  seed: u64,
  history: [Call],
  limit: Limit,
  stretch: [Call],
  client: u64,
  start: Micros,
  end: Micros,
) -> Int {
  require start <= end, history.all(call => call.now() <= end)
  require stretch.all(call => start <= call.now() <= end)

  claim if succeeds {
    (result - limit.burst) * limit.per.micros() <= limit.units * (end - start)
  }

  var table = RateTable.new(first_limit, capacity, seed), open = List<Grant>()
  for call in history {
    invariant table.covers(client, open, table.clock(), 0) and table.clock() <= end

    match call {
      :request(request) => open_request(edit table, edit open, client, request)
      :give_back(back) => {
        clock = table.timeline.clock
        close_request(edit table, edit open, client, back, clock, 0)

        // The give-back may have moved the table's time on.
        proof cover_lasts(table, client, open, clock, table.clock())
      }
      :change(change) => change_limit(edit table, open, client, change)
    }
  }

  // Only a stretch under the limit that the history ended with is counted.
  rate = Pace.new(limit)
  if table.pace != rate { return 0 }

  since = max(table.timeline.clock, start)
  proof cover_lasts(table, client, open, table.clock(), since)
  var recent = List<Grant>(), kept = 0
  for call in stretch {
    invariant identical(table.pace, rate)
      and max(table.clock(), start) >= since
      and table.clock() <= end
    invariant table.covers(client, open, since, kept) and kept >= recent.sum(grant => grant.cost)

    match call {
      :request(request) => if keep_request(edit table, open, client, request, since, kept) {
        recent.push(Grant { cost: request.cost, at: request.now })
        kept += request.cost
      }
      :give_back(back) => if back.client == client and recent.find(back.grant()) is some(index) {
        give_back_kept(edit table, open, back, since, kept)
        recent.remove(index)
        kept -= min(back.units, back.cost)
      } else {
        close_request(edit table, edit open, client, back, since, kept)
      }
      :change(change) => keep_limit(edit table, limit, change, client, since)
    }
  }

  proof debt_is_within_burst(table, client, since)
  prove (kept - rate.burst) * rate.ticks_per_unit <= (end - start) * rate.ticks_per_micro
  kept
}

fn GiveBack.grant(self) -> Grant { Grant { cost: @cost, at: @requested_at } }

// Whether a client's timestamp is far enough past a time for all that its open requests could then
// have had back, and for the units that it has kept since.
spec fn RateTable.covers(self, client: u64, open: [Grant], since: Int, kept: Int) -> Bool {
  tick = since * @pace.ticks_per_micro
  (every grant in open { grant.at <= @timeline.give_back_cutoff })
    and kept >= 0
    and tick + @timeline.past.reserve(open, @pace, tick) + kept * @pace.ticks_per_unit
      <= @due_at(client, since)
}

proof fn cover_lasts(table: RateTable, client: u64, open: [Grant], since: Int, later: Int) {
  spec per_micro = table.pace.ticks_per_micro

  require table.covers(client, open, since, 0), since <= later

  claim table.covers(client, open, later, 0)

  refund.time_passes(table.timeline.past, open, table.pace, since * per_micro, later * per_micro)
}

// Makes a request in the history. If the client is granted it, it's open.
fn open_request(edit table: RateTable, edit open: List<Grant>, client: u64, request: Request) {
  spec before = old table
  spec was_open = old open
  proved require before.covers(client, was_open, before.clock(), 0)
  claim table.covers(client, open, table.clock(), 0)
    and table.clock() <= max(before.clock(), request.now)

  proof cover_lasts(table, client, open, table.clock(), max(table.clock(), request.now))
  verdict = table.request(request.client, request.cost, request.now)
  if verdict is :proceed and request.client == client {
    grant = Grant { cost: request.cost, at: request.now }
    proof refund.request_is_covered(table.timeline.past, open, grant, table.pace, table.clock())
    open.push(grant)
  }
}

// Makes a give-back, unless it's the client's and names none of its open requests.
fn close_request(
  edit table: RateTable,
  edit open: List<Grant>,
  client: u64,
  back: GiveBack,
  since: Micros,
  kept: Int,
) {
  spec before = old table
  spec was_open = old open
  proved require before.covers(client, was_open, since, kept),
    since <= max(before.clock(), back.now)
  claim table.covers(client, open, since, kept) and table.is_later(before, back.now)

  proof slots.time_passes(table.ledger.settled(), table.tick_at(since), table.tick_at(back.now))
  if back.client == client {
    index = open.find(back.grant()) else return
    proof refund.give_back_is_covered(
      table.timeline.past,
      open,
      index,
      Refund { cost: back.cost, requested_at: back.requested_at, units: back.units },
      table.pace,
      table.due_at(client, back.now),
      since * table.pace.ticks_per_micro,
      table.tick_at(back.now),
    )
    open.remove(index)
  }

  _ = table.give_back(back.client, back.cost, back.requested_at, back.units, back.now)
}

// Tries to make a change in the history.
fn change_limit(edit table: RateTable, open: [Grant], client: u64, change: Change) {
  spec before = old table
  proved require before.covers(client, open, before.clock(), 0)
  claim table.covers(client, open, table.clock(), 0)
    and table.clock() <= max(before.clock(), change.now)

  proof cover_lasts(table, client, open, table.clock(), max(table.clock(), change.now))
  proof debt_is_within_burst(table, client, change.now)
  table.change(change.limit, change.capacity, change.seed, change.now) catch _ { return }
  spec old_debt = before.debt(client, change.now)
  spec debt = table.debt(client, change.now)
  spec counts = before.would_count(table.pace, change.now)
  prove if not counts { debt == old_debt }
  prove if counts {
    table.timeline.past.reserve(open, table.pace, table.tick_at(0)) <= debt
  } by {
    refund.change_is_covered(
      before.timeline.past, table.timeline.past, open, table.pace, old_debt, debt,
    )
  }
}

// Makes a request in the stretch. Returns whether the client was granted it.
fn keep_request(
  edit table: RateTable,
  open: [Grant],
  client: u64,
  request: Request,
  since: Micros,
  kept: Int,
) -> Bool {
  spec before = old table
  proved require before.covers(client, open, since, kept), since <= max(before.clock(), request.now)
  claim table.covers(client, open, since, if result { kept + request.cost } else { kept })
  claim table.is_later(before, request.now)
    and (not result or kept + request.cost <= Int.max_value())

  proof slots.time_passes(table.ledger.settled(), table.tick_at(since), table.tick_at(request.now))
  verdict = table.request(request.client, request.cost, request.now)
  verdict is :proceed and request.client == client
}

// Gives back some of a request that the client was granted in the stretch.
fn give_back_kept(edit table: RateTable, open: [Grant], back: GiveBack, since: Micros, kept: Int) {
  spec before = old table
  proved require before.covers(back.client, open, since, kept), back.cost <= kept
  proved require since <= max(before.clock(), back.now)
  claim table.covers(back.client, open, since, kept - min(back.units, back.cost))
  claim table.is_later(before, back.now)

  proof slots.time_passes(table.ledger.settled(), table.tick_at(since), table.tick_at(back.now))
  _ = table.give_back(back.client, back.cost, back.requested_at, back.units, back.now)
}

// Whether this is a table with the same limit, whose time has moved on no further than `now`.
spec fn RateTable.is_later(self, before: RateTable, now: Int) -> Bool {
  identical(@pace, before.pace) and before.clock() <= @clock() <= max(before.clock(), now)
}
