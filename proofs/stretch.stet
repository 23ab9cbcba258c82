// The steps of the laws in laws/rate_and_burst.stet. Each makes one call, and claims what it does
// to one client's timestamp.
part of ratetable

// Whether this is a table with the same limit, whose time has moved on no further than `now`.
spec fn RateTable.is_later(self, before: RateTable, now: Int) -> Bool {
  identical(@pace, before.pace) and before.clock() <= @clock() <= max(before.clock(), now)
}

// Makes any client's request, and returns whether it was granted to this one.
fn make_request(edit table: RateTable, request: Request, client: u64) -> Bool {
  spec before = old table
  spec charged_from = max(before.due_at(client, 0), request.now * before.pace.ticks_per_micro)

  claim never panics
  claim table.is_later(before, request.now)
  claim table.due_at(client, 0) >= before.due_at(client, 0)
  claim if result {
    table.due_at(client, 0) == charged_from + request.cost * before.pace.ticks_per_unit
  }

  proof slots.time_passes(table.ledger.settled(), table.tick_at(0), table.tick_at(request.now))
  table.request(request.client, request.cost, request.now) is :proceed and request.client == client
}

// Tries to change the capacity and the seed, with the limit that the table has. Whether it's
// refused or not, that takes nothing off a debt as of the time `since`, and doesn't count for
// give-backs.
fn keep_limit(edit table: RateTable, limit: Limit, change: Change, client: u64, since: Micros) {
  spec before = old table
  proved require Pace.new(limit) returns rate and identical(before.pace, rate)

  claim never panics
  claim table.is_later(before, change.now)
  claim table.due_at(client, since) >= before.due_at(client, since)
  claim identical(table.timeline.past, before.timeline.past)
  claim table.timeline.give_back_cutoff == before.timeline.give_back_cutoff

  proof debt_is_within_burst(table, client, change.now)
  table.change(limit, change.capacity, change.seed, change.now) catch _ { return }
  prove table.debt(client, change.now) == before.debt(client, change.now)
}

// The rest are for `units_kept`, which follows the requests that may still be given back.

fn GiveBack.grant(self) -> Grant { Grant { cost: @cost, at: @requested_at } }

// Whether a client's timestamp is far enough past a time for all that its open requests could then
// have had back, and for the units that it has kept since.
spec fn RateTable.covers(self, client: u64, open: [Grant], since: Int, kept: Int) -> Bool {
  tick = since * @pace.ticks_per_micro
  (every grant in open { grant.at <= @timeline.give_back_cutoff })
    and kept >= 0
    and tick + @timeline.past.reserve(open, @pace, tick) + kept * @pace.ticks_per_unit
      <= @due_at(client, since)
}

proof fn cover_lasts(table: RateTable, client: u64, open: [Grant], since: Int, later: Int) {
  spec per_micro = table.pace.ticks_per_micro

  require table.covers(client, open, since, 0), since <= later

  claim table.covers(client, open, later, 0)

  refund.time_passes(table.timeline.past, open, table.pace, since * per_micro, later * per_micro)
}

// Makes a request in the history. If the client is granted it, it's open.
fn open_request(edit table: RateTable, edit open: List<Grant>, client: u64, request: Request) {
  spec before = old table
  spec was_open = old open
  proved require before.covers(client, was_open, before.clock(), 0)
  claim table.covers(client, open, table.clock(), 0)
    and table.clock() <= max(before.clock(), request.now)

  proof cover_lasts(table, client, open, table.clock(), max(table.clock(), request.now))
  verdict = table.request(request.client, request.cost, request.now)
  if verdict is :proceed and request.client == client {
    grant = Grant { cost: request.cost, at: request.now }
    proof refund.request_is_covered(table.timeline.past, open, grant, table.pace, table.clock())
    open.push(grant)
  }
}

// Makes a give-back, unless it's the client's and names none of its open requests.
fn close_request(
  edit table: RateTable,
  edit open: List<Grant>,
  client: u64,
  back: GiveBack,
  since: Micros,
  kept: Int,
) {
  spec before = old table
  spec was_open = old open
  proved require before.covers(client, was_open, since, kept),
    since <= max(before.clock(), back.now)
  claim table.covers(client, open, since, kept) and table.is_later(before, back.now)

  proof slots.time_passes(table.ledger.settled(), table.tick_at(since), table.tick_at(back.now))
  if back.client == client {
    index = open.find(back.grant()) else return
    proof refund.give_back_is_covered(
      table.timeline.past,
      open,
      index,
      Refund { cost: back.cost, requested_at: back.requested_at, units: back.units },
      table.pace,
      table.due_at(client, back.now),
      since * table.pace.ticks_per_micro,
      table.tick_at(back.now),
    )
    open.remove(index)
  }

  _ = table.give_back(back.client, back.cost, back.requested_at, back.units, back.now)
}

// Tries to make a change in the history.
fn change_limit(edit table: RateTable, open: [Grant], client: u64, change: Change) {
  spec before = old table
  proved require before.covers(client, open, before.clock(), 0)
  claim table.covers(client, open, table.clock(), 0)
    and table.clock() <= max(before.clock(), change.now)

  proof cover_lasts(table, client, open, table.clock(), max(table.clock(), change.now))
  proof debt_is_within_burst(table, client, change.now)
  table.change(change.limit, change.capacity, change.seed, change.now) catch _ { return }
  spec old_debt = before.debt(client, change.now)
  spec debt = table.debt(client, change.now)
  spec counts = before.would_count(table.pace, change.now)
  prove if not counts { debt == old_debt }
  prove if counts {
    table.timeline.past.reserve(open, table.pace, table.tick_at(0)) <= debt
  } by {
    refund.change_is_covered(
      before.timeline.past, table.timeline.past, open, table.pace, old_debt, debt,
    )
  }
}

// Makes a request in the stretch. Returns whether the client was granted it.
fn keep_request(
  edit table: RateTable,
  open: [Grant],
  client: u64,
  request: Request,
  since: Micros,
  kept: Int,
) -> Bool {
  spec before = old table
  proved require before.covers(client, open, since, kept), since <= max(before.clock(), request.now)
  claim table.covers(client, open, since, if result { kept + request.cost } else { kept })
  claim table.is_later(before, request.now)
    and (not result or kept + request.cost <= Int.max_value())

  proof slots.time_passes(table.ledger.settled(), table.tick_at(since), table.tick_at(request.now))
  verdict = table.request(request.client, request.cost, request.now)
  verdict is :proceed and request.client == client
}

// Gives back some of a request that the client was granted in the stretch.
fn give_back_kept(edit table: RateTable, open: [Grant], back: GiveBack, since: Micros, kept: Int) {
  spec before = old table
  proved require before.covers(back.client, open, since, kept), back.cost <= kept
  proved require since <= max(before.clock(), back.now)
  claim table.covers(back.client, open, since, kept - min(back.units, back.cost))
  claim table.is_later(before, back.now)

  proof slots.time_passes(table.ledger.settled(), table.tick_at(since), table.tick_at(back.now))
  _ = table.give_back(back.client, back.cost, back.requested_at, back.units, back.now)
}
