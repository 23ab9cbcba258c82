// Lemmas about the table's answers. The first three say why each of `request`'s claims follows from
// its first.
part of ratetable

proof fn answer_is_fair(
  before: RateTable,
  after: RateTable,
  client: u64,
  cost: Cost,
  now: Micros,
  verdict: Verdict,
) {
  require before.state().leads_to(after.state(), client, cost, now, verdict)

  about before.state().leads_to(after.state(), client, cost, now, verdict)
  spec is_crowded_out = before.debt(client, now) == 0 and before.has_no_vacancy(client, now)

  claim (verdict is :over_burst) == (cost > before.pace.burst)
  claim (verdict is :full(_)) == (cost <= before.pace.burst and is_crowded_out)
  claim (verdict is :proceed) == (before.can_afford(client, cost, now) and not is_crowded_out)
  claim after.has_settings_of(before)
  claim if verdict is :proceed { after.has_advanced(before, now) }
  claim verdict is :proceed or identical(after.state(), before.state())

  unfold before.state().leads_to(after.state(), client, cost, now, verdict)
}

proof fn wait_is_exact(
  before: RateTable,
  after: RateTable,
  client: u64,
  cost: Cost,
  now: Micros,
  verdict: Verdict,
) {
  require before.state().leads_to(after.state(), client, cost, now, verdict)

  about before.state().leads_to(after.state(), client, cost, now, verdict)

  claim if verdict is :wait(wait) {
    wait > 0s
      and after.can_afford(client, cost, now + wait.micros())
      and not after.can_afford(client, cost, now + wait.micros() - 1)
  }

  claim if verdict is :full(wait) {
    wait > 0s
      and not after.has_no_vacancy(client, now + wait.micros())
      and after.has_no_vacancy(client, now + wait.micros() - 1)
  }

  if verdict is :wait(wait) {
    end = now + wait.micros()
    prove end > max(before.clock(), now)
    slots.time_passes(before.ledger.settled(), before.tick_at(now), before.tick_at(end))
    slots.time_passes(before.ledger.settled(), before.tick_at(now), before.tick_at(end - 1))
  }
}

proof fn charge_is_exact(
  before: RateTable,
  after: RateTable,
  client: u64,
  cost: Cost,
  now: Micros,
  verdict: Verdict,
) {
  require before.state().leads_to(after.state(), client, cost, now, verdict)

  about before.state().leads_to(after.state(), client, cost, now, verdict)

  claim if verdict is :proceed {
    after.debt(client, now) == before.debt(client, now) + cost * before.pace.ticks_per_unit
  }

  claim every other: u64 {
    other == client or after.debt(other, now) == before.debt(other, now)
  }

  unfold before.state().leads_to(after.state(), client, cost, now, verdict)
  if verdict is :proceed {
    tick = before.tick_at(now)
    contents = before.ledger.settled()
    slots.time_passes(contents, before.tick_at(0), tick)
    slots.only_its_due_changes(
      contents,
      client,
      contents.due(client, tick) + cost * before.pace.ticks_per_unit,
      tick,
    )
  }
}

proof fn debt_is_within_burst(table: RateTable, client: u64, now: Micros) {
  claim table.debt(client, now) <= table.pace.max_debt()
}

// A debt is over from the first microsecond that isn't before its tick.
proof fn debt_runs_out(table: RateTable, client: u64, now: Micros, end: Int) {
  spec per_micro = table.pace.ticks_per_micro

  require table.debt(client, now) > 0
  require (end - 1) * per_micro < table.due_at(client, now) <= end * per_micro

  claim end > now and table.debt(client, end) == 0 and table.debt(client, end - 1) > 0
}

proof fn units_are_kept(before: RateTable, after: RateTable, now: Micros) {
  spec handover = Handover { from: before.pace, to: after.pace, clock: max(before.clock(), now) }

  require after.clock() == handover.clock
  require after.ledger.settled().has_debts_of(before.ledger.settled(), handover)

  claim every client: u64 {
    after.pace.is_same_units(after.debt(client, now), before.pace, before.debt(client, now))
  } by {
    unfold handover.carried(before.due_at(client, now))
  }
}

proof fn same_settings_leave_alike(before: RateTable, after: RateTable, now: Micros) {
  spec handover = Handover { from: before.pace, to: after.pace, clock: max(before.clock(), now) }

  spec from = before.ledger.settled()
  spec next = after.ledger.settled()

  require after.clock() == handover.clock
  require if identical(after.pace, before.pace) {
    identical(after.timeline.past, before.timeline.past)
  }

  claim if identical(after.pace, before.pace) and next.is_in_place(from, handover) {
    after.state().is_like(before.state(), now)
  }

  if identical(after.pace, before.pace) and next.is_in_place(from, handover) {
    slots.same_pace_leaves_alike(next, from, handover)
  }
}

proof fn left_follows_debt(
  before: RateTable,
  after: RateTable,
  client: u64,
  now: Micros,
  had: Allowance,
  has: Allowance,
  most: Int,
) {
  spec fall = before.debt(client, now) - after.debt(client, now)

  require identical(before.pace, after.pace), max(before.clock(), now) == max(after.clock(), now)
  require before.has_left(client, had, now), after.has_left(client, has, now)
  require 0 <= fall <= most * before.pace.ticks_per_unit

  claim 0 <= has.units - had.units <= most and has.full_in <= had.full_in
  claim if fall == 0 { has == had }

  full_in_is_due(before, client, now, had)
  full_in_is_due(after, client, now, has)
}

proof fn full_in_is_due(table: RateTable, client: u64, now: Micros, left: Allowance) {
  spec per_micro = table.pace.ticks_per_micro
  spec end = now + left.full_in.micros()

  require table.has_left(client, left, now)

  claim if table.debt(client, now) > 0 {
    (end - 1) * per_micro < table.due_at(client, now) <= end * per_micro
  }
}
