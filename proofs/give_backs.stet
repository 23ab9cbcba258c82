// The promises about give-backs. Like promise.stet, this code is only here to be proved.
part of ratetable

// Looks at a client just before and just after any give-back, whether or not it's that client's.
// Returns whether its own gave it no less than it had, no more than it was due, and the answer that
// the look did, or whether another's left it as it was.
fn is_give_back_fair(edit table: RateTable, back: GiveBack, client: u64) -> Bool {
  claim never panics
  claim result

  spec was = table
  before = table.look(client, back.now)
  answer = table.give_back(back.client, back.cost, back.requested_at, back.units, back.now)
  after = table.look(client, back.now)
  proof left_follows_debt(was, table, client, back.now, before, after, min(back.units, back.cost))
  if client != back.client { return after == before }

  proof left_follows_debt(table, table, client, back.now, answer, after, 0)
  answer == after
    and after.full_in <= before.full_in
    and 0 <= after.units - before.units <= min(back.units, back.cost)
    and after.units <= table.pace.burst
}

proof fn left_follows_debt(
  before: RateTable,
  after: RateTable,
  client: u64,
  now: Micros,
  had: Allowance,
  has: Allowance,
  most: Int,
) {
  spec fall = before.debt(client, now) - after.debt(client, now)

  require identical(before.pace, after.pace), max(before.clock(), now) == max(after.clock(), now)
  require before.has_left(client, had, now), after.has_left(client, has, now)
  require 0 <= fall <= most * before.pace.ticks_per_unit

  claim 0 <= has.units - had.units <= most and has.full_in <= had.full_in
  claim if fall == 0 { has == had }

  full_in_is_due(before, client, now, had)
  full_in_is_due(after, client, now, has)
}

proof fn full_in_is_due(table: RateTable, client: u64, now: Micros, left: Allowance) {
  spec per_micro = table.pace.ticks_per_micro
  spec end = now + left.full_in.micros()

  require table.has_left(client, left, now)

  claim if table.debt(client, now) > 0 {
    (end - 1) * per_micro < table.due_at(client, now) <= end * per_micro
  }
}
