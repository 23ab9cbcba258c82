// Why the ledger stays in step.
part of ledger

pub proof fn time_passes(ledger: Ledger, before: Int, now: Int) {
  require ledger.is_in_step(before), before <= now
  claim ledger.is_in_step(now)

  slots.time_passes(ledger.settled(), before, now)
}

// What a charge does to the buckets, whether it's stored now or later.
pub proof fn only_its_client_is_charged(before: Contents, charge: Charge, max_debt: Debt) {
  require can_take(before, charge, max_debt)

  spec after = charged(before, charge)
  spec now = charge.tick
  claim after.is_sound(now)
  claim if before.is_all_due_by(now + max_debt) { after.is_all_due_by(now + max_debt) }
  claim after.due(charge.client, now) == before.due(charge.client, now) + charge.price
  claim every other: u64 {
    other == charge.client or after.due(other, now) == before.due(other, now)
  }

  claim every pair in 0..before.pairs {
    pair == before.first_pair(charge.client) or after.buckets[2 * pair] == before.buckets[2 * pair]
  }

  full_at = before.due(charge.client, now) + charge.price
  slots.only_its_due_changes(before, charge.client, full_at, now)
  slots.only_its_slot_changes(before, charge.client, full_at, now)
}

// Storing a charge at once.

pub proof fn storing_keeps_step(before: Ledger, after: Ledger, charge: Charge) {
  spec now = charge.tick
  spec full_at = before.settled().due(charge.client, now) + charge.price

  require before.is_in_step(now), before.backlog.size == 0
  require can_take(before.settled(), charge, before.debtors.max_debt)
  require after.has_stored(before, charge.client, full_at, now)

  claim after.is_in_step(now) and after.settled() == charged(before.settled(), charge)

  unfold before.is_in_step(now)
  only_its_client_is_charged(before.settled(), charge, before.debtors.max_debt)
  prove after.settled() == charged(before.settled(), charge)
  prove after.index_agrees(after.settled(), 0, now)
  prove after.marks_agree(after.settled(), now)
}

// Lowering a debt.

proof fn lower_tick_fits(ledger: Ledger, client: u64, now: Int) {
  require ledger.is_in_step(now)
  claim ledger.slots.remembers(now) and ledger.debtors.max_debt <= ledger.slots.max_debt()
  claim ledger.settled().due(client, now) <= now + ledger.debtors.max_debt
}

proof fn lowering_keeps_step(
  before: Ledger,
  forgotten: Ledger,
  after: Ledger,
  client: u64,
  full_at: Int,
  now: Int,
) {
  spec contents = before.settled()

  require before.is_in_step(now), before.backlog.size == 0
  require now < contents.due(client, now), 0 <= now <= full_at <= contents.due(client, now)
  require identical(forgotten.slots, before.slots), identical(forgotten.backlog, before.backlog)
  require forgotten.has_limits_of(before), forgotten.debtors.has_forgotten(before.debtors, client)
  require full_at <= Int.max_value(), after.has_stored(forgotten, client, full_at, now)

  claim after.is_in_step(now) and after.settled() == contents.with_due(client, full_at, now)

  unfold before.is_in_step(now)
  lower_tick_fits(before, client, now)
  slots.only_its_due_changes(contents, client, full_at, now)
  slots.only_its_slot_changes(contents, client, full_at, now)
  prove after.settled() == contents.with_due(client, full_at, now)
  prove after.index_agrees(after.settled(), 0, now)
  prove after.marks_agree(after.settled(), now)
}

// Deferring a charge.

spec fn Ledger.has_room_for(self, client: u64, now: Int) -> Bool {
  settled = @settled()
  settled.has_vacancy(settled.first_pair(client), now) and every at in 0..@backlog.size {
    settled.first_pair(@backlog.charges[at].client) != settled.first_pair(client)
  }
}

proof fn unmarked_has_room(ledger: Ledger, client: u64, now: Int) {
  require ledger.is_in_step(now), not ledger.backlog.has_mark(ledger.settled().first_pair(client))
  claim ledger.has_room_for(client, now)

  unfold ledger.is_in_step(now)
}

spec fn Ledger.has_pushed(self, before: Ledger, charge: Charge) -> Bool {
  pair = before.settled().first_pair(charge.client)
  identical(@slots, before.slots)
    and @has_limits_of(before)
    and @backlog.size == before.backlog.size + 1
    and @backlog.charges == before.backlog.charges.with_item_at(before.backlog.size, charge)
    and @backlog.has_mark(pair)
    and @backlog.has_other_marks_of(before.backlog, pair)
}

proof fn pushing_charges_last(before: Ledger, after: Ledger, charge: Charge) {
  require after.has_pushed(before, charge)
  claim every count in 0..=before.backlog.size {
    after.settled_up_to(count) == before.settled_up_to(count)
  }

  claim after.settled() == charged(before.settled(), charge)
}

proof fn pushing_keeps_waiting(before: Ledger, after: Ledger, charge: Charge, at: Int) {
  spec now = charge.tick

  require before.is_in_step(now),
    before.has_room_for(charge.client, now),
    after.has_pushed(before, charge)
  require can_take(before.settled(), charge, before.debtors.max_debt), 0 <= at < after.backlog.size

  claim after.is_waiting(at, now)

  if at < before.backlog.size {
    earlier_charge_still_waits(before, after, charge, at)
  } else {
    prove every earlier in 0..at { before.backlog.charges[earlier].tick <= now }

    pushing_charges_last(before, after, charge)
    only_its_client_is_charged(before.settled(), charge, before.debtors.max_debt)
    prove after.backlog.charges[at] == charge and after.settled_up_to(at) == before.settled()
  }
}

proof fn earlier_charge_still_waits(before: Ledger, after: Ledger, charge: Charge, at: Int) {
  spec now = charge.tick

  require 0 <= at < before.backlog.size,
    before.is_waiting(at, now),
    after.has_pushed(before, charge)
  require can_take(before.settled(), charge, before.debtors.max_debt)

  spec client = before.backlog.charges[at].client
  spec pair = before.settled().first_pair(client)

  require pair != before.settled().first_pair(charge.client)

  claim after.is_waiting(at, now)

  pushing_charges_last(before, after, charge)
  only_its_client_is_charged(before.settled(), charge, before.debtors.max_debt)
  prove after.settled_up_to(at) == before.settled_up_to(at)
  prove after.backlog.charges[at] == before.backlog.charges[at]
  prove after.settled().buckets[2 * pair] == before.settled().buckets[2 * pair]
  prove after.settled().first_pair(client) == pair
  prove after.settled().due(client, now) == before.settled().due(client, now)
  unfold before.is_waiting(at, now)
  unfold after.is_waiting(at, now)
}

proof fn deferring_keeps_step(before: Ledger, after: Ledger, charge: Charge) {
  spec now = charge.tick
  spec full_at = before.settled().due(charge.client, now) + charge.price

  require before.is_in_step(now),
    before.has_room_for(charge.client, now),
    after.has_pushed(before, charge)
  require full_at <= now + before.debtors.max_debt
  require after.debtors.is_exact(charge.client, full_at, now)
  require every other: u64 {
    other == charge.client or after.debtors.still_knows(before.debtors, other, now)
  }

  claim after.is_in_step(now)
  claim can_take(before.settled(), charge, before.debtors.max_debt)
  claim after.settled() == charged(before.settled(), charge)

  pushing_charges_last(before, after, charge)
  only_its_client_is_charged(before.settled(), charge, before.debtors.max_debt)
  prove every at in 0..after.backlog.size { after.is_waiting(at, now) } by {
    pushing_keeps_waiting(before, after, charge, at)
  }

  prove after.index_agrees(after.settled(), 0, now)
}

// Settling the backlog.

// Whether the charges before `next` are in the buckets. The index and the marks go on agreeing with
// what the buckets will be at the end.
spec fn Ledger.is_settling(self, start: Ledger, next: Int, now: Int) -> Bool {
  opaque

  0 <= next <= start.backlog.size
    and @backlog.size == start.backlog.size
    and @backlog.charges == start.backlog.charges
    and @has_limits_of(start)
    and @slots.contents() == start.settled_up_to(next)
    and @slots.remembers(now)
    and (next == start.backlog.size or @slots.remembers(start.backlog.charges[next].tick))
    and @index_agrees(start.settled(), next, now)
    and @marks_agree(start.settled(), now)
}

proof fn next_charge_fits(start: Ledger, ledger: Ledger, at: Int, now: Int) {
  require start.is_in_step(now), ledger.is_settling(start, at, now), 0 <= at < start.backlog.size

  spec charge = start.backlog.charges[at]
  claim ledger.slots.remembers(charge.tick) and ledger.debtors.max_debt <= ledger.slots.max_debt()
  claim can_take(ledger.slots.contents(), charge, ledger.debtors.max_debt)
}

proof fn index_follows_store(
  settled: Contents,
  before: Ledger,
  after: Ledger,
  at: Int,
  full_at: Int,
  now: Int,
) {
  require 0 <= at < before.backlog.size, before.index_agrees(settled, at, now)

  spec charge = before.backlog.charges[at]

  require after.backlog.size == before.backlog.size, after.backlog.charges == before.backlog.charges
  require after.has_limits_of(before),
    after.debtors.has_recorded(before.debtors, charge.client, full_at, charge.tick)
  require charge.tick <= now, settled.due(charge.client, now) == max(full_at, now)

  claim after.index_agrees(settled, at + 1, now)
}

proof fn marks_follow_store(
  settled: Contents,
  before: Ledger,
  after: Ledger,
  charge: Charge,
  now: Int,
) {
  spec contents = after.slots.contents()
  spec pair = contents.first_pair(charge.client)

  require before.marks_agree(settled, now), charge.tick <= now, settled.pairs == contents.pairs
  require after.backlog.has_other_marks_of(before.backlog, pair)
  require after.backlog.has_mark(pair) or contents.has_vacancy(pair, charge.tick)
  require settled.buckets[2 * pair] == contents.buckets[2 * pair]

  claim after.marks_agree(settled, now)
}

proof fn settling_goes_on(
  start: Ledger,
  before: Ledger,
  after: Ledger,
  at: Int,
  full_at: Int,
  now: Int,
) {
  require start.is_in_step(now), before.is_settling(start, at, now), 0 <= at < start.backlog.size

  spec charge = start.backlog.charges[at]

  require full_at == before.slots.contents().due(charge.client, charge.tick) + charge.price
  require full_at <= Int.max_value(), after.has_stored(before, charge.client, full_at, charge.tick)

  claim after.is_settling(start, at + 1, now)

  unfold start.is_in_step(now)
  unfold start.is_waiting(at, now)
  unfold before.is_settling(start, at, now)
  if at + 1 < start.backlog.size { unfold start.is_waiting(at + 1, now) }
  prove start.settled().due(charge.client, now) == max(full_at, now)
  index_follows_store(start.settled(), before, after, at, full_at, now)
  marks_follow_store(start.settled(), before, after, charge, now)
  unfold after.is_settling(start, at + 1, now)
}

// Reading past the backlog.

// Other clients' charges make no difference to a client, once their time has come.
proof fn others_leave_due(ledger: Ledger, client: u64, count: Int, time: Int, now: Int) {
  require ledger.is_in_step(now), 0 <= count <= ledger.backlog.size
  require every at in 0..count {
    ledger.backlog.charges[at].client != client and ledger.backlog.charges[at].tick <= time
  }

  decreases count
  claim ledger.settled_up_to(count).due(client, time) == ledger.slots.contents().due(client, time)

  if count > 0 {
    charge = ledger.backlog.charges[count - 1]
    before = ledger.settled_up_to(count - 1)
    others_leave_due(ledger, client, count - 1, time, now)
    only_its_client_is_charged(before, charge, ledger.debtors.max_debt)
    slots.time_passes(before, charge.tick, time)
    slots.time_passes(charged(before, charge), charge.tick, time)
  }
}

proof fn charge_is_next(ledger: Ledger, at: Int, now: Int) {
  require ledger.is_in_step(now), 0 <= at < ledger.backlog.size

  spec charge = ledger.backlog.charges[at]
  claim can_take(ledger.settled_up_to(at), charge, ledger.debtors.max_debt) and charge.tick <= now
  claim ledger.settled_up_to(at + 1) == charged(ledger.settled_up_to(at), charge)
}

proof fn slots_are_readable(ledger: Ledger, now: Int) {
  require ledger.is_in_step(now)
  claim ledger.slots.remembers(now) and ledger.slots.contents().is_sound(now)

  if ledger.backlog.size > 0 {
    slots.time_passes(ledger.slots.contents(), ledger.backlog.charges[0].tick, now)
  }
}

proof fn uncharged_is_settled(ledger: Ledger, client: u64, now: Int) {
  require ledger.is_in_step(now)
  require not ledger.backlog.has_mark(ledger.slots.contents().first_pair(client))
    or every at in 0..ledger.backlog.size { ledger.backlog.charges[at].client != client }

  claim ledger.slots.remembers(now) and ledger.slots.contents().is_sound(now)
  claim ledger.settled().due(client, now) == ledger.slots.contents().due(client, now)

  slots_are_readable(ledger, now)

  others_leave_due(ledger, client, ledger.backlog.size, now, now)
}

proof fn charge_adds_to_slot(ledger: Ledger, at: Int, now: Int) {
  require ledger.is_in_step(now), 0 <= at < ledger.backlog.size

  spec charge = ledger.backlog.charges[at]
  spec contents = ledger.slots.contents()
  spec full_at = contents.due(charge.client, charge.tick) + charge.price
  claim ledger.slots.remembers(charge.tick) and contents.is_sound(charge.tick)
  claim ledger.settled_up_to(at).due(charge.client, charge.tick) + charge.price == full_at
  claim full_at <= charge.tick + ledger.debtors.max_debt
  claim ledger.settled().due(charge.client, now) == max(full_at, now)

  unfold ledger.is_waiting(at, now)
  charge_is_next(ledger, 0, now)
  slots.time_passes(contents, ledger.backlog.charges[0].tick, charge.tick)
  others_leave_due(ledger, charge.client, at, charge.tick, now)
}

proof fn charge_is_counted(ledger: Ledger, at: Int, now: Int) {
  require ledger.is_in_step(now), 0 <= at < ledger.backlog.size

  spec charge = ledger.backlog.charges[at]
  claim ledger.settled_up_to(at + 1).load(now)
    == ledger.settled_up_to(at).load(now) + Int(
      ledger.slots.contents().due(charge.client, now) == now
        and ledger.settled().due(charge.client, now) > now
    )

  before = ledger.settled_up_to(at)
  charge_is_next(ledger, at, now)
  charge_adds_to_slot(ledger, at, now)
  full_at = before.due(charge.client, charge.tick) + charge.price
  slots.only_it_is_counted(before, charge.client, full_at, charge.tick, now)
}

// Making a ledger for slots that hold debts.

// Whether the index is wrong about nobody, and knows of the debts before this lane of this bucket.
spec fn is_indexed_up_to(
  debtors: Debtors,
  contents: Contents,
  index: Int,
  lane: Int,
  now: Int,
) -> Bool {
  (every client: u64 { debtors.is_exact(client, contents.due(client, now), now) })
    and every at in 0..contents.buckets.size, k in 0..bucket_size {
      client = contents.buckets[at].clients[k]
      if (at < index or (at == index and k < lane)) and contents.buckets[at].full_at[k] > now {
        debtors.is_complete(client, contents.due(client, now), now)
      }
    }
}

proof fn indexing_goes_on(
  before: Debtors,
  after: Debtors,
  contents: Contents,
  index: Int,
  lane: Lane,
  now: Now,
) {
  require contents.is_sound(now), 0 <= index < contents.buckets.size

  spec client = contents.buckets[index].clients[lane]
  spec full_at = contents.buckets[index].full_at[lane]

  require is_indexed_up_to(before, contents, index, lane, now), full_at > now
  require after.has_recorded(before, client, full_at, now),
    after.max_light_debt == before.max_light_debt

  claim is_indexed_up_to(after, contents, index, lane + 1, now)

  slots.occupant_is_due(contents, index, lane, now)
}
