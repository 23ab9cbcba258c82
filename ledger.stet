// What every client owes. That's the buckets, and two small things that save waiting for them: the
// index of heavy debtors, and the backlog of charges. This module keeps the three in step.

part proofs/ledger

import ./backlog { Backlog, Charge }
import ./buckets { Lane, bucket_size }
import ./debtors { Debtors, Standing }
import ./pace { Debt, Now }
import ./slots { Capacity, Contents, Slot, Slots }

pub type Ledger {
  // These two leave out the backlog, so they may be behind for a client whose bucket is marked.
  pub readonly slots: Slots,
  pub readonly debtors: Debtors,
  pub readonly backlog: Backlog,
} where backlog.pairs == slots.pairs

pub fn Ledger.new(capacity: Capacity, max_debt: Debt, max_light_debt: Debt, seed: u64) -> Ledger {
  claim result.is_in_step(0) and result.settled().is_new(capacity, seed)
  claim result.debtors.max_debt == max_debt and result.debtors.max_light_debt == max_light_debt

  empty = Slots.new(capacity, max_debt, seed)
  Ledger {
    backlog: Backlog.new(empty.pairs),
    slots: empty,
    debtors: Debtors.new(capacity, max_debt, max_light_debt, seed),
  }
}

// Returns a ledger for slots that already hold debts, with an index and marks to match.
pub simd fn Ledger.of(take filled: Slots, take debtors: Debtors, now: Now) -> Ledger {
  spec contents = (old filled).contents()
  proved require filled.remembers(now), debtors.max_debt <= filled.max_debt()
  proved require contents.is_sound(now), contents.is_all_due_by(now + debtors.max_debt)
  proved require every client: u64 { debtors.recorded(client) == 0 }

  claim never panics
  claim result.is_in_step(now) and result.settled() == contents
  claim result.debtors.max_debt == old debtors.max_debt
  claim result.debtors.max_light_debt == old debtors.max_light_debt

  record_all(edit debtors, filled, now)
  Ledger { backlog: marks_for(filled, now), slots: filled, debtors }
}

// Tells an empty index of every debt.
inline fn record_all(edit debtors: Debtors, filled: Slots, now: Now) {
  spec contents = filled.contents()
  spec before = old debtors
  proved require filled.remembers(now), every client: u64 { before.recorded(client) == 0 }
  proved require contents.is_sound(now), contents.is_all_due_by(now + before.max_debt)

  claim debtors.max_debt == before.max_debt and debtors.max_light_debt == before.max_light_debt
  claim is_indexed_up_to(debtors, contents, contents.buckets.size, 0, now)

  for index in 0..2 * filled.pairs {
    invariant is_indexed_up_to(debtors, contents, index, 0, now)

    bucket = filled.bucket(index)
    for lane in 0..bucket_size {
      invariant is_indexed_up_to(debtors, contents, index, lane, now)

      if bucket.full_at[lane] <= now { continue }

      spec earlier = debtors
      proof slots.tick_is_bounded(contents, index, lane, now + before.max_debt)
      debtors.record(bucket.clients[lane], bucket.full_at[lane], now)
      proof indexing_goes_on(earlier, debtors, contents, index, lane, now)
    }
  }
}

// Returns an empty backlog that has a mark for each first bucket that's full.
inline fn marks_for(filled: Slots, now: Now) -> Backlog {
  proved require filled.remembers(now)
  claim result.size == 0 and result.pairs == filled.pairs
  claim every pair in 0..filled.pairs {
    result.has_mark(pair) or filled.contents().has_vacancy(pair, now)
  }

  var backlog = Backlog.new(filled.pairs)
  for pair in 0..filled.pairs {
    invariant every done in 0..pair {
      backlog.has_mark(done) or filled.contents().has_vacancy(done, now)
    }

    if filled.count_in(2 * pair, now) == bucket_size { backlog.mark(pair) }
  }

  backlog
}

// Returns what the index knows of a client.
pub inline fn Ledger.standing(self, client: u64, now: Now) -> Standing {
  proved require @is_in_step(now)
  claim @is_standing(result, client, now)

  @debtors.standing(client, now)
}

// Returns the tick when a client's allowance will be full, which is now if it owes nothing. It
// counts a charge that's in the backlog, and leaves it there.
pub inline fn Ledger.due(self, client: u64, now: Now) -> Int {
  proved require @is_in_step(now)
  claim never panics
  claim result == @settled().due(client, now)

  at = @backlog.find(client, @slots.first_pair(client)) else {
    proof uncharged_is_settled(self, client, now)
    return @slots.due(client, now)
  }

  max(@due_after(at, proof_only(now)), now)
}

// Returns how many clients owe time, including those whose only debt is still in the backlog.
pub inline fn Ledger.count(self, now: Now) -> Int {
  proved require @is_in_step(now)
  claim never panics
  claim result == @settled().load(now)

  proof slots_are_readable(self, now)
  var count = @slots.count(now)
  for at in 0..@backlog.size {
    // It's what the slots' count would be, with the charges before this one in them.
    invariant count == @settled_up_to(at).load(now)

    proof charge_is_counted(self, at, now)
    client = @backlog.charges[at].client
    count += Int(@slots.due(client, now) == now and @due_after(at, proof_only(now)) > now)
  }

  count
}

// Returns the tick that a charge in the backlog will leave in its client's slot.
inline fn Ledger.due_after(self, at: Size, now: ProofOnly<Int>) -> Int {
  require at < @backlog.size
  proved require @is_in_step(now)
  claim never panics
  claim max(result, now) == @settled().due(@backlog.charges[at].client, now)

  charge = @backlog.charges[at]
  proof charge_adds_to_slot(self, at, now)
  @slots.due(charge.client, charge.tick).checked_add(charge.price)
    else panic("a granted charge is within the burst")
}

// Grants a charge without reading the buckets, if the index says that the client can afford it.
// Returns false, and does nothing, if the client may have no slot or an earlier charge is waiting.
pub inline fn Ledger.try_defer(edit self, charge: Charge, standing: Standing) -> Bool {
  spec before = old self
  proved require before.is_in_step(charge.tick),
    before.is_standing(standing, charge.client, charge.tick)
  proved require match standing {
    :heavy(full_at) => full_at + charge.price <= charge.tick + before.debtors.max_debt
    :light => before.debtors.max_light_debt + charge.price <= before.debtors.max_debt
    :unknown => false
  }

  claim never panics
  claim result or identical(self, before)
  claim @is_in_step(charge.tick) and @has_limits_of(before)
  claim if result {
    can_take(before.settled(), charge, @debtors.max_debt)
      and @settled() == charged(before.settled(), charge)
  }

  pair = @slots.first_pair(charge.client)
  if @backlog.is_marked(pair) { return false }

  proof unmarked_has_room(self, charge.client, charge.tick)
  @slots.prefetch(charge.client)
  if @backlog.is_full() { @settle(proof_only(charge.tick)) }
  spec ready = self
  @backlog.push(charge, pair)

  // The index hears of a heavy debtor's charge ahead of the buckets, since its next request may be
  // refused from there.
  if standing is :heavy(full_at) {
    @debtors.record(charge.client, full_at + charge.price, charge.tick)
  }

  proof deferring_keeps_step(ready, self, charge)
  true
}

// Puts the backlog in the buckets. Each charge goes in as of its own time, and in order, so the
// buckets end up just as if it hadn't waited. `now` is the table's tick, which only the proof
// needs.
pub simd fn Ledger.settle(edit self, now: ProofOnly<Int>) {
  spec before = old self
  proved require before.is_in_step(now)

  claim never panics
  claim @backlog.size == 0 and @settled() == before.settled()
  claim @is_in_step(now) and @has_limits_of(before)

  for at in 0..@backlog.size {
    // The charges before this one are in, and the index and the marks agree with the end result.
    invariant @is_settling(before, at, now)

    charge = @backlog.charges[at]
    spec earlier = self
    proof next_charge_fits(before, earlier, at, now)
    slot = @slots.find(charge.client, charge.tick) else panic("a granted charge has a slot")
    proof slots.place_has_due(@slots.contents(), slot, charge.client, charge.tick)
    full_at = max(@slots.full_at(slot), charge.tick).checked_add(charge.price)
      else panic("a granted charge is within the burst")
    @store(slot, charge.client, full_at, charge.tick)
    proof settling_goes_on(before, earlier, self, at, full_at, now)
  }

  @backlog.clear()
}

// Writes a client's timestamp in the slot that was found for it.
pub inline fn Ledger.store(edit self, slot: Slot, client: u64, full_at: Int, now: Now) {
  spec before = old self
  proved require before.slots.has(slot), before.slots.contents().is_place_for(slot, client, now)
  proved require before.slots.remembers(now)
  proved require full_at - now <= before.debtors.max_debt <= before.slots.max_debt()
  require full_at >= now

  claim never panics
  claim @has_stored(before, client, full_at, now)

  @slots.store(slot, client, full_at, now)
  @debtors.record(client, full_at, now)
  pair = @slots.first_pair(client)
  if slot.fills_first { @backlog.mark(pair) } else { @backlog.unmark(pair) }
}

// Writes an earlier timestamp for a client who owes time, in the slot that it has.
pub inline fn Ledger.lower(edit self, slot: Slot, client: u64, full_at: Int, now: Now) {
  spec before = old self
  spec contents = before.settled()
  proved require before.is_in_step(now), before.backlog.size == 0
  proved require before.slots.has(slot), contents.is_place_for(slot, client, now)
  proved require now < contents.due(client, now), full_at <= contents.due(client, now)
  require full_at >= now

  claim never panics
  claim @is_in_step(now) and @has_limits_of(before)
  claim @settled() == contents.with_due(client, full_at, now)

  proof lower_tick_fits(before, client, now)
  @debtors.forget(client)
  spec forgotten = self
  @store(slot, client, full_at, now)
  proof lowering_keeps_step(before, forgotten, self, client, full_at, now)
}

// These are for claims, and are never compiled.

// The buckets as they will be once the backlog is in them.
pub spec fn Ledger.settled(self) -> Contents { @settled_up_to(@backlog.size) }

spec fn Ledger.settled_up_to(self, count: Int) -> Contents {
  require 0 <= count <= @backlog.size

  charged_in_turn(@slots.contents(), @backlog.charges, count)
}

spec fn charged_in_turn(start: Contents, charges: [Charge], count: Int) -> Contents {
  opaque

  require 0 <= count <= charges.size
  claim result.pairs == start.pairs and result.seed == start.seed
  claim count > 0 or result == start

  if count == 0 { return start }
  charged(charged_in_turn(start, charges, count - 1), charges[count - 1])
}

pub spec fn charged(before: Contents, charge: Charge) -> Contents {
  full_at = before.due(charge.client, charge.tick) + charge.price
  before.with_due(charge.client, min(full_at, Int.max_value()), charge.tick)
}

// Whether a charge has a slot, and leaves its client within the burst.
pub spec fn can_take(contents: Contents, charge: Charge, max_debt: Int) -> Bool {
  contents.is_sound(charge.tick)
    and not contents.is_crowded_out(charge.client, charge.tick)
    and contents.due(charge.client, charge.tick) + charge.price <= charge.tick + max_debt
}

// What the ledger keeps true between calls. `now` is the tick of the table's clock, or a later one.
pub spec fn Ledger.is_in_step(self, now: Int) -> Bool {
  opaque

  settled = @settled()
  now >= 0
    and @slots.remembers(now)
    and @debtors.max_debt <= @slots.max_debt()
    and settled.is_sound(now)
    and settled.is_all_due_by(now + @debtors.max_debt)
    and @index_agrees(settled, 0, now)
    and @marks_agree(settled, now)
    and every at in 0..@backlog.size { @is_waiting(at, now) }
}

// The index is never wrong about a heavy debt. It knows of each one too, unless the client has a
// charge that's still to be settled, at or after `next`.
spec fn Ledger.index_agrees(self, settled: Contents, next: Int, now: Int) -> Bool {
  require next >= 0

  every client: u64 {
    @debtors.is_exact(client, settled.due(client, now), now)
      and (@debtors.is_complete(client, settled.due(client, now), now)
        or any at in next..@backlog.size { @backlog.charges[at].client == client })
  }
}

// A first bucket that isn't marked has a vacant slot.
spec fn Ledger.marks_agree(self, settled: Contents, now: Int) -> Bool {
  every pair in 0..@backlog.pairs { @backlog.has_mark(pair) or settled.has_vacancy(pair, now) }
}

// A charge in the backlog has its bucket marked, is in order of time, and will fit when its turn
// comes. It's its client's only one, and no later one changes that client's debt or first bucket.
spec fn Ledger.is_waiting(self, at: Int, now: Int) -> Bool {
  opaque

  require 0 <= at < @backlog.size

  charge = @backlog.charges[at]
  before = @settled_up_to(at)
  after = charged(before, charge)
  settled = @settled()
  first = settled.first(charge.client)
  @backlog.has_mark(settled.first_pair(charge.client))
    and @slots.remembers(charge.tick)
    and charge.tick <= now
    and (every earlier in 0..at {
      @backlog.charges[earlier].tick <= charge.tick
        and @backlog.charges[earlier].client != charge.client
    })
    and can_take(before, charge, @debtors.max_debt)
    and settled.due(charge.client, now)
      == max(before.due(charge.client, charge.tick) + charge.price, now)
    and settled.buckets[first] == after.buckets[first]
}

// Whether the index's answer is true of the settled buckets. A light one needn't be if the client's
// bucket is marked.
pub spec fn Ledger.is_standing(self, standing: Standing, client: u64, now: Int) -> Bool {
  due = @settled().due(client, now)
  match standing {
    :heavy(full_at) => full_at == due and due > now + @debtors.max_light_debt
    :light =>
      due <= now + @debtors.max_light_debt or @backlog.has_mark(@settled().first_pair(client))
    :unknown => true
  }
}

pub spec fn Ledger.has_limits_of(self, before: Ledger) -> Bool {
  @debtors.max_debt == before.debtors.max_debt
    and @debtors.max_light_debt == before.debtors.max_light_debt
    and @slots.max_debt() == before.slots.max_debt()
}

// All that changes when a client's tick is written in its place.
pub spec fn Ledger.has_stored(self, before: Ledger, client: u64, full_at: Int, now: Int) -> Bool {
  require 0 <= full_at <= Int.max_value()

  contents = @slots.contents()
  pair = contents.first_pair(client)
  contents == before.slots.contents().with_due(client, full_at, now)
    and @slots.remembers(now)
    and @has_limits_of(before)
    and @backlog.size == before.backlog.size
    and @backlog.charges == before.backlog.charges
    and @backlog.has_other_marks_of(before.backlog, pair)
    and (@backlog.has_mark(pair) or contents.has_vacancy(pair, now))
    and @debtors.has_recorded(before.debtors, client, full_at, now)
}
