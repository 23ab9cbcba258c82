// What every client owes. That's the buckets, and two small things that save waiting for them: the
// index of heavy debtors, and the backlog of charges. This module keeps the three in step.

import ./backlog { Backlog, Charge }
import ./debtors { Debtors, Standing }
import ./pace { Debt, Now }
import ./slots { Capacity, Contents, Slot, Slots }

pub type Ledger {
  // These two leave out the backlog, so they may be behind for a client whose bucket is marked.
  pub readonly slots: Slots,
  pub readonly debtors: Debtors,
  pub readonly backlog: Backlog,
} where backlog.pairs == slots.pairs

pub fn Ledger.new(capacity: Capacity, max_debt: Debt, max_light_debt: Debt, seed: u64) -> Ledger {
  empty = Slots.new(capacity, max_debt, seed)
  Ledger {
    backlog: Backlog.new(empty.pairs),
    slots: empty,
    debtors: Debtors.new(capacity, max_debt, max_light_debt, seed),
  }
}

// Grants a charge without reading the buckets, if the index says that the client can afford it.
// Returns false, and does nothing, if the client may have no slot or an earlier charge is waiting.
pub inline fn Ledger.try_defer(edit self, charge: Charge, standing: Standing) -> Bool {
  pair = @slots.first_pair(charge.client)
  if @backlog.is_marked(pair) { return false }

  @slots.prefetch(charge.client)
  if @backlog.is_full() { @settle() }
  @backlog.push(charge, pair)

  // The index hears of a heavy debtor's charge ahead of the buckets, since its next request may be
  // refused from there.
  if standing is :heavy(full_at) {
    @debtors.record(charge.client, full_at + charge.price, charge.tick)
  }

  true
}

// Puts the backlog in the buckets. Each charge goes in as of its own time, and in order, so the
// buckets end up just as if it hadn't waited.
pub simd fn Ledger.settle(edit self) {
  claim @backlog.size == 0

  for at in 0..@backlog.size {
    charge = @backlog.charges[at]
    slot = @slots.find(charge.client, charge.tick) else panic("a granted charge has a slot")
    full_at = max(@slots.full_at(slot), charge.tick).checked_add(charge.price)
      else panic("a granted charge is within the burst")
    @store(slot, charge.client, full_at, charge.tick)
  }

  @backlog.clear()
}

// Writes a client's timestamp in the slot that was found for it.
pub inline fn Ledger.store(edit self, slot: Slot, client: u64, full_at: Int, now: Now) {
  proved require @slots.has(slot)
  require full_at >= now

  @slots.store(slot, client, full_at, now)
  @debtors.record(client, full_at, now)
  pair = @slots.first_pair(client)
  if slot.fills_first { @backlog.mark(pair) } else { @backlog.unmark(pair) }
}

// These are for claims, and are never compiled.

// The buckets as they will be once the backlog is in them.
pub spec fn Ledger.settled(self) -> Contents { @settled_up_to(@backlog.size) }

spec fn Ledger.settled_up_to(self, count: Int) -> Contents {
  require 0 <= count <= @backlog.size

  if count == 0 { return @slots.contents() }
  charged(@settled_up_to(count - 1), @backlog.charges[count - 1])
}

pub spec fn charged(before: Contents, charge: Charge) -> Contents {
  full_at = before.due(charge.client, charge.tick) + charge.price
  before.with_due(charge.client, min(full_at, Int.max_value()), charge.tick)
}
