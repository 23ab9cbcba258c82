// A change to the plain table, which shares none of the real one's arithmetic.
part of table

// Gives the table a limit, a capacity and a seed. Each client goes on owing the same units.
pub fn PlainTable.change(edit self, limit: Limit, capacity: Capacity, seed: u64, now: Micros)
    fails BadLimit | TooLargeStep | NoRoom {
  rate = Pace.new(limit)
  if capacity > 10_000_000 and capacity > 10 * @capacity { fail TooLargeStep {} }

  clock = max(@clock, now)
  old_tick = clock * @pace.ticks_per_micro
  tick = clock * rate.ticks_per_micro
  var next = Slots.new(capacity, seed)
  if next.has_layout_of(@slots) {
    next = @slots.with_ticks(old_tick, full_at => tick + same_units(full_at, old_tick, @pace, rate))
  } else {
    for (client, full_at) in @slots.in_order_of_moving() {
      if full_at <= old_tick { continue }

      slot = next.find(client, tick) else fail NoRoom {}
      next.store(slot, client, tick + same_units(full_at, old_tick, @pace, rate))
    }
  }

  counts = rate.ticks_per_micro != @pace.ticks_per_micro
    or rate.ticks_per_unit != @pace.ticks_per_unit
    or @slots.in_order_of_moving().any(((_, full_at)) => full_at > old_tick + rate.max_debt())
  ended = PastLimit {
    pace: @pace,
    ended_at: clock,
    next_burst: limit.burst,
    cutoffs: Cutoffs { previous: @past.cutoffs.last, last: @give_back_cutoff },
  }

  self = PlainTable {
    pace: rate,
    slots: next,
    capacity,
    clock,
    give_back_cutoff: if counts { max(@give_back_cutoff, now) } else { @give_back_cutoff },
    past: if counts { ended } else { @past },
  }
}

// Returns the debt at a new pace that's worth what's owed at a tick, rounded up and within a burst.
fn same_units(full_at: Int, tick: Int, from: Pace, to: Pace) -> Debt {
  owed = max(i128(full_at) - tick, 0) * to.ticks_per_unit
  Int(min((owed + from.ticks_per_unit - 1) / from.ticks_per_unit, to.max_debt()))
}
