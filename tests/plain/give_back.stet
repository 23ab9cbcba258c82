// A give-back to the plain table, which shares none of the real one's arithmetic.
part of table

// Gives back some units of a request, and returns what its client then has left.
pub fn PlainTable.give_back(
  edit self,
  client: u64,
  cost: Cost,
  requested_at: Micros,
  units: Cost,
  now: Micros,
) -> Allowance {
  clock = max(@clock, now)
  tick = clock * @pace.ticks_per_micro
  proof slots.time_passes(@slots, @clock * @pace.ticks_per_micro, tick)
  if @slots.find(client, tick) is some(slot) and @slots.full_at(slot) > tick {
    full_at = @slots.full_at(slot)
    back = @ticks_back(cost, min(requested_at, clock), units, full_at, clock)
    if back > 0 {
      @slots.store(slot, client, Int(max(full_at - back, tick)))
      @clock = clock
      @give_back_cutoff = max(@give_back_cutoff, now)
    }
  }

  @look(client, now)
}

// Returns how many ticks a request may have back, at the time `clock`.
fn PlainTable.ticks_back(
  self,
  cost: Cost,
  requested_at: Micros,
  units: Cost,
  full_at: Int,
  clock: Micros,
) -> i128 {
  claim result >= 0

  if requested_at <= @past.cutoffs.previous { return 0 }

  per_unit = i128(@pace.ticks_per_unit)
  var regained = i128(clock - requested_at) * @pace.ticks_per_micro, forgiven = i128(0)
  if requested_at <= @past.cutoffs.last {
    (from, changed_at) = (@past.pace, @past.ended_at)
    old_ticks = i128(changed_at - requested_at) * from.ticks_per_micro
    regained = (old_ticks * per_unit + from.ticks_per_unit - 1) / from.ticks_per_unit
      + (clock - changed_at) * @pace.ticks_per_micro
    if from.burst > @past.next_burst
        and full_at >= changed_at * @pace.ticks_per_micro + @past.next_burst * per_unit {
      forgiven = (from.burst - @past.next_burst) * per_unit
    }
  }

  max(min(min(units, cost) * per_unit, cost * per_unit - regained) - forgiven, 0)
}
