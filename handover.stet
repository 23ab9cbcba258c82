// What becomes of a debt when the limit changes. Its client goes on owing the same units, which are
// now counted in another pace's ticks.

import ./pace { Debt, Micros, Now, Pace }

// A change from one pace to another, at the time `clock`.
pub data Handover { from: Pace, to: Pace, clock: Micros }

// The time of the change, in the old ticks and in the new.
pub inline fn Handover.old_now(self) -> Now { @clock * @from.ticks_per_micro }
pub inline fn Handover.new_now(self) -> Now { @clock * @to.ticks_per_micro }

// Takes the old tick at which an allowance would have been full, and returns the new one.
pub inline fn Handover.carry(self, full_at: Int) -> Int {
  require full_at > @old_now()
  claim result == @carried(full_at)

  @new_now() + @carry_debt(full_at - @old_now())
}

// It's rounded up to a whole tick, and cut down to the new burst.
inline fn Handover.carry_debt(self, debt: Int) -> Debt {
  require debt >= 0
  claim result == @carried_debt(debt)

  // A number of ticks that's too large for an Int, or for a Debt, is over any burst.
  most = @to.max_debt()
  ticks = debt.mul_div(@to.ticks_per_unit, @from.ticks_per_unit, :ceiling) else return most
  new_debt = Debt.of(ticks) else return most
  min(new_debt, most)
}

// These are for claims, and are never compiled.

// What any old tick becomes. One that has passed becomes the time of the change.
pub spec fn Handover.carried(self, full_at: Int) -> Int {
  opaque

  claim @new_now() <= result <= @new_now() + @to.max_debt()
  claim (result > @new_now()) == (full_at > @old_now())

  @new_now() + @carried_debt(max(full_at - @old_now(), 0))
}

pub spec fn Handover.carried_debt(self, debt: Int) -> Int {
  opaque

  require debt >= 0
  claim 0 <= result <= @to.max_debt() and (result > 0) == (debt > 0)
  claim @to.is_same_units(result, @from, debt)

  worth = debt * @to.ticks_per_unit
  min((worth + @from.ticks_per_unit - 1) / @from.ticks_per_unit, @to.max_debt())
}
