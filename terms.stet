// The definitions that the table's claims are written in. None of this is compiled.
part of ratetable

// The table's time. An earlier one counts as this.
spec fn RateTable.clock(self) -> Micros { @timeline.clock }

// The tick that a time counts as.
pub spec fn RateTable.tick_at(self, now: Int) -> Int { max(@clock(), now) * @pace.ticks_per_micro }

// The tick at which a client's allowance will be full.
spec fn RateTable.due_at(self, client: u64, now: Int) -> Int {
  @ledger.settled().due(client, @tick_at(now))
}

// How many ticks a client's allowance needs to be full again.
pub spec fn RateTable.debt(self, client: u64, now: Int) -> Int {
  @ledger.settled().due(client, @tick_at(now)) - @tick_at(now)
}

pub spec fn RateTable.can_afford(self, client: u64, cost: Int, now: Int) -> Bool {
  @debt(client, now) + cost * @pace.ticks_per_unit <= @pace.burst * @pace.ticks_per_unit
}

// Whether these are the most whole units that a client can afford, and the time until it owes none.
pub spec fn RateTable.has_left(self, client: u64, left: Allowance, now: Int) -> Bool {
  full_at = now + left.full_in.micros()
  0 <= left.units <= @pace.burst
    and @can_afford(client, left.units, now)
    and not @can_afford(client, left.units + 1, now)
    and if @debt(client, now) == 0 {
      left.full_in == 0s
    } else {
      left.full_in > 0s and @debt(client, full_at) == 0 and @debt(client, full_at - 1) > 0
    }
}

// Whether every slot in the client's two buckets holds a client who still owes time.
pub spec fn RateTable.has_no_vacancy(self, client: u64, now: Int) -> Bool {
  @ledger.settled().is_all_occupied(client, @tick_at(now))
}

// Whether clients have the buckets that they would in a new table with this capacity and seed.
pub spec fn RateTable.has_layout(self, capacity: Capacity, seed: u64) -> Bool {
  @ledger.settled().has_layout(capacity, seed)
}

// Whether clients have the same buckets in both tables.
pub spec fn RateTable.has_layout_of(self, other: RateTable) -> Bool {
  @ledger.settled().pairs == other.ledger.settled().pairs
    and @ledger.settled().seed == other.ledger.settled().seed
}

// Whether the table has the pace, the capacity and the buckets that a new one would.
spec fn RateTable.has_settings(self, limit: Limit, capacity: Capacity, seed: u64) -> Bool {
  Pace.new(limit) returns rate
    and identical(@pace, rate)
    and @capacity == capacity
    and @has_layout(capacity, seed)
}

spec fn RateTable.has_settings_of(self, other: RateTable) -> Bool {
  identical(@pace, other.pace) and @capacity == other.capacity and @has_layout_of(other)
}

// Whether each client owes the units that it did, up to this table's burst.
spec fn RateTable.owes_same_units_as(self, before: RateTable, now: Int) -> Bool {
  every client: u64 {
    @pace.is_same_units(@debt(client, now), before.pace, before.debt(client, now))
  }
}

// Whether the timeline has moved on for a request or a give-back at this time.
spec fn RateTable.has_advanced(self, before: RateTable, now: Int) -> Bool {
  @clock() == max(before.clock(), now)
    and @timeline.give_back_cutoff == max(before.timeline.give_back_cutoff, now)
    and identical(@timeline.past, before.timeline.past)
}

// Whether it has moved on for a change at this time. It remembers the old limit just if that
// counts.
spec fn RateTable.has_recorded_change(self, before: RateTable, now: Int) -> Bool {
  (was, past) = (before.timeline, @timeline.past)
  @clock() == max(was.clock, now)
    and if before.would_count(@pace, now) {
      identical(past.pace, before.pace)
        and past.ended_at == @clock()
        and past.next_burst == @pace.burst
        and past.cutoffs.previous == was.past.cutoffs.last
        and past.cutoffs.last == was.give_back_cutoff
        and @timeline.give_back_cutoff == max(was.give_back_cutoff, now)
    } else {
      identical(past, was.past) and @timeline.give_back_cutoff == was.give_back_cutoff
    }
}

// Whether a change to this pace would count, by setting another rate or by forgiving a debt.
spec fn RateTable.would_count(self, next: Pace, now: Int) -> Bool {
  not next.is_same_rate(@pace)
    or not every client: u64 { @debt(client, now) <= next.burst * @pace.ticks_per_unit }
}

// The client in each occupied slot.
pub spec fn RateTable.debtors(self, now: Int) -> [u64] {
  @ledger.settled().occupants(@tick_at(now), @ledger.settled().buckets.size)
}

// All that decides the table's answers. The index, the marks and the bases aren't part of it.
internal spec fn RateTable.state(self) -> State {
  State {
    pace: @pace,
    capacity: @capacity,
    clock: @clock(),
    give_back_cutoff: @timeline.give_back_cutoff,
    contents: @ledger.settled(),
    past: @timeline.past,
  }
}
