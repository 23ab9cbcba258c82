// That a change that doesn't count makes no difference to what a give-back takes off.
part of ratetable

// Makes the same calls of two tables that start alike, in order of time, except that only one gets
// the changes at the positions in `extras`. Returns whether every client ends up owing the same in
// both, if none of those counted. It stops at a call that another burst or capacity could have made
// the two answer differently.
fn are_uncounted_changes_harmless(
  edit one: RateTable,
  edit other: RateTable,
  calls: [Call],
  extras: [Int],
) -> ProofOnly<Bool> {
  proved require identical(one.state(), other.state())
  claim result

  var time = one.timeline.clock
  spec var none_counted = true
  for at, call in calls {
    invariant one.clock() <= time and other.clock() <= time
    invariant if none_counted { one.is_twin_of(other, time) }

    now = call.now()
    if now < time { continue }

    proof if none_counted { twins_last(one, other, time, now) }
    time = now
    match call {
      :request(request) => if not request_of_both(edit one, edit other, request) {
        return proof_only(true)
      }
      :give_back(back) => give_back_to_both(edit one, edit other, back)
      :change(change) if extras.has(at) => {
        spec before = one
        one.change(change.limit, change.capacity, change.seed, now) catch _ { continue }
        spec none_counted = none_counted and not before.would_count(one.pace, now)
        prove if none_counted {
          every client: u64 { one.debt(client, now) == before.debt(client, now) }
        }
      }
      :change(change) => if not change_both(edit one, edit other, change) {
        return proof_only(true)
      }
    }
  }

  proof_only(
    not none_counted or every client: u64 { one.debt(client, time) == other.debt(client, time) }
  )
}

// Whether two tables agree on all that a give-back depends on.
spec fn RateTable.is_twin_of(self, other: RateTable, now: Int) -> Bool {
  @pace.is_same_rate(other.pace)
    and identical(@timeline.past, other.timeline.past)
    and @timeline.give_back_cutoff == other.timeline.give_back_cutoff
    and every client: u64 { @debt(client, now) == other.debt(client, now) }
}

proof fn twins_last(one: RateTable, other: RateTable, since: Micros, now: Micros) {
  require one.is_twin_of(other, since), max(one.clock(), other.clock()) <= since <= now
  claim one.is_twin_of(other, now)

  slots.time_passes(one.ledger.settled(), one.tick_at(since), one.tick_at(now))
  slots.time_passes(other.ledger.settled(), other.tick_at(since), other.tick_at(now))
}

// Returns false if only one of them admits it.
fn request_of_both(edit one: RateTable, edit other: RateTable, request: Request) -> Bool {
  spec were_twins = (old one).is_twin_of(old other, request.now)
  proved require max(one.clock(), other.clock()) <= request.now
  claim max(one.clock(), other.clock()) <= request.now
  claim if were_twins and result { one.is_twin_of(other, request.now) }

  first = one.request(request.client, request.cost, request.now)
  second = other.request(request.client, request.cost, request.now)
  (first is :proceed) == (second is :proceed)
}

fn give_back_to_both(edit one: RateTable, edit other: RateTable, back: GiveBack) {
  spec were_twins = (old one).is_twin_of(old other, back.now)
  proved require max(one.clock(), other.clock()) <= back.now
  claim max(one.clock(), other.clock()) <= back.now
  claim if were_twins { one.is_twin_of(other, back.now) }

  proof if were_twins {
    refund.burst_is_ignored(
      Refund { cost: back.cost, requested_at: back.requested_at, units: back.units },
      one.pace,
      other.pace,
      one.timeline.past,
      one.due_at(back.client, back.now),
      one.tick_at(back.now),
    )
  }

  _ = one.give_back(back.client, back.cost, back.requested_at, back.units, back.now)
  _ = other.give_back(back.client, back.cost, back.requested_at, back.units, back.now)
}

// Returns false if it's refused, or if the two would each have their own drop in the burst.
fn change_both(edit one: RateTable, edit other: RateTable, change: Change) -> Bool {
  spec was = old one
  spec other_was = old other
  spec were_twins = was.is_twin_of(other_was, change.now)
  proved require max(one.clock(), other.clock()) <= change.now
  claim max(one.clock(), other.clock()) <= change.now
  claim if were_twins and result { one.is_twin_of(other, change.now) }

  if one.pace.burst != other.pace.burst { return false }

  one.change(change.limit, change.capacity, change.seed, change.now) catch _ { return false }
  other.change(change.limit, change.capacity, change.seed, change.now) catch _ { return false }
  prove if were_twins {
    every client: u64 {
      one.debt(client, change.now) == other.debt(client, change.now)
    }
  }

  true
}
