// The main promise, that no client gets more than its rate plus its burst.
//
// `units_granted` is the promise as SPEC.md gives it. `units_kept` adds give-backs, and earlier
// limits. Neither implies the other, since the first picks out requests by their times, however
// they're mixed with earlier ones, and the second needs an unbroken run of calls.
part of ratetable

// Makes any requests of a new table, in any order of time up to `end`. Changes keep its limit, and
// give-backs are skipped. Returns how many units one client was granted at `start` or later.
fn units_granted(
  limit: Limit,
  capacity: Capacity,
  seed: u64,
  calls: [Call],
  client: u64,
  start: Micros,
  end: Micros,
) -> Int {
  require start <= end, calls.all(call => call.now() <= end)

  claim never panics

  // This says that result <= burst + rate * (end - start), without dividing.
  claim if succeeds {
    (result - limit.burst) * limit.per.micros() <= limit.units * (end - start)
  }

  var table = RateTable.new(limit, capacity, seed), granted = 0
  spec pace = table.pace
  for call in calls {
    invariant identical(table.pace, pace) and table.clock() <= end and granted >= 0

    // Every unit that was granted has pushed the client's timestamp further past the start.
    invariant granted * pace.ticks_per_unit + start * pace.ticks_per_micro
      <= max(table.due_at(client, 0), start * pace.ticks_per_micro)

    match call {
      :request(request) => if make_request(edit table, request, client) and request.now >= start {
        proof debt_is_within_burst(table, client, 0)
        granted += request.cost
      }
      :give_back(_) => {}
      :change(change) => keep_limit(edit table, limit, change, client, 0)
    }
  }

  // The timestamp is never more than a burst ahead of the clock.
  proof debt_is_within_burst(table, client, 0)
  prove (granted - pace.burst) * pace.ticks_per_unit <= (end - start) * pace.ticks_per_micro
  granted
}

// Takes a new table through any history, and then through a stretch of calls under one limit, whose
// times are from `start` to `end` in any order. Returns how many units one client was granted in
// that stretch and didn't give back. It may give back requests from the history too.
fn units_kept(
  first_limit: Limit,
  capacity: Capacity,
  seed: u64,
  history: [Call],
  limit: Limit,
  stretch: [Call],
  client: u64,
  start: Micros,
  end: Micros,
) -> Int {
  require start <= end, history.all(call => call.now() <= end)
  require stretch.all(call => start <= call.now() <= end)

  claim if succeeds {
    (result - limit.burst) * limit.per.micros() <= limit.units * (end - start)
  }

  var table = RateTable.new(first_limit, capacity, seed), open = List<Grant>()
  for call in history {
    invariant table.covers(client, open, table.clock(), 0) and table.clock() <= end

    match call {
      :request(request) => open_request(edit table, edit open, client, request)
      :give_back(back) => {
        clock = table.timeline.clock
        close_request(edit table, edit open, client, back, clock, 0)

        // The give-back may have moved the table's time on.
        proof cover_lasts(table, client, open, clock, table.clock())
      }
      :change(change) => change_limit(edit table, open, client, change)
    }
  }

  // Only a stretch under the limit that the history ended with is counted.
  rate = Pace.new(limit)
  if table.pace != rate { return 0 }

  since = max(table.timeline.clock, start)
  proof cover_lasts(table, client, open, table.clock(), since)
  var recent = List<Grant>(), kept = 0
  for call in stretch {
    invariant identical(table.pace, rate)
      and max(table.clock(), start) >= since
      and table.clock() <= end
    invariant table.covers(client, open, since, kept) and kept >= recent.sum(grant => grant.cost)

    match call {
      :request(request) => if keep_request(edit table, open, client, request, since, kept) {
        recent.push(Grant { cost: request.cost, at: request.now })
        kept += request.cost
      }
      :give_back(back) => if back.client == client and recent.find(back.grant()) is some(index) {
        give_back_kept(edit table, open, back, since, kept)
        recent.remove(index)
        kept -= min(back.units, back.cost)
      } else {
        close_request(edit table, edit open, client, back, since, kept)
      }
      :change(change) => keep_limit(edit table, limit, change, client, since)
    }
  }

  proof debt_is_within_burst(table, client, since)
  prove (kept - rate.burst) * rate.ticks_per_unit <= (end - start) * rate.ticks_per_micro
  kept
}
