// Changes running tables, through the calls that a user has.
import random
import ratetable { BadLimit, Limit, NoRoom, RateTable, TooLargeStep }
import ./helpers { left, new_table, per_second, second, small_table }

test "a client recovers at the old rate up to a change, and at the new rate from then" {
  var table = new_table()
  expect table.request(1, 8, 0) == :proceed
  table.change(per_second(2, 20), 1000, 0, 2 * second)
  expect table.look(1, 2 * second) == left(14, 3s)
  expect table.look(1, second) == left(14, 4s)
  expect table.request(1, 15, 2 * second) == :wait(500ms)
  expect table.look(2, 2 * second) == left(20, 0s)
}

test "a client who owes more than the new burst owes just that burst" {
  var table = new_table()
  expect table.request(1, 8, 0) == :proceed
  expect table.request(2, 3, 0) == :proceed
  table.change(Limit { units: 1, per: 2s, burst: 4 }, 1000, 0, 2 * second)
  expect table.look(1, 2 * second) == left(0, 8s)
  expect table.look(2, 2 * second) == left(3, 2s)
  expect table.request(1, 1, 2 * second) == :wait(2s)
  expect table.request(1, 5, 2 * second) == :over_burst
}

test "a fraction of a unit is still owed after a change" {
  var table = RateTable.new(per_second(3, 3), 1000, 0)
  expect table.request(1, 1, 0) == :proceed
  table.change(per_second(7, 3), 1000, 0, 200_000)
  expect table.look(1, 200_000) == left(2, 57_143us)
  expect table.request(1, 3, 200_000) == :wait(57_143us)
}

test "a full table stays full under a new rate, and has room at a new capacity" {
  var table = small_table(1, 2)
  for client in 1..=16 { expect table.request(u64(client), 2, 0) == :proceed }
  expect table.count(0) == 16
  expect table.request(17, 1, 0) == :full(2s)
  expect table.look(17, 0) == left(2, 0s)

  slower = Limit { units: 1, per: 2s, burst: 2 }
  table.change(slower, 1, 0, 0)
  expect table.request(17, 1, 0) == :full(4s)

  table.change(slower, 1000, 0x5eed, 0)
  expect table.request(17, 1, 0) == :proceed
  for client in 1..=16 { expect table.request(u64(client), 1, 0) == :wait(2s) }
}

test "a change is refused for its limit, or else for room, and then lets no time pass" {
  limit = per_second(1, 4)
  var table = RateTable.new(limit, 1000, 0)
  for client in 1..=16 { expect table.request(u64(client), 4, 0) == :proceed }
  expect table.request(17, 2, 0) == :proceed

  expect table.change(limit, 1, 0, 1_500_000) fails NoRoom {}
  expect table.change(per_second(0, 4), 1, 0, 1_500_000) fails BadLimit.not_positive
  expect table.change(per_second(1_000_000_001, 4), 1, 0, 1_500_000) fails BadLimit.too_fast
  expect table.change(per_second(1, 1 << 40), 1, 0, 1_500_000) fails BadLimit.too_slow
  expect table.request(1, 1, 0) == :wait(1s)

  table.change(limit, 1, 0, 2 * second)
  expect table.count(2 * second) == 16
}

test "a change at an early time counts as being at the last admitted one" {
  var table = new_table()
  expect table.request(1, 8, 0) == :proceed
  expect table.request(2, 1, 2 * second) == :proceed
  table.change(per_second(2, 10), 1000, 0, 0)
  expect table.look(1, 2 * second) == left(4, 3s)
}

test "more room doesn't give a client a second burst" {
  var table = RateTable.new(per_second(1, 1000), 1000, 0)
  expect table.request(1, 1000, 0) == :proceed
  table.change(per_second(1, 1000), 2000, each(0, 1), 0)
  expect table.request(1, 1, 0) == :wait(1s)
}

// Every slot is taken, so these clients wouldn't all fit again if they were placed afresh.
fn flooded_table(limit: Limit, seed: u64) -> RateTable {
  var table = RateTable.new(limit, 200, seed)
  for client in 0..2000 { _ = table.request(u64(client), 1 + client % 3, client) }
  expect table.count(0) == 320
  table
}

test "with the same capacity and seed, a change is never refused, however full the table is" {
  seed = u64(each(0..4))
  var table = flooded_table(per_second(1, 3), seed)
  units = List.filled_by(2000, client => table.look(u64(client), 2000).units)

  // The first of these needs wide timestamps, and the second doesn't.
  for per in [24h, 1ms] {
    table.change(Limit { units: 1, per, burst: 3 }, 200, seed, 2000)
    expect table.count(2000) == 320
    expect List.filled_by(2000, client => table.look(u64(client), 2000).units) == units
    expect table.request(2000, 1, 2000) is :full(_)
  }
}

test "a smaller capacity that needs the same buckets isn't refused either" {
  limit = per_second(1, 10)
  var table = RateTable.new(limit, 200, 1)
  for client in 1..=2000 { _ = table.request(u64(client), 1, 0) }
  expect table.count(0) == 320
  expect table.change(limit, 190, 1, 0) fails NoRoom {}
  table.change(limit, 191, 1, 0)
  expect table.count(0) == 320
}

test "a change to the same settings makes no difference to any answer from its time on" {
  limit = Limit { units: 7, per: 10s, burst: 3 }
  start = each(2000, 1_500_000, 3 * second)
  var changed = flooded_table(limit, 1), unchanged = flooded_table(limit, 1)
  var rng = random.new(start)
  changed.change(limit, 200, 1, start)
  for n in 0..3000 {
    (client, cost, now) = (u64(rng.below(2000)), rng.below(4), start + rng.between(0, n * 1000))
    expect changed.look(client, now) == unchanged.look(client, now)
    expect changed.request(client, cost, now) == unchanged.request(client, cost, now)
  }
}

test "a change to over ten million and over ten times the capacity is refused" {
  limit = per_second(1, 10)
  var table = RateTable.new(limit, 1000, 0)
  expect table.request(1, 5, 0) == :proceed
  for capacity in [2_000_000_000, 10_000_001, 1 << 32] {
    expect table.change(limit, capacity, 0, 60 * second) fails TooLargeStep {}
  }

  expect table.change(per_second(1, 0), 2_000_000_000, 0, 60 * second) fails BadLimit.not_positive
  expect table.look(1, 0) == left(5, 5s)
  table.change(limit, 10_000_000, 0, 0)
  expect table.look(1, 0) == left(5, 5s)
}

test "a step is measured from the capacity that the table has now" {
  limit = per_second(1, 10)
  var table = RateTable.new(limit, 2_000_000, 0)
  expect table.change(limit, 20_000_001, 0, 0) fails TooLargeStep {}
  table.change(limit, 20_000_000, 0, 0)
  table.change(limit, 1000, 0, 0)
  expect table.change(limit, 20_000_000, 0, 0) fails TooLargeStep {}
}

test "a step is measured from the exact capacity, even if another has the same buckets" {
  limit = per_second(1, 10)
  var table = RateTable.new(limit, 2_000_000, 0)
  table.change(limit, 1_999_991, 0, 0)
  expect table.change(limit, 19_999_911, 0, 0) fails TooLargeStep {}
}

expect "{TooLargeStep {}}".contains("too large a step")
