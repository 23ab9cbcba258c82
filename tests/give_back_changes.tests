// Gives back units of requests that were made before a change, or at the time of one.
import ratetable { Limit, RateTable }
import ./helpers { left, new_table, per_second, second, small_table }

// A change counts just if it sets another rate or forgives somebody.

test "units come back after a change that keeps the limit, and the give-back moves the time" {
  var table = new_table()
  expect table.request(1, 8, 0) == :proceed
  table.change(per_second(1, 10), 2000, 1, second)
  expect table.give_back(1, 8, 0, 3, 2 * second) == left(7, 3s)
  expect table.request(1, 7, second) == :proceed
}

test "refused changes, and those that keep the limit, don't count as changes of the limit" {
  var table = new_table()
  expect table.request(1, 8, 0) == :proceed
  table.change(per_second(2, 10), 1000, 0, second)
  table.change(Limit { units: 4, per: 2s, burst: 10 }, 2000, 1, second)
  expect table.change(per_second(0, 10), 1000, 0, second) fails :not_positive
  expect table.give_back(1, 8, 0, 3, second) == left(6, 2s)
}

test "a change counts for everyone if it forgives any client a microsecond" {
  var table = new_table()
  expect table.request(1, 6, 0) == :proceed

  // This charge is still in the backlog when the burst is lowered.
  expect table.request(2, 5, 2 * second) == :proceed
  (now, after) = each((3 * second, left(3, 1s)), (3 * second - 1, left(0, 4s)))
  table.change(Limit { units: 2, per: 2s, burst: 4 }, 1000, each(0, 1), now)
  expect table.request(1, 1, 3 * second) == :proceed
  expect table.give_back(1, 6, 0, 6, 3 * second) == after
}

test "a burst can be lowered at the end of time, with or without forgiving" {
  (burst, end) = (1461 * 86_400 * 1_000_000_000, 1 << 53)
  var table = small_table(1_000_000_000, burst)
  (cost, after) = each((burst - 1, left(5, 1461 * 24h)), (burst, left(4, 1461 * 24h)))
  expect table.request(1, cost, end) == :proceed
  table.change(per_second(1_000_000_000, burst - 1), 1, 0, end)
  expect table.give_back(1, cost, end, 5, end) == after
}

// A change that doesn't count makes no difference, except to the table's time.

test "raising the burst twice cancels no give-back" {
  var table = RateTable.new(per_second(100, 1000), 1000, 0)
  expect table.request(1, 800, 0) == :proceed
  table.change(per_second(100, 1001), 1000, 0, 250_000)
  table.change(per_second(100, 1002), 1000, 0, 500_000)
  expect table.give_back(1, 800, 0, 800, second) == left(1002, 0s)
}

test "a lower burst that forgives nobody takes nothing from a request that was larger" {
  var table = RateTable.new(per_second(100, 1000), 1000, 0)
  expect table.request(1, 800, 0) == :proceed
  table.change(per_second(100, 500), 1000, 0, 4 * second)
  expect table.request(1, 100, 4 * second) == :proceed
  expect table.give_back(1, 800, 0, 800, 4 * second) == left(400, 1s)
}

test "a lower burst takes nothing from a client that it can't have forgiven" {
  var table = new_table()
  expect table.request(1, 4, 0) == :proceed
  table.change(per_second(1, 5), 1000, 0, second)
  expect table.give_back(1, 4, 0, 2, second) == left(4, 1s)
}

test "a change that doesn't count still moves the time that an early give-back counts as" {
  var table = new_table()
  for _ in 0..2 { expect table.request(1, 4, 0) == :proceed }
  table.change(per_second(1, 12), 1000, 0, 3 * second)
  expect table.give_back(1, 4, 0, 4, second) == left(8, 6s)
}

// After a change of the rate.

test "what's been regained is counted at the old rate up to a change, and at the new from then" {
  var table = new_table()
  expect table.request(1, 8, 0) == :proceed
  table.change(per_second(2, 20), 1000, 0, 2 * second)
  expect table.request(1, 10, 3 * second) == :proceed
  expect table.give_back(1, 8, 0, 8, 3 * second) == left(10, 5s)
}

test "units that a faster rate regained don't come back under a slower one" {
  var table = RateTable.new(per_second(100, 10), 1000, 0)
  expect table.request(1, 10, 0) == :proceed
  table.change(Limit { units: 1, per: 1h, burst: 10 }, 1000, 0, second)
  expect table.request(1, 10, second) == :proceed
  expect table.give_back(1, 10, 0, 10, second) == left(0, 10h)
}

test "after a change of the rate, rounding can leave a client owing a microsecond" {
  var table = RateTable.new(per_second(1, 3), 1000, 0)
  expect table.request(1, 1, 0) == :proceed
  table.change(Limit { units: 1, per: 10us, burst: 3 }, 1000, 0, 1)
  expect table.give_back(1, 1, 0, 1, 1) == left(2, 1us)
}

// After a lower burst that forgave somebody.

test "units that a lower burst forgave don't come back as well" {
  var table = new_table()
  expect table.request(1, 10, 0) == :proceed
  table.change(per_second(1, 4), 1000, 0, 0)
  expect table.request(1, 3, 3 * second) == :proceed
  (units, after) = each((6, left(0, 4s)), (10, left(1, 3s)))
  expect table.give_back(1, 10, 0, units, 3 * second) == after
}

test "two requests don't both get back what a lower burst left of them" {
  var table = new_table()
  for _ in 0..2 { expect table.request(1, 5, 0) == :proceed }
  table.change(per_second(1, 4), 1000, 0, 0)
  expect table.request(1, 2, 2 * second) == :proceed
  expect table.give_back(1, 5, 0, 5, 2 * second) == left(0, 4s)
  expect table.give_back(1, 5, 0, 5, 2 * second) == left(0, 4s)
}

test "a change that forgives has its own drop, from the burst that the table had just before it" {
  var table = new_table()
  expect table.request(1, 6, 0) == :proceed
  (burst, after) = each((6, left(4, 0s)), (9, left(1, 3s)))
  table.change(per_second(1, burst), 1000, 0, 0)
  table.change(per_second(1, 4), 1000, 0, 0)
  expect table.give_back(1, 6, 0, 6, 0) == after
}

test "a change that forgave keeps its own drop in the burst when the burst is raised again" {
  var table = new_table()
  expect table.request(1, 10, 0) == :proceed
  table.change(per_second(1, 2), 1000, 0, 0)
  table.change(per_second(1, 10), 1000, 0, 0)
  expect table.request(1, 8, 0) == :proceed
  expect table.give_back(1, 10, 0, 10, 0) == left(2, 8s)
}

// After two changes that count.

test "nothing comes back for a request from before two changes that forgive or set a new rate" {
  var table = new_table()
  expect table.request(1, 10, 0) == :proceed
  table.change(each(per_second(1, 2), per_second(2, 10)), 1000, 0, 0)
  table.change(per_second(1, 1), 1000, 0, 0)
  table.change(per_second(1, 10), 1000, 0, 0)
  expect table.request(1, 9, 0) == :proceed
  expect table.give_back(1, 10, 0, 10, 0) == left(0, 10s)
}

// Which requests came before a change.

test "a request that follows a change at the same time gets everything back" {
  var table = new_table()
  burst = each(4, 20)
  table.change(per_second(1, burst), 1000, 0, second)
  expect table.request(1, burst, second) == :proceed
  expect table.give_back(1, burst, second, burst, second) == left(burst, 0s)
}

test "lowering an empty table's burst takes nothing from a request at the same time" {
  var table = new_table()
  table.change(per_second(1, 5), 1000, 0, 0)
  expect table.request(1, 5, 0) == :proceed
  expect table.give_back(1, 5, 0, 5, 0) == left(5, 0s)
}

test "a raise of the burst doesn't put a request before a change that it followed" {
  var table = new_table()
  expect table.request(2, 10, 0) == :proceed
  if each(false, true) { table.change(per_second(1, 11), 1000, 0, second) }
  table.change(per_second(1, 4), 1000, 0, second)
  expect table.request(1, 4, second) == :proceed
  expect table.give_back(1, 4, second, 4, second) == left(4, 0s)
}
