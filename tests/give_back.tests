// Gives back units, through the calls that a user has.
import ratetable { Limit, RateTable }
import ./helpers { left, new_table, per_second, second, small_table }

test "a client who gives everything back owes nothing" {
  var table = new_table()
  expect table.request(1, 10, 0) == :proceed
  expect table.give_back(1, 10, 0, 10, 0) == left(10, 0s)
  expect table.count(0) == 0
  expect table.request(1, 10, 0) == :proceed
}

test "a request is charged for an estimate, and gives back the rest" {
  var table = RateTable.new(per_second(100, 1000), 1000, 0)
  expect table.request(1, 800, 0) == :proceed
  expect table.give_back(1, 800, 0, 500, 2 * second) == left(900, 1s)
}

test "a give-back raises no allowance above the burst" {
  var table = new_table()
  for client in [1, 2] { expect table.request(u64(client), 4, 0) == :proceed }
  expect table.give_back(1, 4, 0, 4, 3 * second) == left(10, 0s)
  expect table.request(1, 10, 3 * second) == :proceed
  expect table.request(1, 1, 3 * second) == :wait(1s)
  expect table.give_back(2, 4, 0, 4, 60 * second) == left(10, 0s)
}

test "a give-back shortens its client's wait, and nobody else's" {
  var table = new_table()
  expect table.request(2, 5, 0) == :proceed
  for cost in [6, 4] { expect table.request(1, cost, 0) == :proceed }
  expect table.request(1, 3, 0) == :wait(3s)
  expect table.give_back(1, 4, 0, 2, 0) == left(2, 8s)
  expect table.request(1, 3, 0) == :wait(1s)
  expect table.look(2, 0) == left(5, 5s)
}

test "a fraction of a unit is still owed after a give-back" {
  var table = RateTable.new(per_second(3, 3), 1000, 0)
  expect table.request(1, 3, 0) == :proceed
  expect table.give_back(1, 3, 0, 1, 100_000) == left(1, 566_667us)
}

test "a client who is left owing nothing frees its slot at once" {
  var table = small_table(1, 10)
  for client in 1..=16 { expect table.request(u64(client), 2, 0) == :proceed }
  expect table.request(17, 1, 0) == :full(2s)
  expect table.give_back(5, 2, 0, 2, 0) == left(10, 0s)
  expect table.count(0) == 15
  expect table.request(17, 1, 0) == :proceed
}

test "more units than the cost count as the cost" {
  var table = new_table()
  for cost in [5, 2] { expect table.request(1, cost, 0) == :proceed }
  expect table.give_back(1, 2, 0, each(9, Int.max_value()), 0) == left(5, 5s)
}

test "units come back after a change that keeps the limit, and the give-back moves the time" {
  var table = new_table()
  expect table.request(1, 8, 0) == :proceed
  table.change(per_second(1, 10), 2000, 1, second)
  expect table.give_back(1, 8, 0, 3, 2 * second) == left(7, 3s)
  expect table.request(1, 7, second) == :proceed
}

test "units that were regained and spent again don't come back" {
  var table = new_table()
  expect table.request(1, 10, 0) == :proceed
  expect table.request(1, 10, 10 * second) == :proceed
  expect table.give_back(1, 10, 0, 10, 10 * second) == left(0, 10s)
}

test "the part of a request that hasn't been regained comes back, fractions included" {
  var table = new_table()
  expect table.request(1, 4, 0) == :proceed
  expect table.request(1, 8, 2_500_000) == :proceed
  expect table.give_back(1, 4, 0, 4, 2_500_000) == left(2, 8s)
}

test "a give-back at an early time counts as being at the last admitted one" {
  var table = new_table()
  expect table.request(1, 4, 0) == :proceed
  expect table.request(1, 8, 3 * second) == :proceed
  expect table.give_back(1, 4, 0, 4, second) == left(2, 10s)
}

test "a client who has no slot in a full table is answered, and evicts nobody" {
  var table = small_table(1, 10)
  expect table.request(17, 1, 0) == :proceed
  for client in 1..=16 { expect table.request(u64(client), 2, second) == :proceed }
  expect table.give_back(17, 1, 0, 1, 2 * second) == left(10, 0s)
  for client in 1..=16 { expect table.look(u64(client), 0) == left(8, 3s) }
}

// The flood pauses the index of heavy debtors.
test "a heavy debtor can spend what it gave back, during a flood of others and after it" {
  var table = RateTable.new(per_second(1, 10), 500, 0)
  for client in 1..=each(1, 100) { expect table.request(u64(client), 10, 0) == :proceed }
  expect table.give_back(1, 10, 0, 9, 0) == left(9, 1s)
  now = each(0, 1, 20) * second
  for _ in 0..9 { expect table.request(1, 1, now) == :proceed }
}

test "the finest ticks and the largest burst can be given back at the end of time" {
  (burst, end) = (1461 * 86_400 * 1_000_000_000, 1 << 53)
  var table = small_table(1_000_000_000, burst)
  expect table.request(1, burst, end) == :proceed
  expect table.give_back(1, burst, end, burst - 1, end) == left(burst - 1, 1us)
}

test "what's been regained is counted at the old rate up to a change, and at the new from then" {
  var table = new_table()
  expect table.request(1, 8, 0) == :proceed
  table.change(per_second(2, 20), 1000, 0, 2 * second)
  expect table.request(1, 10, 3 * second) == :proceed
  expect table.give_back(1, 8, 0, 8, 3 * second) == left(10, 5s)
}

test "units that a faster rate regained don't come back under a slower one" {
  var table = RateTable.new(per_second(100, 10), 1000, 0)
  expect table.request(1, 10, 0) == :proceed
  table.change(Limit { units: 1, per: 1h, burst: 10 }, 1000, 0, second)
  expect table.request(1, 10, second) == :proceed
  expect table.give_back(1, 10, 0, 10, second) == left(0, 10h)
}

test "after a change of the rate, rounding can leave a client owing a microsecond" {
  var table = RateTable.new(per_second(1, 3), 1000, 0)
  expect table.request(1, 1, 0) == :proceed
  table.change(Limit { units: 1, per: 10us, burst: 3 }, 1000, 0, 1)
  expect table.give_back(1, 1, 0, 1, 1) == left(2, 1us)
}

test "units that a lower burst forgave don't come back as well" {
  var table = new_table()
  expect table.request(1, 10, 0) == :proceed
  table.change(per_second(1, 4), 1000, 0, 0)
  expect table.request(1, 3, 3 * second) == :proceed
  (units, after) = each((6, left(0, 4s)), (10, left(1, 3s)))
  expect table.give_back(1, 10, 0, units, 3 * second) == after
}

test "two requests don't both get back what a lower burst left of them" {
  var table = new_table()
  for _ in 0..2 { expect table.request(1, 5, 0) == :proceed }
  table.change(per_second(1, 4), 1000, 0, 0)
  expect table.request(1, 2, 2 * second) == :proceed
  expect table.give_back(1, 5, 0, 5, 2 * second) == left(0, 4s)
  expect table.give_back(1, 5, 0, 5, 2 * second) == left(0, 4s)
}

test "a lower burst takes nothing from a client that it can't have forgiven" {
  var table = new_table()
  expect table.request(1, 4, 0) == :proceed
  table.change(per_second(1, 5), 1000, 0, second)
  expect table.give_back(1, 4, 0, 2, second) == left(4, 1s)
}

test "a request that follows a change at the same time gets everything back" {
  var table = new_table()
  burst = each(4, 20)
  table.change(per_second(1, burst), 1000, 0, second)
  expect table.request(1, burst, second) == :proceed
  expect table.give_back(1, burst, second, burst, second) == left(burst, 0s)
}

test "nothing comes back for a request from before two changes that forgive or set a new rate" {
  var table = new_table()
  expect table.request(1, 10, 0) == :proceed
  table.change(each(per_second(1, 2), per_second(2, 10)), 1000, 0, 0)
  table.change(per_second(1, 1), 1000, 0, 0)
  table.change(per_second(1, 10), 1000, 0, 0)
  expect table.request(1, 9, 0) == :proceed
  expect table.give_back(1, 10, 0, 10, 0) == left(0, 10s)
}

test "refused changes, and those that keep the limit, don't count as changes of the limit" {
  var table = new_table()
  expect table.request(1, 8, 0) == :proceed
  table.change(per_second(2, 10), 1000, 0, second)
  table.change(Limit { units: 4, per: 2s, burst: 10 }, 2000, 1, second)
  expect table.change(per_second(0, 10), 1000, 0, second) fails :not_positive
  expect table.give_back(1, 8, 0, 3, second) == left(6, 2s)
}

test "a give-back with the wrong clock takes nothing off, and stops nobody" {
  var table = new_table()
  expect table.request(1, 10, 0) == :proceed
  expect table.request(2, 1, 0) == :proceed
  expect table.give_back(2, 1, 0, 1, 1_800_000_000 * second) == left(10, 0s)
  expect table.look(1, second) == left(1, 9s)
  expect table.request(1, 10, 10 * second) == :proceed
  expect table.request(1, 1, 11 * second) == :proceed
}

test "a give-back moves the table's time only if it takes something off" {
  var table = new_table()
  for _ in 0..2 { expect table.request(1, 4, 0) == :proceed }
  expect table.give_back(1, 4, 0, 0, 4 * second) == left(6, 4s)
  expect table.look(1, second) == left(3, 7s)
  expect table.give_back(1, 4, 0, 1, 2 * second) == left(5, 5s)
  expect table.look(1, second) == left(5, 6s)
}

test "raising the burst twice cancels no give-back" {
  var table = RateTable.new(per_second(100, 1000), 1000, 0)
  expect table.request(1, 800, 0) == :proceed
  table.change(per_second(100, 1001), 1000, 0, 250_000)
  table.change(per_second(100, 1002), 1000, 0, 500_000)
  expect table.give_back(1, 800, 0, 800, second) == left(1002, 0s)
}

test "a lower burst that forgives nobody takes nothing from a request that was larger" {
  var table = RateTable.new(per_second(100, 1000), 1000, 0)
  expect table.request(1, 800, 0) == :proceed
  table.change(per_second(100, 500), 1000, 0, 4 * second)
  expect table.request(1, 100, 4 * second) == :proceed
  expect table.give_back(1, 800, 0, 800, 4 * second) == left(400, 1s)
}

test "lowering an empty table's burst takes nothing from a request at the same time" {
  var table = new_table()
  table.change(per_second(1, 5), 1000, 0, 0)
  expect table.request(1, 5, 0) == :proceed
  expect table.give_back(1, 5, 0, 5, 0) == left(5, 0s)
}

test "a change that forgave keeps its own drop in the burst when the burst is raised again" {
  var table = new_table()
  expect table.request(1, 10, 0) == :proceed
  table.change(per_second(1, 2), 1000, 0, 0)
  table.change(per_second(1, 10), 1000, 0, 0)
  expect table.request(1, 8, 0) == :proceed
  expect table.give_back(1, 10, 0, 10, 0) == left(2, 8s)
}

test "a change counts for everyone if it forgives any client a microsecond" {
  var table = new_table()
  expect table.request(1, 6, 0) == :proceed

  // This charge is still in the backlog when the burst is lowered.
  expect table.request(2, 5, 2 * second) == :proceed
  (now, after) = each((3 * second, left(3, 1s)), (3 * second - 1, left(0, 4s)))
  table.change(Limit { units: 2, per: 2s, burst: 4 }, 1000, each(0, 1), now)
  expect table.request(1, 1, 3 * second) == :proceed
  expect table.give_back(1, 6, 0, 6, 3 * second) == after
}

test "a change that forgives has its own drop, from the burst that the table had just before it" {
  var table = new_table()
  expect table.request(1, 6, 0) == :proceed
  (burst, after) = each((6, left(4, 0s)), (9, left(1, 3s)))
  table.change(per_second(1, burst), 1000, 0, 0)
  table.change(per_second(1, 4), 1000, 0, 0)
  expect table.give_back(1, 6, 0, 6, 0) == after
}

test "a burst can be lowered at the end of time, with or without forgiving" {
  (burst, end) = (1461 * 86_400 * 1_000_000_000, 1 << 53)
  var table = small_table(1_000_000_000, burst)
  (cost, after) = each((burst - 1, left(5, 1461 * 24h)), (burst, left(4, 1461 * 24h)))
  expect table.request(1, cost, end) == :proceed
  table.change(per_second(1_000_000_000, burst - 1), 1, 0, end)
  expect table.give_back(1, cost, end, 5, end) == after
}

test "a raise of the burst doesn't put a request before a change that it followed" {
  var table = new_table()
  expect table.request(2, 10, 0) == :proceed
  if each(false, true) { table.change(per_second(1, 11), 1000, 0, second) }
  table.change(per_second(1, 4), 1000, 0, second)
  expect table.request(1, 4, second) == :proceed
  expect table.give_back(1, 4, second, 4, second) == left(4, 0s)
}
