// Gives back units, through the calls that a user has.
import ratetable { RateTable }
import ./helpers { left, new_table, per_second, second, small_table }

// No more comes back than the units, the cost or the debt.

test "a client who gives everything back owes nothing" {
  var table = new_table()
  expect table.request(1, 10, 0) == :proceed
  expect table.give_back(1, 10, 0, 10, 0) == left(10, 0s)
  expect table.count(0) == 0
  expect table.request(1, 10, 0) == :proceed
}

test "a request is charged for an estimate, and gives back the rest" {
  var table = RateTable.new(per_second(100, 1000), 1000, 0)
  expect table.request(1, 800, 0) == :proceed
  expect table.give_back(1, 800, 0, 500, 2 * second) == left(900, 1s)
}

test "a fraction of a unit is still owed after a give-back" {
  var table = RateTable.new(per_second(3, 3), 1000, 0)
  expect table.request(1, 3, 0) == :proceed
  expect table.give_back(1, 3, 0, 1, 100_000) == left(1, 566_667us)
}

test "more units than the cost count as the cost" {
  var table = new_table()
  for cost in [5, 2] { expect table.request(1, cost, 0) == :proceed }
  expect table.give_back(1, 2, 0, each(9, Int.max_value()), 0) == left(5, 5s)
}

test "a give-back raises no allowance above the burst" {
  var table = new_table()
  for client in [1, 2] { expect table.request(u64(client), 4, 0) == :proceed }
  expect table.give_back(1, 4, 0, 4, 3 * second) == left(10, 0s)
  expect table.request(1, 10, 3 * second) == :proceed
  expect table.request(1, 1, 3 * second) == :wait(1s)
  expect table.give_back(2, 4, 0, 4, 60 * second) == left(10, 0s)
}

test "the finest ticks and the largest burst can be given back at the end of time" {
  (burst, end) = (1461 * 86_400 * 1_000_000_000, 1 << 53)
  var table = small_table(1_000_000_000, burst)
  expect table.request(1, burst, end) == :proceed
  expect table.give_back(1, burst, end, burst - 1, end) == left(burst - 1, 1us)
}

// What's been regained since the request doesn't come back.

test "units that were regained and spent again don't come back" {
  var table = new_table()
  expect table.request(1, 10, 0) == :proceed
  expect table.request(1, 10, 10 * second) == :proceed
  expect table.give_back(1, 10, 0, 10, 10 * second) == left(0, 10s)
}

test "the part of a request that hasn't been regained comes back, fractions included" {
  var table = new_table()
  expect table.request(1, 4, 0) == :proceed
  expect table.request(1, 8, 2_500_000) == :proceed
  expect table.give_back(1, 4, 0, 4, 2_500_000) == left(2, 8s)
}

// What it does to waits, slots and other clients.

test "a give-back shortens its client's wait, and nobody else's" {
  var table = new_table()
  expect table.request(2, 5, 0) == :proceed
  for cost in [6, 4] { expect table.request(1, cost, 0) == :proceed }
  expect table.request(1, 3, 0) == :wait(3s)
  expect table.give_back(1, 4, 0, 2, 0) == left(2, 8s)
  expect table.request(1, 3, 0) == :wait(1s)
  expect table.look(2, 0) == left(5, 5s)
}

// The flood pauses the index of heavy debtors.
test "a heavy debtor can spend what it gave back, during a flood of others and after it" {
  var table = RateTable.new(per_second(1, 10), 500, 0)
  for client in 1..=each(1, 100) { expect table.request(u64(client), 10, 0) == :proceed }
  expect table.give_back(1, 10, 0, 9, 0) == left(9, 1s)
  now = each(0, 1, 20) * second
  for _ in 0..9 { expect table.request(1, 1, now) == :proceed }
}

test "a client who is left owing nothing frees its slot at once" {
  var table = small_table(1, 10)
  for client in 1..=16 { expect table.request(u64(client), 2, 0) == :proceed }
  expect table.request(17, 1, 0) == :full(2s)
  expect table.give_back(5, 2, 0, 2, 0) == left(10, 0s)
  expect table.count(0) == 15
  expect table.request(17, 1, 0) == :proceed
}

test "a client who has no slot in a full table is answered, and evicts nobody" {
  var table = small_table(1, 10)
  expect table.request(17, 1, 0) == :proceed
  for client in 1..=16 { expect table.request(u64(client), 2, second) == :proceed }
  expect table.give_back(17, 1, 0, 1, 2 * second) == left(10, 0s)
  for client in 1..=16 { expect table.look(u64(client), 0) == left(8, 3s) }
}

// Early and late times.

test "a give-back at an early time counts as being at the last admitted one" {
  var table = new_table()
  expect table.request(1, 4, 0) == :proceed
  expect table.request(1, 8, 3 * second) == :proceed
  expect table.give_back(1, 4, 0, 4, second) == left(2, 10s)
}

test "what's been regained is counted from a request's own time, even if that was early" {
  var table = new_table()
  expect table.request(2, 1, 10 * second) == :proceed
  expect table.request(1, 5, 7 * second) == :proceed
  expect table.give_back(1, 5, 7 * second, 5, 10 * second) == left(7, 3s)
}

test "a request that's named with a later time than its give-back counts as just made" {
  var table = new_table()
  for cost in [6, 2] { expect table.request(1, cost, 0) == :proceed }
  expect table.give_back(1, 2, 5 * second, 9, second) == left(5, 5s)
}

test "a give-back moves the table's time only if it takes something off" {
  var table = new_table()
  for _ in 0..2 { expect table.request(1, 4, 0) == :proceed }
  expect table.give_back(1, 4, 0, 0, 4 * second) == left(6, 4s)
  expect table.look(1, second) == left(3, 7s)
  expect table.give_back(1, 4, 0, 1, 2 * second) == left(5, 5s)
  expect table.look(1, second) == left(5, 6s)
}

test "a give-back with the wrong clock takes nothing off, and stops nobody" {
  var table = new_table()
  expect table.request(1, 10, 0) == :proceed
  expect table.request(2, 1, 0) == :proceed
  expect table.give_back(2, 1, 0, 1, 1_800_000_000 * second) == left(10, 0s)
  expect table.look(1, second) == left(1, 9s)
  expect table.request(1, 10, 10 * second) == :proceed
  expect table.request(1, 1, 11 * second) == :proceed
}
