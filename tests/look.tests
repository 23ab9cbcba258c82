// Looks at clients and counts them, through the calls that a user has.
import ratetable { RateTable }
import ./helpers { left, per_second, second, small_table }

test "a look gives what a client has left, and a count gives how many owe time" {
  var table = RateTable.new(per_second(5, 3), 1000, 0)
  expect table.request(42, 3, 0) == :proceed
  expect table.look(42, 0) == left(0, 600ms)
  expect table.look(42, 250_000) == left(1, 350ms)
  expect table.look(42, 600_000) == left(3, 0s)
  expect table.look(7, 0) == left(3, 0s)
  expect table.count(599_999) == 1 and table.count(600_000) == 0

  // None of those let time pass.
  expect table.request(42, 1, 0) == :wait(200ms)
}

test "a look at an early time is measured from that time, unless the client owes nothing" {
  var table = small_table(1, 5)
  expect table.request(7, 1, 0) == :proceed
  expect table.request(8, 3, 2 * second) == :proceed
  expect table.look(8, second) == left(2, 4s)
  expect table.look(7, 0) == left(5, 0s)
}

test "a count at an early time leaves out a client who has recovered since" {
  var table = small_table(1, 1)
  expect table.request(7, 1, 0) == :proceed
  expect table.request(8, 0, second) == :proceed
  expect table.count(0) == 0
}
