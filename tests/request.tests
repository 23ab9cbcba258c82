// Makes requests, through the calls that a user has.
import ./helpers { left, new_table, second, small_table }

// The rate and the burst.

test "a client gets its burst at once, and then its rate" {
  var table = small_table(10, 3)
  for _ in 0..3 { expect table.request(7, 1, 0) == :proceed }
  expect table.request(7, 1, 0) == :wait(100ms)
  expect table.request(7, 1, 99_999) == :wait(1us)
  expect table.request(7, 1, 100_000) == :proceed
  expect table.request(7, 1, 100_000) == :wait(100ms)
}

test "an idle client saves up no more than its burst" {
  var table = small_table(10, 3)
  expect table.request(7, 1, 0) == :proceed
  expect table.request(7, 3, 3600 * second) == :proceed
  expect table.request(7, 1, 3600 * second) == :wait(100ms)
}

test "three a second doesn't drift, and its waits are rounded up" {
  var table = small_table(3, 3)
  for n in 0..1000 {
    for _ in 0..3 { expect table.request(7, 1, n * second) == :proceed }
    expect table.request(7, 1, n * second) == :wait(333_334us)
  }
}

test "a refused request uses no allowance" {
  var table = small_table(10, 5)
  expect table.request(7, 3, 0) == :proceed
  for _ in 0..20 { expect table.request(7, 4, 0) == :wait(200ms) }
  expect table.request(7, each(6, Int.max_value()), 0) == :over_burst
  expect table.request(7, 2, 0) == :proceed
}

// A full table.

test "a newcomer is told that the table is full, until somebody recovers" {
  var table = small_table(1, 5)
  for client in 0..16 {
    expect table.request(u64(client), if client == 9 { 2 } else { 5 }, 0) == :proceed
  }

  expect table.request(99, 1, 0) == :full(2s)
  expect table.request(99, 1, 2 * second - 1) == :full(1us)
  expect table.request(99, 1, 2 * second) == :proceed

  // The one that recovered is now the newcomer, and the rest still owe what they did.
  for client in 0..16 {
    expect table.request(u64(client), 5, 2 * second)
      == if client == 9 { :full(1s) } else { :wait(3s) }
  }
}

test "a request that costs nothing holds no slot" {
  var table = small_table(1, 1)
  for client in 0..100 { expect table.request(u64(client), 0, 0) == :proceed }
  for client in 0..16 { expect table.request(u64(client), 1, 0) == :proceed }
  expect table.request(0, 0, 0) == :proceed
  expect table.request(99, 0, 0) == :full(1s)
}

test "a cost over the burst is answered as that, even if the table is full" {
  var table = small_table(1, 10)
  for client in 1..=16 { expect table.request(u64(client), 2, 0) == :proceed }
  expect table.request(17, 11, 0) == :over_burst
  expect table.request(17, 10, 0) == :full(2s)
}

test "a wait reserves no slot for a client who has recovered by its end" {
  var table = small_table(1, 10)
  expect table.request(1, 1, 0) == :proceed
  for client in 2..=16 { expect table.request(u64(client), 10, 0) == :proceed }
  expect table.request(1, 10, 0) == :wait(1s)
  expect table.request(17, 10, second) == :proceed
  expect table.request(1, 10, second) == :full(9s)
}

// Early and late times.

test "going back in time doesn't win a forgotten client a second burst" {
  var table = small_table(1, 1)
  expect table.request(7, 1, 0) == :proceed
  expect table.request(8, 1, 5 * second) == :proceed  // This reuses the slot of client 7.
  expect table.request(7, 1, 0) == :proceed           // This counts as being at 5 seconds.
  expect table.request(7, 1, second) == :wait(5s)
  expect table.request(7, 1, 6 * second) == :proceed
}

test "an admitted request far in the future clears every debt once, and then stops recovery" {
  var table = new_table()
  expect table.request(1, 10, 0) == :proceed
  expect table.request(2, 1, 1000 * second) == :proceed
  expect table.look(1, second) == left(10, 0s)
  expect table.request(1, 10, second) == :proceed
  expect table.request(1, 1, 2 * second) == :wait(999s)
}

test "the finest ticks and the largest burst work at the end of time" {
  burst = 1461 * 86_400 * 1_000_000_000
  var table = small_table(1_000_000_000, burst)
  client = each(0, u64.max_value())
  expect table.request(client, burst, 1 << 53) == :proceed
  expect table.request(client, 1, 1 << 53) == :wait(1us)
  expect table.request(client, burst, 0) == :wait((1 << 53) * 1us + 1461 * 24h)
  expect table.look(client, 0) == left(0, (1 << 53) * 1us + 1461 * 24h)
}
