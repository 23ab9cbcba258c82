import ./tests/helpers { left, per_second, second, small_table }

test "a client gets its burst at once, and then its rate" {
  var table = small_table(10, 3)
  for _ in 0..3 { expect table.request(7, 1, 0) == :proceed }
  expect table.request(7, 1, 0) == :wait(100ms)
  expect table.request(7, 1, 99_999) == :wait(1us)
  expect table.request(7, 1, 100_000) == :proceed
  expect table.request(7, 1, 100_000) == :wait(100ms)
}

test "an idle client saves up no more than its burst" {
  var table = small_table(10, 3)
  expect table.request(7, 1, 0) == :proceed
  expect table.request(7, 3, 3600 * second) == :proceed
  expect table.request(7, 1, 3600 * second) == :wait(100ms)
}

test "three a second doesn't drift, and its waits are rounded up" {
  var table = small_table(3, 3)
  for n in 0..1000 {
    for _ in 0..3 { expect table.request(7, 1, n * second) == :proceed }
    expect table.request(7, 1, n * second) == :wait(333_334us)
  }
}

test "a refused request uses no allowance" {
  var table = small_table(10, 5)
  expect table.request(7, 3, 0) == :proceed
  for _ in 0..20 { expect table.request(7, 4, 0) == :wait(200ms) }
  expect table.request(7, each(6, Int.max_value()), 0) == :over_burst
  expect table.request(7, 2, 0) == :proceed
}

test "a newcomer is told that the table is full, until somebody recovers" {
  var table = small_table(1, 5)
  for client in 0..16 {
    expect table.request(u64(client), if client == 9 { 2 } else { 5 }, 0) == :proceed
  }

  expect table.request(99, 1, 0) == :full(2s)
  expect table.request(99, 1, 2 * second - 1) == :full(1us)
  expect table.request(99, 1, 2 * second) == :proceed

  // The one that recovered is now the newcomer, and the rest still owe what they did.
  for client in 0..16 {
    expect table.request(u64(client), 5, 2 * second)
      == if client == 9 { :full(1s) } else { :wait(3s) }
  }
}

test "a request that costs nothing holds no slot" {
  var table = small_table(1, 1)
  for client in 0..100 { expect table.request(u64(client), 0, 0) == :proceed }
  for client in 0..16 { expect table.request(u64(client), 1, 0) == :proceed }
  expect table.request(0, 0, 0) == :proceed
  expect table.request(99, 0, 0) == :full(1s)
}

test "going back in time doesn't win a forgotten client a second burst" {
  var table = small_table(1, 1)
  expect table.request(7, 1, 0) == :proceed
  expect table.request(8, 1, 5 * second) == :proceed  // This reuses the slot of client 7.
  expect table.request(7, 1, 0) == :proceed           // This counts as being at 5 seconds.
  expect table.request(7, 1, second) == :wait(5s)
  expect table.request(7, 1, 6 * second) == :proceed
}

test "the finest ticks and the largest burst work at the end of time" {
  burst = 1461 * 86_400 * 1_000_000_000
  var table = small_table(1_000_000_000, burst)
  client = each(0, u64.max_value())
  expect table.request(client, burst, 1 << 53) == :proceed
  expect table.request(client, 1, 1 << 53) == :wait(1us)
  expect table.request(client, burst, 0) == :wait((1 << 53) * 1us + 1461 * 24h)
  expect table.look(client, 0) == left(0, (1 << 53) * 1us + 1461 * 24h)
}

test "prefetching changes no answer" {
  var table = small_table(1, 1)
  table.prefetch(7)
  expect table.request(7, 1, 0) == :proceed
  table.prefetch(7)
  expect table.request(7, 1, 0) == :wait(1s)
}

test "a charge that's still in the backlog counts against its client" {
  var table = RateTable.new(per_second(1, 4), 1000, 0)
  expect table.request(7, 2, 0) == :proceed
  expect table.ledger.backlog.size == 1
  expect table.request(7, 2, 0) == :proceed
  expect table.request(7, 1, 0) == :wait(1s)

  // Now it's a heavy debtor.
  expect table.request(7, 1, second) == :proceed
  expect table.ledger.backlog.size == 1
  expect table.request(7, 1, second) == :wait(1s)
}

test "a charge is settled as of its own time, however long it has waited" {
  var table = RateTable.new(per_second(1, 4), 1000, 0)
  expect table.request(7, 2, 0) == :proceed
  expect table.request(7, 4, second) == :wait(1s)

  // The refusal settled the backlog, but didn't move the clock.
  expect table.ledger.backlog.size == 0
  expect table.request(7, 3, 0) == :wait(1s)
}

test "a full backlog is settled, and nobody's charge is lost" {
  var table = RateTable.new(per_second(1, 4), 20_000, 0), most = 0
  for client in 0..50 {
    expect table.request(u64(client), 2, client) == :proceed
    most = max(most, table.ledger.backlog.size)
  }

  expect most == 16
  for client in 0..50 {
    expect table.request(u64(client), 3, 50) == :wait(1s + (client - 50) * 1us)
  }
}

test "a bucket that was full is counted on again once it has room" {
  var table = small_table(1, 2)
  for client in 0..16 { expect table.request(u64(client), 1, 0) == :proceed }
  expect table.request(16, 1, 0) == :full(1s)
  expect table.request(16, 1, second) == :proceed
  expect table.request(17, 1, second) == :proceed
  expect table.ledger.backlog.size == 1
}

// If the index didn't know of this debt, the charge would be granted, and go over the burst.
test "a client who has almost spent a large burst isn't granted a small cost unseen" {
  var table = RateTable.new(Limit { units: 1, per: 2us, burst: 1 << 30 }, 1, 0)
  expect table.request(0, 1 << 30, 0) == :proceed
  expect table.request(0, 1, 1) == :wait(1us)
  expect table.request(0, 1, 2) == :proceed
}

// The proofs would pass if no shortcut were ever taken. Reading the buckets settles the backlog, so
// its size shows which way a request went.
test "a heavy debtor is answered from the index, even when its charge makes the backlog settle" {
  var table = RateTable.new(per_second(1, 4), 20_000, 0)
  expect table.request(99, 3, 0) == :proceed
  for client in 0..16 { expect table.request(u64(client), 1, 0) == :proceed }
  expect table.ledger.backlog.size == 16

  expect table.request(99, 1, 0) == :proceed
  expect table.ledger.backlog.size == 1
  expect table.request(99, 1, 0) == :wait(1s)
  expect table.ledger.backlog.size == 1
}

// A serial number that's read in the wrong byte order has all of its changing bytes at the top.
test "heavy debtors whose numbers differ only in their top bytes are answered from the index" {
  var table = RateTable.new(per_second(1, 4), 20_000, 0)
  debtors = List.filled_by(200, n => u64(n).swap_bytes())
  for client in debtors { expect table.request(client, 4, 0) == :proceed }
  expect table.request(7, 1, 0) == :proceed
  for client in debtors { expect table.request(client, 1, 0) == :wait(1s) }
  expect table.ledger.backlog.size == 1
}

test "a look gives what a client has left, and a count gives how many owe time" {
  var table = RateTable.new(per_second(5, 3), 1000, 0)
  expect table.request(42, 3, 0) == :proceed
  expect table.look(42, 0) == left(0, 600ms)
  expect table.look(42, 250_000) == left(1, 350ms)
  expect table.look(42, 600_000) == left(3, 0s)
  expect table.look(7, 0) == left(3, 0s)
  expect table.count(599_999) == 1 and table.count(600_000) == 0

  // None of those let time pass.
  expect table.request(42, 1, 0) == :wait(200ms)
}

test "a look at an early time is measured from that time, unless the client owes nothing" {
  var table = small_table(1, 5)
  expect table.request(7, 1, 0) == :proceed
  expect table.request(8, 3, 2 * second) == :proceed
  expect table.look(8, second) == left(2, 4s)
  expect table.look(7, 0) == left(5, 0s)
}

test "a look counts a charge that's in the backlog as of its own time, and leaves it there" {
  var table = RateTable.new(per_second(1, 4), 1000, 0)
  expect table.request(7, 3, 0) == :proceed
  expect table.request(7, 1, second) == :proceed
  expect table.request(8, 2, second) == :proceed
  expect table.look(7, 2 * second) == left(2, 2s)
  expect table.look(8, 2 * second) == left(3, 1s)
  expect table.look(8, 4 * second) == left(4, 0s)
  expect table.ledger.backlog.size == 2
}

test "a count has each debtor once, whether it's in the buckets, the backlog or both" {
  var table = RateTable.new(per_second(1, 8), 1000, 0)
  for client in [1, 2] { expect table.request(u64(client), 5, 0) == :proceed }
  for client in [2, 3] { expect table.request(u64(client), 2, 0) == :proceed }
  expect table.request(4, 0, 0) == :proceed
  expect [0, 2, 5, 7].map(seconds => table.count(seconds * second)) == [3, 2, 1, 0]
  expect table.ledger.backlog.size == 3
}

test "a count at an early time leaves out a client who has recovered since" {
  var table = small_table(1, 1)
  expect table.request(7, 1, 0) == :proceed
  expect table.request(8, 0, second) == :proceed
  expect table.count(0) == 0
}

test "after a change, heavy debtors are answered from the index and small costs are deferred" {
  var table = RateTable.new(per_second(1, 100), 1000, 0)
  for client in 0..200 { expect table.request(u64(client), 4, 0) == :proceed }
  table.change(per_second(1, 4), 20_000, 1, 0)
  expect table.request(1000, 1, 0) == :proceed
  for client in 0..200 { expect table.request(u64(client), 1, 0) == :wait(1s) }
  expect table.ledger.backlog.size == 1
}
