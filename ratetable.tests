// Tests the table's shortcuts, which only a test in this file can see. The rules that a user sees
// are tested in tests/.
//
// The proofs would pass if no shortcut were ever taken. Reading the buckets settles the backlog, so
// its size shows which way a request went.
import ./tests/helpers { left, per_second, second, small_table }

// The backlog of charges.

test "a charge that's still in the backlog counts against its client" {
  var table = RateTable.new(per_second(1, 4), 1000, 0)
  expect table.request(7, 2, 0) == :proceed
  expect table.ledger.backlog.size == 1
  expect table.request(7, 2, 0) == :proceed
  expect table.request(7, 1, 0) == :wait(1s)

  // Now it's a heavy debtor.
  expect table.request(7, 1, second) == :proceed
  expect table.ledger.backlog.size == 1
  expect table.request(7, 1, second) == :wait(1s)
}

test "a charge is settled as of its own time, however long it has waited" {
  var table = RateTable.new(per_second(1, 4), 1000, 0)
  expect table.request(7, 2, 0) == :proceed
  expect table.request(7, 4, second) == :wait(1s)

  // The refusal settled the backlog, but didn't move the clock.
  expect table.ledger.backlog.size == 0
  expect table.request(7, 3, 0) == :wait(1s)
}

test "a full backlog is settled, and nobody's charge is lost" {
  var table = RateTable.new(per_second(1, 4), 20_000, 0), most = 0
  for client in 0..50 {
    expect table.request(u64(client), 2, client) == :proceed
    most = max(most, table.ledger.backlog.size)
  }

  expect most == 16
  for client in 0..50 {
    expect table.request(u64(client), 3, 50) == :wait(1s + (client - 50) * 1us)
  }
}

test "a bucket that was full is counted on again once it has room" {
  var table = small_table(1, 2)
  for client in 0..16 { expect table.request(u64(client), 1, 0) == :proceed }
  expect table.request(16, 1, 0) == :full(1s)
  expect table.request(16, 1, second) == :proceed
  expect table.request(17, 1, second) == :proceed
  expect table.ledger.backlog.size == 1
}

test "a look counts a charge that's in the backlog as of its own time, and leaves it there" {
  var table = RateTable.new(per_second(1, 4), 1000, 0)
  expect table.request(7, 3, 0) == :proceed
  expect table.request(7, 1, second) == :proceed
  expect table.request(8, 2, second) == :proceed
  expect table.look(7, 2 * second) == left(2, 2s)
  expect table.look(8, 2 * second) == left(3, 1s)
  expect table.look(8, 4 * second) == left(4, 0s)
  expect table.ledger.backlog.size == 2
}

test "a count has each debtor once, whether it's in the buckets, the backlog or both" {
  var table = RateTable.new(per_second(1, 8), 1000, 0)
  for client in [1, 2] { expect table.request(u64(client), 5, 0) == :proceed }
  for client in [2, 3] { expect table.request(u64(client), 2, 0) == :proceed }
  expect table.request(4, 0, 0) == :proceed
  expect [0, 2, 5, 7].map(seconds => table.count(seconds * second)) == [3, 2, 1, 0]
  expect table.ledger.backlog.size == 3
}

// The index of heavy debtors.

// If the index didn't know of this debt, the charge would be granted, and go over the burst.
test "a client who has almost spent a large burst isn't granted a small cost unseen" {
  var table = RateTable.new(Limit { units: 1, per: 2us, burst: 1 << 30 }, 1, 0)
  expect table.request(0, 1 << 30, 0) == :proceed
  expect table.request(0, 1, 1) == :wait(1us)
  expect table.request(0, 1, 2) == :proceed
}

test "a heavy debtor is answered from the index, even when its charge makes the backlog settle" {
  var table = RateTable.new(per_second(1, 4), 20_000, 0)
  expect table.request(99, 3, 0) == :proceed
  for client in 0..16 { expect table.request(u64(client), 1, 0) == :proceed }
  expect table.ledger.backlog.size == 16

  expect table.request(99, 1, 0) == :proceed
  expect table.ledger.backlog.size == 1
  expect table.request(99, 1, 0) == :wait(1s)
  expect table.ledger.backlog.size == 1
}

// A serial number that's read in the wrong byte order has all of its changing bytes at the top.
test "heavy debtors whose numbers differ only in their top bytes are answered from the index" {
  var table = RateTable.new(per_second(1, 4), 20_000, 0)
  debtors = List.filled_by(200, n => u64(n).swap_bytes())
  for client in debtors { expect table.request(client, 4, 0) == :proceed }
  expect table.request(7, 1, 0) == :proceed
  for client in debtors { expect table.request(client, 1, 0) == :wait(1s) }
  expect table.ledger.backlog.size == 1
}

test "after a change, heavy debtors are answered from the index and small costs are deferred" {
  var table = RateTable.new(per_second(1, 100), 1000, 0)
  for client in 0..200 { expect table.request(u64(client), 4, 0) == :proceed }
  table.change(per_second(1, 4), 20_000, 1, 0)
  expect table.request(1000, 1, 0) == :proceed
  for client in 0..200 { expect table.request(u64(client), 1, 0) == :wait(1s) }
  expect table.ledger.backlog.size == 1
}

// Loading buckets early.

test "prefetching changes no answer" {
  var table = small_table(1, 1)
  table.prefetch(7)
  expect table.request(7, 1, 0) == :proceed
  table.prefetch(7)
  expect table.request(7, 1, 0) == :wait(1s)
}
