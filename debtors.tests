// The smallest index has one set, which every client shares.
fn small_index() -> Debtors { Debtors.new(1, 400, 100, 0) }

test "a debtor is heavy until the very tick at which its debt is light" {
  var debtors = small_index()
  client = each(0, 7, u64.max_value())
  debtors.record(client, 100, 0)
  expect debtors.standing(client, 0) == :light

  debtors.record(client, 150, 0)
  debtors.record(client, 160, 0)
  expect debtors.standing(client, 59) == :heavy(160)
  expect debtors.standing(client, 60) == :light
  expect debtors.standing(8, 0) == :light
}

test "a set that has no room doesn't know, until the debt that it left out is light" {
  var debtors = small_index()
  for client in 0..16 { debtors.record(u64(client), 200 + client, 0) }
  debtors.record(16, 150, 0)
  debtors.record(17, 140, 0)
  for client in 0..16 {
    expect debtors.standing(u64(client), 0) == :heavy(200 + client)
  }

  expect debtors.standing(16, 49) == :unknown
  expect debtors.standing(16, 50) == :light

  // The first entry is free by then, and no other is.
  debtors.record(16, 300, 100)
  expect debtors.standing(16, 100) == :heavy(300)
  for client in 1..16 {
    expect debtors.standing(u64(client), 100) == :heavy(200 + client)
  }
}

test "two clients with the same tag aren't mistaken for each other" {
  var debtors = small_index()
  twin: u64 = 1882
  expect debtors.place_of(twin) == debtors.place_of(7)

  debtors.record(7, 150, 0)
  expect debtors.standing(twin, 0) == :light
  debtors.record(twin, 300, 0)
  expect debtors.standing(7, 0) == :heavy(150)
  expect debtors.standing(twin, 0) == :unknown

  debtors.record(twin, 310, 50)
  expect debtors.standing(twin, 50) == :heavy(310)
}

test "a client who is forgotten frees its entry, and one with the same tag keeps its own" {
  var debtors = small_index()
  twin: u64 = 1882
  debtors.record(7, 300, 0)
  debtors.forget(each(8, twin))
  expect debtors.standing(7, 0) == :heavy(300)

  debtors.forget(7)
  expect debtors.standing(7, 0) == :light
  debtors.record(twin, 200, 0)
  expect debtors.standing(twin, 0) == :heavy(200)
}

test "an index that's overrun pauses, and knows nothing until the debts that it missed are over" {
  var debtors = small_index()
  for client in 0..32 { debtors.record(u64(client), 200, 0) }
  expect debtors.standing(0, 0) == :heavy(200)
  debtors.record(32, 200, 0)
  expect debtors.standing(0, 0) == :unknown

  debtors.record(7, 799, 399)
  debtors.record(8, 1000, 600)
  expect debtors.standing(each(7, 8, 99), 799) == :unknown
  expect debtors.standing(7, 800) == :light
  expect debtors.standing(8, 800) == :heavy(1000)
}

test "an index that mostly has room never pauses" {
  var debtors = small_index()
  for client in 0..16 { debtors.record(u64(client), 200, 0) }
  for _ in 0..100 {
    debtors.record(16, 200, 0)
    debtors.record(0, 200, 0)
  }

  expect debtors.standing(0, 0) == :heavy(200)
}

// These are 1% of the capacity, so chance alone seldom leaves out even one of them.
test "the index has room for evenly spaced numbers, whichever of their bits vary" (
  seed: u64,
  gap: u16,
) {
  for rotation in 0..64 {
    clients = List.filled_by(200, n => u64(n * (Int(gap) + 1)).rotate_left(rotation))
    var debtors = Debtors.new(20_000, 400, 100, seed)
    for client in clients { debtors.record(client, 200, 0) }
    expect clients.count(client => debtors.standing(client, 0) == :heavy(200)) >= 190
  }
}
