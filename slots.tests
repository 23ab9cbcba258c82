import ./pace { Limit, Pace }

// Puts a client in the table until a given tick, and returns false if there's no room.
fn Slots.add(edit self, client: u64, now: Now, until: Int) -> Bool {
  slot = @find(client, now) else return false
  @store(slot, client, until, now)
  true
}

// The smallest table has only two buckets, which every client shares.
fn full_table() -> Slots {
  var slots = Slots.new(1, 1000, 0)
  for client in 0..16 { expect slots.add(u64(client), 0, 100 + client) }
  slots
}

test "each of 16 clients finds its own slot, and another finds none" {
  slots = full_table()
  for client in 0..16 {
    expect slots.find(u64(client), 99) is some(slot) and slots.full_at(slot) == 100 + client
  }

  expect slots.find(16, 99) is none
}

test "a slot is vacant from the very tick at which its client recovers" {
  slots = full_table()
  expect slots.first_vacancy(16) == 100
  expect slots.find(16, 100) == slots.find(0, 99)
}

test "a newcomer goes to the emptier bucket, and to the first on a tie" {
  var slots = Slots.new(1, 1000, 0)
  for client in 0..16 {
    expect slots.find(u64(client), 0)
      == Slot { bucket: client % 2, lane: client / 2, fills_first: client >= 14 }
    expect slots.add(u64(client), 0, 1)
  }
}

test "a recovered slot that still has a client's number doesn't hide its new one" {
  var slots = Slots.new(1, 1000, 0)
  slots.store(Slot { bucket: 0, lane: 0, fills_first: false }, 7, 10, 0)
  slots.store(Slot { bucket: 1, lane: 5, fills_first: false }, 7, 30, 0)
  expect slots.find(7, 20) == Slot { bucket: 1, lane: 5, fills_first: false }
}

test "client numbers that follow a pattern still fit" {
  stride: u64 = each(1, 1 << 16, 1 << 32, 1 << 52, 1_000_000_007)
  var slots = Slots.new(2000, 1000, each(0, 0x5eed_5eed_5eed_5eed))
  for n in 0..2000 { expect slots.add(u64(n) * stride, 0, 1) }
}

test "clients that share buckets under one seed are spread out by another" {
  known = Slots.new(100, 1000, 1)
  secret = Slots.new(100, 1000, 2)
  var sharing = 0, still_sharing = 0
  for n in 1..10_000 {
    if known.buckets_of(u64(n)) != known.buckets_of(0) { continue }
    sharing += 1
    if secret.buckets_of(u64(n)) == secret.buckets_of(0) { still_sharing += 1 }
  }

  // By chance alone, one client in 100 shares both buckets.
  expect 50 < sharing < 150 and still_sharing < 8
}

// How many buckets have at most one vacant slot.
fn Slots.crowded(self) -> Int {
  List.filled_by(2 * @pairs, index => @bucket(index).count(0)).count(load => load >= 7)
}

// A failure to fit is too rare to test for, but it starts with crowded buckets. Taking the old
// buckets in order leaves five to seven times as many as there are in a new table.
test "clients who are moved under the same seed are spread about as evenly as newcomers" {
  clients = 10_000
  var before = Slots.new(each(clients + 10, 50 * clients), 1000, 7)
  var fresh = Slots.new(clients, 1000, 7)
  for n in 0..clients { expect before.add(u64(n), 0, 1) and fresh.add(u64(n), 0, 1) }

  rate = Pace.new(Limit { units: 1, per: 1ms, burst: 1 })
  expect before.carried_over(clients, 7, Handover { from: rate, to: rate, clock: 0 }) is some(moved)
    and moved.count(0) == clients
    and moved.crowded() < 3 * fresh.crowded()
}
