// Reads a tick, and checks that the quick ways of reading it agree.
fn Buckets.tick(self, index: Size, lane: Lane) -> Int {
  bucket = @get(index)
  tick = bucket.full_at[lane]
  expect @full_at(index, lane) == tick
  for now in [0, tick - 1, tick, pace.max_now].filter_map(time => Now.of(time)) {
    masks = bucket.search(bucket.clients[lane], now)
    expect @search(index, index, bucket.clients[lane], now) == (masks, masks)
  }

  tick
}

test "ticks are narrow for a burst of up to an hour, at a tick a microsecond" {
  expect Buckets.new(2, 3_600_000_000).wide.is_empty()
  expect Buckets.new(2, max_narrow_debt + 1).narrow.is_empty()
}

test "the longest debt reads back exactly, at any time" {
  max_debt = each(1, max_narrow_debt, max_narrow_debt + 1, 1 << 56)
  now = each(0, (1 << 31) - 2, (1 << 31) - 1, 1 << 31, 1 << 32, pace.max_now)
  var store = Buckets.new(2, max_debt)
  store.set(1, 3, 7, now, now)
  store.set(1, 4, 8, now + max_debt, now)
  expect store.get(1).clients == [0, 0, 0, 7, 8, 0, 0, 0]
  expect store.tick(1, 3) == now and store.tick(1, 4) == now + max_debt
  expect store.tick(0, 0) <= now and store.tick(1, 0) <= now
}

test "a new base keeps the ticks to come, in groups that have moved and groups that haven't" {
  last = 2 * group_size + 1
  var store = Buckets.new(last + 1, 1000)
  start = (1 << 31) - 900
  for index in 0..=last { store.set(index, 0, 7, start + 500 + index, start) }

  // The last group isn't a whole one.
  for moved in [0, last] {
    store.set(moved, 1, 8, start + 1100, start + 100)
    expect store.tick(moved, 1) == start + 1100
    for index in 0..=last { expect store.tick(index, 0) == start + 500 + index }
  }

  expect store.group_bases == [store.latest_base, 0, store.latest_base]
  expect store.stale_groups == 1

  store.set(group_size, 1, 8, start + 1100, start + 100)
  expect store.stale_groups == 0
  for index in 0..=last { expect store.tick(index, 0) == start + 500 + index }
}

test "a tick that has passed never wraps around into the future" {
  var store = Buckets.new(2, 1000)
  store.set(0, 0, 7, 1000, 0)
  now = each(1 << 31, 1 << 32, (1 << 32) + 500, 3 << 31, 1 << 60)
  store.set(0, 1, 8, now + 1, now)
  expect store.tick(0, 0) <= now
}
