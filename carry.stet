// Carries the clients who owe time over to new slots, when a table is changed.
part of slots

// Under the same seed, clients who are neighbors in the old buckets are neighbors in the new ones.
// Taken in order, they'd arrive in clumps, and overflow buckets that a new table's clients
// wouldn't. So each sweep takes one lane from one bucket in this many. It's odd, to reach both
// kinds of bucket.
const sweep_stride = 15

// This far ahead in a sweep gives buckets time to load.
const lookahead = 12 * sweep_stride

// Returns new slots that hold all of these debts, or none if one of them would have no slot.
pub fn Slots.carried_over(self, capacity: Capacity, seed: u64, handover: Handover) -> Slots? {
  var next = Slots.new(capacity, handover.to.max_debt(), seed)
  if next.pairs == @pairs and seed == @seed {
    next.fill_in_place(self, handover)
    return next
  }

  for lane in 0..bucket_size {
    for start in 0..sweep_stride {
      if not next.try_sweep(self, start, lane, handover) { return none }
    }
  }

  next
}

// Gives each client the slot that it had, so all of them fit however full the table is.
simd fn Slots.fill_in_place(edit self, from: Slots, handover: Handover) {
  require from.pairs == @pairs

  for index in 0..@buckets.size {
    bucket = from.buckets.get(index)
    for lane in 0..bucket_size {
      if bucket.full_at[lane] <= handover.old_now() { continue }

      full_at = handover.carry(bucket.full_at[lane])
      @buckets.set(index, lane, bucket.clients[lane], full_at, handover.new_now())
    }
  }
}

// Places the clients of one sweep as newcomers. Returns false if one of them finds no room.
simd fn Slots.try_sweep(
  edit self,
  from: Slots,
  start: Size,
  lane: Lane,
  handover: Handover,
) -> Bool {
  now = handover.new_now()
  for index in start..from.buckets.size by sweep_stride {
    from.prefetch_move(self, index, lane, handover)
    full_at = from.buckets.full_at(index, lane)
    if full_at <= handover.old_now() { continue }

    client = from.buckets.client(index, lane)
    slot = @find(client, now) else return false
    @store(slot, client, handover.carry(full_at), now)
  }

  true
}

// Starts loading the new buckets of a client that's later in the sweep, and the old bucket of one
// that's later still.
inline fn Slots.prefetch_move(self, next: Slots, index: Size, lane: Lane, handover: Handover) {
  later = index + lookahead
  if later + lookahead >= @buckets.size { return }

  @buckets.prefetch(later + lookahead)
  if @buckets.full_at(later, lane) > handover.old_now() {
    next.prefetch(@buckets.client(later, lane))
  }
}
