// Carries the clients who owe time over to new slots, when a table is changed.
part of slots

// Under the same seed, clients who are neighbors in the old buckets are neighbors in the new ones.
// Taken in order, they'd arrive in clumps, and overflow buckets that a new table's clients
// wouldn't. So each sweep takes one lane from one bucket in this many. It's odd, to reach both
// kinds of bucket.
const sweep_stride = 15

// This far ahead in a sweep gives buckets time to load.
const lookahead = 12 * sweep_stride

// Returns new slots that hold all of these debts, or none if one of them would have no slot.
pub fn Slots.carried_over(self, capacity: Capacity, seed: u64, handover: Handover) -> Slots? {
  proved require @can_hand_over(handover)

  claim never panics
  claim if @contents().has_layout(capacity, seed) {
    result is some(next) and next.contents().is_in_place(@contents(), handover)
  }

  claim if result is some(next) {
    next.can_take_over(handover)
      and next.contents().has_layout(capacity, seed)
      and next.contents().has_debts_of(@contents(), handover)
  }

  var next = Slots.new(capacity, handover.to.max_debt(), seed)
  if next.pairs == @pairs and seed == @seed {
    next.fill_in_place(self, handover)
    proof in_place_keeps_debts(next.contents(), @contents(), handover)
    return next
  }

  proof sweeps_begin(next.contents(), @contents(), handover)
  for lane in 0..bucket_size {
    invariant next.can_take_over(handover) and next.contents().has_layout(capacity, seed)

    for start in 0..sweep_stride {
      if not next.try_sweep(self, start, lane, handover) { return none }
    }

    proof lane_is_swept(next.contents(), @contents(), handover, lane)
  }

  proof sweeps_keep_debts(next.contents(), @contents(), handover)
  next
}

// Gives each client the slot that it had, so all of them fit however full the table is.
simd fn Slots.fill_in_place(edit self, from: Slots, handover: Handover) {
  require from.pairs == @pairs
  proved require from.can_hand_over(handover), @can_take_over(handover), @contents().is_blank()
  proved require from.seed == @seed

  claim never panics
  claim @can_take_over(handover) and @contents().is_in_place(from.contents(), handover)

  for index in 0..@buckets.size {
    // The buckets before this one have been carried over, and the rest are still vacant.
    invariant @contents().is_in_place_up_to(from.contents(), handover, index, 0)

    bucket = from.buckets.get(index)
    for lane in 0..bucket_size {
      invariant @contents().is_in_place_up_to(from.contents(), handover, index, lane)

      if bucket.full_at[lane] <= handover.old_now() { continue }

      full_at = handover.carry(bucket.full_at[lane])
      @buckets.set(index, lane, bucket.clients[lane], full_at, handover.new_now())
    }
  }
}

// Places the clients of one sweep as newcomers. Returns false if one of them finds no room.
simd fn Slots.try_sweep(
  edit self,
  from: Slots,
  start: Size,
  lane: Lane,
  handover: Handover,
) -> Bool {
  proved require from.can_hand_over(handover), @can_take_over(handover), start < sweep_stride
  proved require @contents().has_swept(from.contents(), handover, lane, start, start)

  claim never panics
  claim @can_take_over(handover) and @pairs == old @pairs and @seed == old @seed
  claim if result {
    @contents().has_swept(from.contents(), handover, lane, start + 1, start + 1)
  }

  for index in start..from.buckets.size by sweep_stride {
    // Everyone before this slot has the right debt, and nobody has a wrong one.
    invariant @contents().has_swept(from.contents(), handover, lane, start, index)

    from.prefetch_move(self, index, lane, handover)
    spec before = @contents()
    if not @try_move(from, index, lane, handover) { return false }
    proof sweep_goes_on(before, @contents(), from.contents(), handover, lane, start, index)
  }

  true
}

// Places one slot's client, if it owes time. Returns false if it finds no room.
inline fn Slots.try_move(
  edit self,
  from: Slots,
  index: Size,
  lane: Lane,
  handover: Handover,
) -> Bool {
  require index < from.buckets.size
  proved require from.remembers(handover.old_now()), @can_take_over(handover)

  claim never panics
  claim @can_take_over(handover) and @pairs == old @pairs and @seed == old @seed
  claim if result {
    @contents().has_moved((old self).contents(), from.contents().buckets[index], lane, handover)
  }

  full_at = from.buckets.full_at(index, lane)
  if full_at <= handover.old_now() { return true }

  client = from.buckets.client(index, lane)
  slot = @find(client, handover.new_now()) else return false
  @store(slot, client, handover.carry(full_at), handover.new_now())
  true
}

// Starts loading the new buckets of a client that's later in the sweep, and the old bucket of one
// that's later still.
inline fn Slots.prefetch_move(self, next: Slots, index: Size, lane: Lane, handover: Handover) {
  later = index + lookahead
  if later + lookahead >= @buckets.size { return }

  @buckets.prefetch(later + lookahead)
  if @buckets.full_at(later, lane) > handover.old_now() {
    next.prefetch(@buckets.client(later, lane))
  }
}

// These are for claims, and are never compiled.

pub spec fn Slots.can_hand_over(self, handover: Handover) -> Bool {
  @remembers(handover.old_now()) and @contents().is_sound(handover.old_now())
}

pub spec fn Slots.can_take_over(self, handover: Handover) -> Bool {
  @remembers(handover.new_now()) and handover.to.max_debt() <= @max_debt()
}

// Whether each client has the debt that it's meant to, and nobody else has any.
pub spec fn Contents.has_debts_of(self, from: Contents, handover: Handover) -> Bool {
  now = handover.new_now()
  @is_sound(now)
    and @is_all_due_by(now + handover.to.max_debt())
    and every client: u64 { @has_debt_of(from, handover, client) }
}

pub spec fn Contents.has_debt_of(self, from: Contents, handover: Handover, client: u64) -> Bool {
  @due(client, handover.new_now()) == handover.carried(from.due(client, handover.old_now()))
}

// Whether each client who owed time is in the slot that it had, and the other slots are vacant.
pub spec fn Contents.is_in_place(self, from: Contents, handover: Handover) -> Bool {
  @is_in_place_up_to(from, handover, @buckets.size, 0)
}
