// A fixed hash table from a client to the tick when its allowance will be full again.
//
// Each client can be in either of two buckets of eight slots. A slot is occupied only while its
// tick is in the future, so nothing ever has to be removed. That relies on `now` never decreasing
// from one store to the next.

part contents

import /buckets as real_buckets { Masks }
import /slots as real_slots { Contents }

const bucket_size = 8

// The table has 16 slots for every 10 clients that it's meant to hold. At that load, a few
// newcomers in a million find both of their buckets occupied. With buckets of four, which are about
// a quarter faster, over one in a hundred does.
const clients_per_pair = 10

// The most clients that a table can be sized for.
pub type Capacity = Int where 1 <= it <= 1 << 32

type PairCount = Int where 1 <= it <= 1 << 29
type Lane = Int where 0 <= it < bucket_size

// Each array is the size of a cache line, and is searched by a vector instruction or two.
type Bucket { clients: [u64; bucket_size], full_at: [Int; bucket_size] }

// A client's first bucket has an even index and its second an odd one, so they're never the same.
pub type Slots { buckets: List<Bucket>, pairs: PairCount, seed: u64 }
  where buckets.size == 2 * pairs

pub type Slot { bucket: Size, lane: Lane }

pub fn Slots.new(capacity: Capacity, seed: u64) -> Slots {
  claim result.is_sound(0) and result.is_all_due_by(0)
  claim result.contents().is_new(capacity, seed)

  pairs = capacity.ceil_div(clients_per_pair)
  empty = Bucket { clients: [0; bucket_size], full_at: [0; bucket_size] }
  Slots { buckets: List.filled(2 * pairs, empty), pairs, seed }
}

// Returns the slot that the client occupies, or else a vacant one in the emptier of its buckets.
// Returns none if other clients occupy both buckets.
pub inline fn Slots.find(self, client: u64, now: Int) -> Slot? {
  claim (result is none) == (@is_absent(client, now) and @is_all_occupied(client, now))
  claim if result is some(slot) {
    slot.bucket < @buckets.size and @is_place_for(slot, client, now)
  }

  claim if result is some(slot) { @is_same_place(slot, client, now) }

  (first, second) = @buckets_of(client)
  in_first = @buckets[first].occupied(now)
  in_second = @buckets[second].occupied(now)

  // These masks have a bit for each of the 16 slots. They're both always worked out, since a branch
  // on whether the client is known would be hard to predict.
  own = (in_first & @buckets[first].naming(client))
    | ((in_second & @buckets[second].naming(client)) << bucket_size)

  // Giving every tie to the first bucket spreads clients more evenly than a fair choice would.
  vacant = if in_first.count_ones() <= in_second.count_ones() {
    in_first ^ 0xff
  } else {
    (in_second ^ 0xff) << bucket_size
  }

  choices = if own != 0 { own } else { vacant }
  proof choices_match(self, client, now, own, vacant)
  if choices == 0 { return none }
  bit = choices.trailing_zeros()
  slot = Slot { bucket: if bit < bucket_size { first } else { second }, lane: bit % bucket_size }
  proof same_place_is_free(self, slot, client, now)
  slot
}

// Returns the tick in a slot, which is in the past if the slot is vacant.
pub inline fn Slots.full_at(self, slot: Slot) -> Int {
  proved require slot.bucket < @buckets.size

  @buckets[slot.bucket].full_at[slot.lane]
}

pub inline fn Slots.store(edit self, slot: Slot, client: u64, full_at: Int) {
  proved require slot.bucket < @buckets.size
  spec before = old self

  // Storing in the slot that `find` gave changes this client's tick, and nobody else's.
  claim every now: Int {
    if before.is_sound(now) and before.is_place_for(slot, client, now) and full_at >= now {
      @is_sound(now) and @due(client, now) == full_at and every other: u64 {
        other == client or @due(other, now) == before.due(other, now)
      }
    }
  }

  claim every bound: Int {
    if before.is_all_due_by(bound) and full_at <= bound { @is_all_due_by(bound) }
  }

  claim every now: Int {
    if before.is_same_place(slot, client, now) {
      @contents() == before.contents().with_due(client, full_at, now)
    }
  }

  edit bucket = @buckets[slot.bucket]
  bucket.clients[slot.lane] = client
  bucket.full_at[slot.lane] = full_at
}

// Returns the first tick at which one of the client's 16 slots is vacant, as things stand.
pub fn Slots.first_vacancy(self, client: u64) -> Int {
  claim not @is_all_occupied(client, result) and @is_all_occupied(client, result - 1)

  (first, second) = @buckets_of(client)
  var earliest = Int.max_value()
  for lane in 0..bucket_size {
    earliest = min(earliest, min(@buckets[first].full_at[lane], @buckets[second].full_at[lane]))
  }

  earliest
}

// Returns how many slots are occupied.
pub fn Slots.count(self, now: Int) -> Int {
  var count = 0
  for bucket in @buckets { count += bucket.occupied(now).count_ones() }
  count
}

// Whether every client has the same two buckets in both.
pub fn Slots.has_layout_of(self, other: Slots) -> Bool {
  @pairs == other.pairs and @seed == other.seed
}

// Returns a copy in which each occupied slot has a new tick, and the rest have 0.
pub inline fn Slots.with_ticks(self, now: Int, new_tick: fn(Int) -> Int) -> Slots {
  buckets = @buckets.map(bucket => bucket.with_ticks(now, new_tick))
  Slots { buckets, pairs: @pairs, seed: @seed }
}

inline fn Bucket.with_ticks(self, now: Int, new_tick: fn(Int) -> Int) -> Bucket {
  var full_at = [0; bucket_size]
  for lane in 0..bucket_size {
    full_at[lane] = if @full_at[lane] > now { new_tick(@full_at[lane]) } else { 0 }
  }

  Bucket { clients: @clients, full_at }
}

// Returns every slot's client and tick, in the order in which the real table moves them. That
// decides which of its new buckets each one gets.
pub fn Slots.in_order_of_moving(self) -> List<(u64, Int)> {
  var entries = List<(u64, Int)>()
  for lane in 0..bucket_size {
    for start in 0..15 {
      for index in start..@buckets.size by 15 {
        entries.push((@buckets[index].clients[lane], @buckets[index].full_at[lane]))
      }
    }
  }

  entries
}

inline fn Slots.buckets_of(self, client: u64) -> (Size, Size) {
  claim result.0 < @buckets.size and result.1 < @buckets.size and result.0 != result.1

  hash = mix(mix(client ^ @seed, 0x9e37_79b9_7f4a_7c15), 0xd1b5_4a32_d192_ed03)
  (2 * scale(u32(hash >> 32), @pairs), 2 * scale(u32.wrap(hash), @pairs) + 1)
}

// Folds the two halves of a 128-bit product together, so that each bit depends on all of the input.
inline fn mix(value: u64, factor: u64) -> u64 { (value *% factor) ^ value.mul_high(factor) }

// Maps a hash evenly onto 0..count, without a division.
inline fn scale(hash: u32, count: PairCount) -> Size { (Int(hash) * count) >> 32 }

// Returns a bit for each slot whose client still owes time.
inline fn Bucket.occupied(self, now: Int) -> u32 {
  claim result <= 0xff
  claim every lane in 0..bucket_size { has_bit32(result, lane) == (@full_at[lane] > now) }

  var mask: u32 = 0
  for lane in 0..bucket_size {
    mask |= if @full_at[lane] > now { u32(1) << lane } else { 0 }
  }

  mask
}

// Returns a bit for each slot that has this client's number, whether or not it has recovered.
inline fn Bucket.naming(self, client: u64) -> u32 {
  claim result <= 0xff
  claim every lane in 0..bucket_size { has_bit32(result, lane) == (@clients[lane] == client) }

  var mask: u32 = 0
  for lane in 0..bucket_size {
    mask |= if @clients[lane] == client { u32(1) << lane } else { 0 }
  }

  mask
}

// The claims above are written in terms of these definitions, which are never compiled.

// Whether a slot is one of the 16 that a client can use.
pub spec fn Slots.is_home(self, slot: Slot, client: u64) -> Bool {
  slot.bucket == @buckets_of(client).0 or slot.bucket == @buckets_of(client).1
}

pub spec fn Slots.holds(self, slot: Slot, client: u64, now: Int) -> Bool {
  @is_home(slot, client) and @buckets[slot.bucket].holds(slot.lane, client, now)
}

spec fn Bucket.holds(self, lane: Lane, client: u64, now: Int) -> Bool {
  @clients[lane] == client and @full_at[lane] > now
}

pub spec fn Slots.is_absent(self, client: u64, now: Int) -> Bool {
  (first, second) = @buckets_of(client)
  every lane in 0..bucket_size {
    not @buckets[first].holds(lane, client, now) and not @buckets[second].holds(lane, client, now)
  }
}

// Whether all 16 of a client's slots hold clients who still owe time.
pub spec fn Slots.is_all_occupied(self, client: u64, now: Int) -> Bool {
  (first, second) = @buckets_of(client)
  every lane in 0..bucket_size {
    @buckets[first].full_at[lane] > now and @buckets[second].full_at[lane] > now
  }
}

// Whether a slot is the client's own, or is vacant while the client has none.
pub spec fn Slots.is_place_for(self, slot: Slot, client: u64, now: Int) -> Bool {
  @holds(slot, client, now)
    or (@is_home(slot, client) and @full_at(slot) <= now and @is_absent(client, now))
}

// No client occupies two of its slots.
pub spec fn Slots.is_sound(self, now: Int) -> Bool {
  every client: u64 { @holds_at_most_once(client, now) }
}

spec fn Slots.holds_at_most_once(self, client: u64, now: Int) -> Bool {
  first = @buckets[@buckets_of(client).0]
  second = @buckets[@buckets_of(client).1]
  every i in 0..bucket_size, j in 0..bucket_size {
    not (first.holds(i, client, now) and second.holds(j, client, now))
      and (i == j or not (first.holds(i, client, now) and first.holds(j, client, now)))
      and (i == j or not (second.holds(i, client, now) and second.holds(j, client, now)))
  }
}

pub spec fn Slots.is_all_due_by(self, tick: Int) -> Bool {
  every bucket in @buckets {
    every lane in 0..bucket_size { bucket.full_at[lane] <= tick }
  }
}

// When a client's allowance will be full, which is now if it owes nothing.
pub spec fn Slots.due(self, client: u64, now: Int) -> Int {
  claim result >= now and (result == now) == @is_absent(client, now)

  (first, second) = @buckets_of(client)
  max(@buckets[first].due(client, now, bucket_size), @buckets[second].due(client, now, bucket_size))
}

// The same, going by a bucket's first few lanes.
spec fn Bucket.due(self, client: u64, now: Int, lanes: Int) -> Int {
  require 0 <= lanes <= bucket_size
  claim result >= now
  claim every lane in 0..lanes {
    if @clients[lane] == client { @full_at[lane] <= result }
  }

  claim result == now
    or any lane in 0..lanes { @clients[lane] == client and @full_at[lane] == result }

  if lanes == 0 { return now }
  rest = @due(client, now, lanes - 1)
  if @clients[lanes - 1] == client { max(rest, @full_at[lanes - 1]) } else { rest }
}

// Time passing changes nothing, apart from letting clients recover.
pub proof fn time_passes(slots: Slots, before: Int, now: Int) {
  require before <= now
  claim if slots.is_sound(before) { slots.is_sound(now) }
  claim every client: u64 {
    slots.due(client, now) == max(slots.due(client, before), now)
  }
}

pub proof fn place_has_due(slots: Slots, slot: Slot, client: u64, now: Int) {
  require slots.is_sound(now), slots.is_place_for(slot, client, now)
  claim slots.due(client, now) == max(slots.full_at(slot), now)
}
