// A fixed hash table from a client to the tick when its allowance will be full again.
//
// Each client can be in either of two buckets of eight slots. A slot is occupied only while its
// tick is in the future, so nothing ever has to be removed. That relies on `now` never decreasing
// from one store to the next.

part carry, contents, proofs/carry, proofs/slots

import ./buckets { Bucket, Buckets, Lane, Masks, bucket_size }
import ./handover { Handover }
import ./pace { Debt, Now }

// The table has 16 slots for every 10 clients that it's meant to hold. At that load, a few
// newcomers in a million find both of their buckets occupied. With buckets of four, which are about
// a quarter faster, over one in a hundred does.
const clients_per_pair = 10

// The most clients that a table can be sized for.
pub type Capacity = Int where 1 <= it <= 1 << 32

pub type PairCount = Int where 1 <= it <= 1 << 29

// A client's first bucket has an even index and its second an odd one, so they're never the same.
pub type Slots { buckets: Buckets, pub readonly pairs: PairCount, seed: u64 }
  where buckets.size == 2 * pairs

pub type Slot {
  bucket: Size,
  lane: Lane,
  // Whether the client's first bucket will be full once this slot is occupied.
  pub readonly fills_first: Bool,
}

pub fn Slots.new(capacity: Capacity, max_debt: Debt, seed: u64) -> Slots {
  claim result.remembers(0) and max_debt <= result.max_debt()
  claim result.contents().is_new(capacity, seed)

  pairs = capacity.ceil_div(clients_per_pair)
  Slots { buckets: Buckets.new(2 * pairs, max_debt), pairs, seed }
}

// Returns the slot that the client occupies, or else a vacant one in the emptier of its buckets.
// Returns none if other clients occupy both buckets.
pub inline fn Slots.find(self, client: u64, now: Now) -> Slot? {
  proved require @remembers(now)
  spec contents = @contents()

  claim (result is none) == contents.is_crowded_out(client, now)
  claim if result is some(slot) { @has(slot) and contents.is_place_for(slot, client, now) }

  (first, second) = @buckets_of(client)
  (in_first, in_second) = @buckets.search(first, second, client, now)

  // These masks have a bit for each of the 16 slots, and the first bucket has the low ones. They're
  // both always worked out, since a branch on whether the client is known would be hard to predict.
  own = (in_first.occupied & in_first.naming)
    | ((in_second.occupied & in_second.naming) << bucket_size)

  // Giving every tie to the first bucket spreads clients more evenly than a fair choice would.
  vacant = if in_first.occupied.count_ones() <= in_second.occupied.count_ones() {
    in_first.occupied ^ 0xff
  } else {
    (in_second.occupied ^ 0xff) << bucket_size
  }

  choices = if own != 0 { own } else { vacant }
  proof choices_are_right(contents, client, now, in_first, in_second, own, vacant)
  if choices == 0 { return none }
  bit = choices.trailing_zeros()
  proof first_choice_is_place(contents, client, now, choices)
  proof fills_all_bits(in_first.occupied, bit)
  Slot {
    bucket: if bit < bucket_size { first } else { second },
    lane: bit % bucket_size,
    fills_first: (in_first.occupied | (u32(1) << bit)) & 0xff == 0xff,
  }
}

// Returns the tick in a slot, which is in the past if the slot is vacant.
pub inline fn Slots.full_at(self, slot: Slot) -> Int {
  proved require @has(slot)
  claim buckets.reads_back(result, @contents().full_at(slot), @buckets.forgotten_until())

  @buckets.full_at(slot.bucket, slot.lane)
}

// Returns the tick when a client's allowance will be full, which is now if it owes nothing.
pub inline fn Slots.due(self, client: u64, now: Now) -> Int {
  proved require @remembers(now), @contents().is_sound(now)
  claim result == @contents().due(client, now)

  slot = @find(client, now) else return now
  proof place_has_due(@contents(), slot, client, now)
  max(@full_at(slot), now)
}

pub inline fn Slots.store(edit self, slot: Slot, client: u64, full_at: Int, now: Now) {
  proved require @has(slot), @remembers(now), full_at - now <= @max_debt()
  require full_at >= now
  spec before = old self

  claim never panics
  claim @remembers(now) and @max_debt() == before.max_debt()

  // Storing in the slot that `find` gave changes this client's tick, and nobody else's.
  claim if before.contents().is_place_for(slot, client, now) {
    @contents() == before.contents().with_due(client, full_at, now)
  }

  @buckets.set(slot.bucket, slot.lane, client, full_at, now)
}

// Returns the first tick at which one of the client's 16 slots is vacant, as things stand.
pub fn Slots.first_vacancy(self, client: u64) -> Int {
  spec contents = @contents()

  claim not contents.is_all_occupied(client, result)
  claim every now: Int {
    if @remembers(now) { contents.is_all_occupied(client, now) == (now < result) }
  }

  (first, second) = @buckets_of(client)
  in_first = @buckets.get(first).full_at
  in_second = @buckets.get(second).full_at
  var earliest = Int.max_value()
  for lane in 0..bucket_size {
    earliest = min(earliest, min(in_first[lane], in_second[lane]))
  }

  earliest
}

// A tick that has passed may read as another that has.
pub inline fn Slots.bucket(self, index: Size) -> Bucket {
  require index < 2 * @pairs
  claim every lane in 0..bucket_size {
    written = @contents().buckets[index]
    result.clients[lane] == written.clients[lane]
      and buckets.reads_back(
        result.full_at[lane],
        written.full_at[lane],
        @buckets.forgotten_until(),
      )
  }

  @buckets.get(index)
}

// Returns how many slots are occupied.
pub inline fn Slots.count(self, now: Int) -> Int {
  proved require @remembers(now)
  claim result == @contents().load(now) and 0 <= result <= bucket_size * 2 * @pairs

  var count = 0
  for index in 0..@buckets.size { count += @count_in(index, now) }

  count
}

// Returns how many of a bucket's slots are occupied.
pub inline fn Slots.count_in(self, index: Size, now: Int) -> Int {
  require index < 2 * @pairs
  proved require @remembers(now)
  claim result == @contents().buckets[index].load(now) and 0 <= result <= bucket_size

  @buckets.get(index).count(now)
}

// Returns which pair has the client's first bucket.
pub inline fn Slots.first_pair(self, client: u64) -> Size {
  claim result < @pairs and result == @contents().first_pair(client)

  scale(u32(hash(client, @seed) >> 32), @pairs)
}

pub inline fn Slots.prefetch(self, client: u64) {
  (first, second) = @buckets_of(client)
  @buckets.prefetch(first)
  @buckets.prefetch(second)
}

inline fn Slots.buckets_of(self, client: u64) -> (Size, Size) {
  claim result.0 < @buckets.size and result.1 < @buckets.size and result.0 != result.1
  claim result.0 == @contents().first(client) and result.1 == @contents().second(client)

  (2 * @first_pair(client), 2 * scale(u32.wrap(hash(client, @seed)), @pairs) + 1)
}

// The index of heavy debtors uses this too. One round would leave some runs of numbers in clumps.
pub inline fn hash(client: u64, seed: u64) -> u64 {
  mix(mix(client ^ seed, 0x9e37_79b9_7f4a_7c15), 0xd1b5_4a32_d192_ed03)
}

// Folds the two halves of a 128-bit product together, so that each bit depends on all of the input.
inline fn mix(value: u64, factor: u64) -> u64 { (value *% factor) ^ value.mul_high(factor) }

// Maps a hash evenly onto 0..count, without a division.
inline fn scale(hash: u32, count: PairCount) -> Size { (Int(hash) * count) >> 32 }

// The claims above are written in terms of these definitions, which are never compiled.

pub spec fn Slots.has(self, slot: Slot) -> Bool { slot.bucket < @buckets.size }

pub spec fn Slots.remembers(self, now: Int) -> Bool { @buckets.remembers(now) }

pub spec fn Slots.max_debt(self) -> Int { @buckets.max_debt() }

pub spec fn Slots.contents(self) -> Contents {
  Contents { buckets: @buckets.written, pairs: @pairs, seed: @seed }
}
