// Charges that have been granted, but aren't in the buckets yet.
//
// A large table's buckets are seldom in the processor's cache. If a request is sure to proceed,
// it's answered at once, and its charge waits here while they load. Being sure takes a vacant slot,
// so this also has a mark for each first bucket that can't be counted on to have one.

import ./pace { Debt, Now }
import ./slots { PairCount }

// This many give the buckets time to load. More are no faster, and take longer to settle.
const batch_size = 16

pub data Charge { client: u64, tick: Now, price: Debt }

type Count = Int where 0 <= it <= batch_size

pub type Backlog {
  // A bit for each first bucket. It's set if the bucket is full, or one of its clients has a charge
  // here. So no two charges share a first bucket, and nothing can take the vacancy that one needs.
  marks: List<u64>,
  pub readonly pairs: PairCount,
  pub readonly size: Count,
  pub readonly charges: [Charge; batch_size],
} where pairs <= marks.size * 64

pub fn Backlog.new(pairs: PairCount) -> Backlog {
  claim result.pairs == pairs and result.size == 0

  Backlog {
    marks: List.filled(pairs.ceil_div(64), u64(0)),
    pairs,
    size: 0,
    charges: [Charge { client: 0, tick: 0, price: 0 }; batch_size],
  }
}

pub inline fn Backlog.is_full(self) -> Bool { @size == batch_size }

// Adds a charge for a client whose first bucket is in the given pair, and marks that bucket.
pub inline fn Backlog.push(edit self, charge: Charge, pair: Size) {
  require not @is_full(), pair < @pairs
  spec before = old self

  claim @size == before.size + 1 and @charges == before.charges.with_item_at(before.size, charge)
  claim @has_mark(pair) and @has_other_marks_of(before, pair)

  @mark(pair)
  @charges[@size] = charge
  @size += 1
}

// Returns the place of a client's charge, if it has one here. Its first bucket is in the given
// pair.
pub inline fn Backlog.find(self, client: u64, pair: Size) -> Size? {
  require pair < @pairs
  claim if result is some(at) { at < @size and @charges[at].client == client }
  claim if result is none and @has_mark(pair) {
    every at in 0..@size { @charges[at].client != client }
  }

  if not @is_marked(pair) { return none }
  @charges[..@size].find_where(charge => charge.client == client)
}

// Forgets the charges, but leaves the marks to whoever put them in the buckets.
pub inline fn Backlog.clear(edit self) {
  claim @size == 0 and @pairs == old @pairs
  claim every pair in 0..@pairs { @has_mark(pair) == (old self).has_mark(pair) }

  @size = 0
}

pub inline fn Backlog.is_marked(self, pair: Size) -> Bool {
  require pair < @pairs
  claim result == @has_mark(pair)

  @marks[pair / 64] & bit_for(pair) != 0
}

pub inline fn Backlog.mark(edit self, pair: Size) {
  require pair < @pairs
  claim @has_mark(pair) and @has_other_marks_of(old self, pair)

  @marks[pair / 64] |= bit_for(pair)
}

pub inline fn Backlog.unmark(edit self, pair: Size) {
  require pair < @pairs
  claim not @has_mark(pair) and @has_other_marks_of(old self, pair)

  @marks[pair / 64] &= ~bit_for(pair)
}

inline fn bit_for(pair: Size) -> u64 { u64(1) << (pair % 64) }

// These are for claims, and are never compiled.

pub spec fn Backlog.has_mark(self, pair: Int) -> Bool {
  opaque

  0 <= pair < @pairs and has_bit(@marks[pair / 64], pair % 64)
}

// Whether every pair but one is marked just as it was before.
pub spec fn Backlog.has_other_marks_of(self, before: Backlog, pair: Int) -> Bool {
  @pairs == before.pairs
    and every other in 0..@pairs { other == pair or @has_mark(other) == before.has_mark(other) }
}
