// The memory behind the slots: a fixed list of buckets, each of which reads as eight clients and
// their ticks.
//
// If no debt can be very long, a tick is stored in 32 bits, as an offset from a base. Time outruns
// any base, and moving all of the buckets to a new one would hold up a request for too long. So
// they move in small groups, each when it's next written to.

import hint
import ./pace { Debt, Now }

pub const bucket_size = 8

const group_size = 32

// A new base is this far ahead of the time, so that all of an offset's range is in the future.
const base_lead = 1 << 31

// A base then lasts for at least 2^29 ticks. At a tick a microsecond, that's nine minutes, and this
// is just over an hour.
const max_narrow_debt = (1 << 32) - (1 << 29)

pub type Lane = Int where 0 <= it < bucket_size

type Base = Int where 0 <= it <= pace.max_now + base_lead

// Each array is searched by a vector instruction or two.
pub data Bucket { clients: [u64; bucket_size], full_at: [Int; bucket_size] }

// This is 96 bytes, so it's always in two cache lines.
type NarrowBucket { clients: [u64; bucket_size], offsets: [i32; bucket_size] }

pub type Buckets {
  pub readonly size: Size,
  // Only one of these two is used.
  wide: List<Bucket>,
  narrow: List<NarrowBucket>,
  group_bases: List<Base>,
  latest_base: Base,
}
  where wide.size + narrow.size == size,
    wide.size == 0 or narrow.size == 0,
    narrow.size <= group_bases.size * group_size

// Every tick starts at 0. None may be set more than `max_debt` ahead of the time.
pub fn Buckets.new(size: Size, max_debt: Debt) -> Buckets {
  claim result.size == size

  narrow_size = if max_debt <= max_narrow_debt { size } else { 0 }
  clients = [u64(0); bucket_size]
  Buckets {
    size,
    wide: List.filled(size - narrow_size, Bucket { clients, full_at: [0; bucket_size] }),
    narrow: List.filled(narrow_size, NarrowBucket { clients, offsets: [0; bucket_size] }),
    group_bases: List<Base>.filled(narrow_size.ceil_div(group_size), 0),
    latest_base: 0,
  }
}

// A tick that had passed by the time of a later `set` may read as a later one, up to that time.
pub inline fn Buckets.get(self, index: Size) -> Bucket {
  require index < @size

  if @wide.size > 0 { return @wide[index] }

  base = @group_bases[index / group_size]
  var full_at = [0; bucket_size]
  for lane in 0..bucket_size { full_at[lane] = base + @narrow[index].offsets[lane] }
  Bucket { clients: @narrow[index].clients, full_at }
}

// The tick mustn't be before `now`, which mustn't decrease from one call to the next.
pub inline fn Buckets.set(edit self, index: Size, lane: Lane, client: u64, full_at: Int, now: Now) {
  require index < @size, full_at >= now

  if @wide.size > 0 {
    @wide[index].clients[lane] = client
    @wide[index].full_at[lane] = full_at
    return
  }

  if full_at - @latest_base > i32.max_value() { @latest_base = now + base_lead }
  if @group_bases[index / group_size] != @latest_base { @rebase(index / group_size) }
  offset = i32.of(full_at - @latest_base) else panic("no debt is longer than the limit allows")
  @narrow[index].clients[lane] = client
  @narrow[index].offsets[lane] = offset
}

pub inline fn Buckets.prefetch(self, index: Size) {
  require index < @size

  if @wide.size > 0 {
    @wide.prefetch(index)
  } else {
    // Prefetching the whole bucket would take a third instruction, in case it's in three lines.
    @narrow[index].clients.prefetch(0)
    @narrow[index].offsets.prefetch(0)
  }
}

// Moves a group to the latest base. A tick that's too old for it becomes the oldest that isn't,
// which has passed too.
fn Buckets.rebase(edit self, group: Size) {
  require group < @group_bases.size

  hint.no_inline()
  distance = @latest_base - @group_bases[group]
  if distance < 0 { panic("time doesn't go backward") }
  for index in group * group_size..min((group + 1) * group_size, @narrow.size) {
    for edit offset in @narrow[index].offsets {
      offset = i32(max(offset - distance, i32.min_value()))
    }
  }

  @group_bases[group] = @latest_base
}

// Returns a bit for each slot whose client still owes time.
pub inline fn Bucket.occupied(self, now: Int) -> u32 {
  claim result <= 0xff
  claim every lane in 0..bucket_size { has_bit32(result, lane) == (@full_at[lane] > now) }

  var mask: u32 = 0
  for lane in 0..bucket_size {
    mask |= if @full_at[lane] > now { u32(1) << lane } else { 0 }
  }

  mask
}

// Returns a bit for each slot that has this client's number, whether or not it has recovered.
pub inline fn Bucket.naming(self, client: u64) -> u32 {
  claim result <= 0xff
  claim every lane in 0..bucket_size { has_bit32(result, lane) == (@clients[lane] == client) }

  var mask: u32 = 0
  for lane in 0..bucket_size {
    mask |= if @clients[lane] == client { u32(1) << lane } else { 0 }
  }

  mask
}

// These are for claims, and are never compiled.

pub spec fn Bucket.holds(self, lane: Lane, client: u64, now: Int) -> Bool {
  @clients[lane] == client and @full_at[lane] > now
}

// When a client's allowance will be full, going by a bucket's first few lanes.
pub spec fn Bucket.due(self, client: u64, now: Int, lanes: Int) -> Int {
  require 0 <= lanes <= bucket_size
  claim result >= now
  claim every lane in 0..lanes {
    if @clients[lane] == client { @full_at[lane] <= result }
  }

  claim result == now
    or any lane in 0..lanes { @clients[lane] == client and @full_at[lane] == result }

  if lanes == 0 { return now }
  rest = @due(client, now, lanes - 1)
  if @clients[lanes - 1] == client { max(rest, @full_at[lanes - 1]) } else { rest }
}
