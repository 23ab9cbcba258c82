// The memory behind the slots: a fixed list of buckets, each of which reads as eight clients and
// their ticks.
//
// If no debt can be very long, a tick is stored in 32 bits, as an offset from a base. Time outruns
// any base, and moving all of the buckets to a new one would hold up a request for too long. So
// they move in small groups, each when it's next written to.

import ./pace { Debt, Now }

pub const bucket_size = 8

const group_size = 32

// A new base is this far ahead of the time, so that all of an offset's range is in the future.
const base_lead = 1 << 31

// A base then lasts for at least 2^29 ticks. At a tick a microsecond, that's nine minutes, and this
// is just over an hour.
const max_narrow_debt = (1 << 32) - (1 << 29)

pub type Lane = Int where 0 <= it < bucket_size

type Base = Int where 0 <= it <= pace.max_now + base_lead

// Each array is searched by a vector instruction or two.
pub data Bucket { clients: [u64; bucket_size], full_at: [Int; bucket_size] }

// This is 96 bytes, so it's always in two cache lines.
type NarrowBucket { clients: [u64; bucket_size], offsets: [i32; bucket_size] }

// A bit for each of a bucket's slots whose client still owes time, and for each that has a given
// client's number, whether or not it has recovered.
pub data Masks { occupied: u32, naming: u32 }

pub type Buckets {
  pub readonly size: Size,
  // Only one of these two is used.
  wide: List<Bucket>,
  narrow: List<NarrowBucket>,
  group_bases: List<Base>,
  latest_base: Base,
  // While this is 0, the groups' bases needn't be read. Wide buckets count as one stale group.
  stale_groups: Size,
  // What was last set in each slot. The program doesn't keep this, and it's only here for claims.
  pub readonly written: ProofOnly<List<Bucket>>,
}
  where wide.size + narrow.size == size,
    wide.size == 0 or narrow.size == 0,
    stale_groups != 0 or wide.size == 0,
    narrow.size <= group_bases.size * group_size
  claim @group_bases.all(base => base <= @latest_base)
  claim @narrow.size == 0 or @stale_groups == @group_bases.count(base => base != @latest_base)
  claim @written.size == @size
  // Every slot has what was written there, whatever has happened to the bases since.
  claim every index in 0..@wide.size { @wide[index] == @written[index] }
  claim every index in 0..@narrow.size, lane in 0..bucket_size {
    @narrow[index].clients[lane] == @written[index].clients[lane]
      and reads_back(
        @group_bases[index / group_size] + @narrow[index].offsets[lane],
        @written[index].full_at[lane],
        @latest_base - base_lead,
      )
  }

// Every tick starts at 0. None may be set more than `max_debt` ahead of the time.
pub fn Buckets.new(size: Size, max_debt: Debt) -> Buckets {
  claim result.size == size and result.remembers(0) and max_debt <= result.max_debt()
  claim every bucket in result.written {
    bucket.clients == [0; bucket_size] and bucket.full_at == [0; bucket_size]
  }

  narrow_size = if max_debt <= max_narrow_debt { size } else { 0 }
  clients = [u64(0); bucket_size]
  Buckets {
    size,
    wide: List.filled(size - narrow_size, Bucket { clients, full_at: [0; bucket_size] }),
    narrow: List.filled(narrow_size, NarrowBucket { clients, offsets: [0; bucket_size] }),
    group_bases: List<Base>.filled(narrow_size.ceil_div(group_size), 0),
    latest_base: 0,
    stale_groups: Int(narrow_size == 0),
    written: proof_only(List.filled(size, Bucket { clients, full_at: [0; bucket_size] })),
  }
}

// A tick that had passed by the time of a later `set` may read as a later one, up to that time.
pub inline fn Buckets.get(self, index: Size) -> Bucket {
  require index < @size
  claim every lane in 0..bucket_size {
    result.clients[lane] == @written[index].clients[lane]
      and reads_back(result.full_at[lane], @written[index].full_at[lane], @forgotten_until())
  }

  if @wide.size > 0 { return @wide[index] }

  base = @group_bases[index / group_size]
  var full_at = [0; bucket_size]
  for lane in 0..bucket_size { full_at[lane] = base + @narrow[index].offsets[lane] }
  Bucket { clients: @narrow[index].clients, full_at }
}

// Searches two buckets for a client. It gives what `get` would, but seldom has to widen the ticks.
pub inline fn Buckets.search(
  self,
  first: Size,
  second: Size,
  client: u64,
  now: Now,
) -> (Masks, Masks) {
  require first < @size, second < @size
  claim if @remembers(now) {
    result.0.describes(@written[first], client, now)
      and result.1.describes(@written[second], client, now)
  }

  if @stale_groups == 0 and i32.of(now - @latest_base) is some(offset) {
    return (@narrow[first].search(client, offset), @narrow[second].search(client, offset))
  }

  (@get(first).search(client, now), @get(second).search(client, now))
}

// Returns one of the ticks that `get` would.
pub inline fn Buckets.full_at(self, index: Size, lane: Lane) -> Int {
  require index < @size
  claim reads_back(result, @written[index].full_at[lane], @forgotten_until())

  if @stale_groups == 0 { return @latest_base + @narrow[index].offsets[lane] }
  if @wide.size > 0 { return @wide[index].full_at[lane] }
  @group_bases[index / group_size] + @narrow[index].offsets[lane]
}

pub inline fn Buckets.client(self, index: Size, lane: Lane) -> u64 {
  require index < @size
  claim result == @written[index].clients[lane]

  if @wide.size > 0 { @wide[index].clients[lane] } else { @narrow[index].clients[lane] }
}

// The tick mustn't be before `now`, which mustn't decrease from one call to the next.
pub inline fn Buckets.set(edit self, index: Size, lane: Lane, client: u64, full_at: Int, now: Now) {
  require index < @size, full_at >= now
  proved require @remembers(now), full_at - now <= @max_debt()
  spec before = old self
  spec written =
    before.written.with_item_at(index, before.written[index].with_slot(lane, client, full_at))

  claim never panics
  claim @written == written
  claim @remembers(now) and @max_debt() == before.max_debt()

  if @stale_groups == 0 and i32.of(full_at - @latest_base) is some(offset) {
    @narrow[index].clients[lane] = client
    @narrow[index].offsets[lane] = offset
    @written = proof_only(written)
    return
  }

  if @wide.size > 0 {
    @wide[index].clients[lane] = client
    @wide[index].full_at[lane] = full_at
    @written = proof_only(written)
    return
  }

  if full_at - @latest_base > i32.max_value() {
    if full_at - now > max_narrow_debt { panic("no debt is longer than the limit allows") }
    @latest_base = now + base_lead
    @stale_groups = @group_bases.size
  }

  if @group_bases[index / group_size] != @latest_base { @rebase(index / group_size) }
  offset = i32.of(full_at - @latest_base) else panic("time doesn't go backward")
  @narrow[index].clients[lane] = client
  @narrow[index].offsets[lane] = offset
  @written = proof_only(written)
}

pub inline fn Buckets.prefetch(self, index: Size) {
  require index < @size

  if @wide.size > 0 {
    @wide.prefetch(index)
    return
  }

  // Prefetching the whole bucket would take a third instruction, in case it's in three lines.
  @narrow[index].clients.prefetch(0)
  @narrow[index].offsets.prefetch(0)
}

// Moves a group to the latest base. A tick that's too old for it becomes the oldest that isn't,
// which has passed too.
fn Buckets.rebase(edit self, group: Size) {
  require group < @group_bases.size, @narrow.size > 0, @group_bases[group] != @latest_base
  spec before = old self

  claim never panics
  claim @written == before.written and @latest_base == before.latest_base
  claim @group_bases == before.group_bases.with_item_at(group, @latest_base)
  claim @narrow.size == before.narrow.size

  distance = @latest_base - @group_bases[group]
  if distance < 0 { panic("time doesn't go backward") }
  for index in group * group_size..min((group + 1) * group_size, @narrow.size) {
    invariant every at in 0..@narrow.size, lane in 0..bucket_size {
      was = before.narrow[at].offsets[lane]
      @narrow[at].clients[lane] == before.narrow[at].clients[lane]
        and @narrow[at].offsets[lane]
          == if group * group_size <= at < index {
            max(was - distance, i32.min_value())
          } else {
            was
          }
    }

    move_back(edit @narrow[index].offsets, distance)
  }

  prove every at in 0..@narrow.size, lane in 0..bucket_size {
    was = before.narrow[at].offsets[lane]
    @narrow[at].offsets[lane]
      == if at / group_size == group { max(was - distance, i32.min_value()) } else { was }
  }

  @group_bases[group] = @latest_base
  @stale_groups -= 1
}

inline fn move_back(edit offsets: [i32; bucket_size], distance: Int) {
  require distance >= 0
  claim every lane in 0..bucket_size {
    offsets[lane] == max((old offsets)[lane] - distance, i32.min_value())
  }

  for edit offset in offsets { offset = i32(max(offset - distance, i32.min_value())) }
}

// Returns how many of a bucket's slots hold clients who still owe time.
pub inline fn Bucket.count(self, now: Int) -> Int {
  claim result == @load(now)

  mask_of(lane => @full_at[lane] > now).count_ones()
}

inline fn Bucket.search(self, client: u64, now: Int) -> Masks {
  claim result.describes(self, client, now)

  Masks {
    occupied: mask_of(lane => @full_at[lane] > now),
    naming: mask_of(lane => @clients[lane] == client),
  }
}

inline fn NarrowBucket.search(self, client: u64, now: i32) -> Masks {
  claim result.occupied <= 0xff and result.naming <= 0xff
  claim every lane in 0..bucket_size {
    has_bit32(result.occupied, lane) == (@offsets[lane] > now)
      and has_bit32(result.naming, lane) == (@clients[lane] == client)
  }

  Masks {
    occupied: mask_of(lane => @offsets[lane] > now),
    naming: mask_of(lane => @clients[lane] == client),
  }
}

inline fn mask_of(is_set: fn(Lane) -> Bool) -> u32 {
  claim result <= 0xff
  claim every lane in 0..bucket_size { has_bit32(result, lane) == is_set(lane) }

  var mask: u32 = 0
  for lane in 0..bucket_size {
    mask |= if is_set(lane) { u32(1) << lane } else { 0 }
  }

  mask
}

// These are for claims, and are never compiled.

// A new base forgets what came before its own time.
pub spec fn Buckets.forgotten_until(self) -> Int { @latest_base - base_lead }

// Whether a time is recent enough to be used.
pub spec fn Buckets.remembers(self, now: Int) -> Bool { @forgotten_until() <= now }

// How far ahead of the time a tick can be set.
pub spec fn Buckets.max_debt(self) -> Int {
  if @narrow.size > 0 { max_narrow_debt } else { Int.max_value() }
}

// A tick reads back exactly, unless it's been forgotten. Then it reads as another that has.
pub spec fn reads_back(read: Int, written: Int, forgotten_until: Int) -> Bool {
  read == written or written <= read <= forgotten_until
}

pub spec fn Masks.describes(self, bucket: Bucket, client: u64, now: Int) -> Bool {
  @occupied <= 0xff and @naming <= 0xff and every lane in 0..bucket_size {
    has_bit32(@occupied, lane) == (bucket.full_at[lane] > now)
      and has_bit32(@naming, lane) == (bucket.clients[lane] == client)
  }
}

pub spec fn Bucket.with_slot(self, lane: Lane, client: u64, full_at: Int) -> Bucket {
  require Int.min_value() <= full_at <= Int.max_value()

  var after = self
  after.clients[lane] = client
  after.full_at[lane] = full_at
  after
}

pub spec fn Bucket.holds(self, lane: Lane, client: u64, now: Int) -> Bool {
  @clients[lane] == client and @full_at[lane] > now
}

pub spec fn Bucket.has(self, client: u64, now: Int) -> Bool {
  any lane in 0..bucket_size { @holds(lane, client, now) }
}

pub spec fn Bucket.is_full(self, now: Int) -> Bool {
  every lane in 0..bucket_size { @full_at[lane] > now }
}

// Whether the two differ only in slots that are vacant in both.
pub spec fn Bucket.is_like(self, other: Bucket, now: Int) -> Bool {
  every lane in 0..bucket_size {
    (@full_at[lane] <= now and other.full_at[lane] <= now)
      or (@full_at[lane] == other.full_at[lane] and @clients[lane] == other.clients[lane])
  }
}

// How many of a bucket's slots are occupied.
pub spec fn Bucket.load(self, now: Int) -> Int {
  var count = 0
  for lane in 0..bucket_size { count += Int(@full_at[lane] > now) }
  count
}

// The client in each occupied slot of the first few lanes.
pub spec fn Bucket.occupants(self, now: Int, lanes: Int) -> [u64] {
  require 0 <= lanes <= bucket_size

  if lanes == 0 { return [] }
  rest = @occupants(now, lanes - 1)
  if @full_at[lanes - 1] > now { rest + [@clients[lanes - 1]] } else { rest }
}

// The first lane that has the client, or else the first that's vacant.
pub spec fn Bucket.lane_for(self, client: u64, now: Int) -> Lane {
  opaque

  claim if @has(client, now) {
    @holds(result, client, now) and every lane in 0..result { not @holds(lane, client, now) }
  } else if not @is_full(now) {
    @full_at[result] <= now and every lane in 0..result { @full_at[lane] > now }
  }

  for lane in 0..bucket_size {
    if @holds(lane, client, now) { return lane }
  }

  for lane in 0..bucket_size {
    if @full_at[lane] <= now { return lane }
  }

  0
}

// When a client's allowance will be full, going by a bucket's first few lanes.
pub spec fn Bucket.due(self, client: u64, now: Int, lanes: Int) -> Int {
  require 0 <= lanes <= bucket_size
  claim result >= now
  claim every lane in 0..lanes {
    if @clients[lane] == client { @full_at[lane] <= result }
  }

  claim result == now
    or any lane in 0..lanes { @clients[lane] == client and @full_at[lane] == result }

  if lanes == 0 { return now }
  rest = @due(client, now, lanes - 1)
  if @clients[lanes - 1] == client { max(rest, @full_at[lanes - 1]) } else { rest }
}
