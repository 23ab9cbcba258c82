// What the slots hold, and what that means. It has whole ticks, with no bases or masks, and the
// claims about the table are written in its terms. None of it is compiled.
part of slots

pub spec data Contents { buckets: List<Bucket>, pairs: PairCount, seed: u64 }
  where buckets.size == 2 * pairs

pub spec fn Contents.first_pair(self, client: u64) -> Int {
  claim 0 <= result < @pairs

  pair_for(u32(hash(client, @seed) >> 32), @pairs)
}

// The indexes of a client's two buckets.
pub spec fn Contents.first(self, client: u64) -> Int { 2 * @first_pair(client) }

pub spec fn Contents.second(self, client: u64) -> Int {
  2 * pair_for(u32.wrap(hash(client, @seed)), @pairs) + 1
}

spec fn pair_for(hash: u32, pairs: PairCount) -> Int {
  opaque

  claim 0 <= result < pairs

  scale(hash, pairs)
}

// When a client's allowance will be full, which is now if it owes nothing.
pub spec fn Contents.due(self, client: u64, now: Int) -> Int {
  opaque

  claim result >= now and (result == now) == @is_absent(client, now)

  max(
    @buckets[@first(client)].due(client, now, bucket_size),
    @buckets[@second(client)].due(client, now, bucket_size),
  )
}

pub spec fn Contents.is_absent(self, client: u64, now: Int) -> Bool {
  not @buckets[@first(client)].has(client, now) and not @buckets[@second(client)].has(client, now)
}

// Whether all 16 of a client's slots hold clients who still owe time.
pub spec fn Contents.is_all_occupied(self, client: u64, now: Int) -> Bool {
  @buckets[@first(client)].is_full(now) and @buckets[@second(client)].is_full(now)
}

pub spec fn Contents.is_crowded_out(self, client: u64, now: Int) -> Bool {
  @is_absent(client, now) and @is_all_occupied(client, now)
}

// Whether the first bucket of a pair has a vacant slot.
pub spec fn Contents.has_vacancy(self, pair: Int, now: Int) -> Bool {
  0 <= pair < @pairs and not @buckets[2 * pair].is_full(now)
}

// No client occupies two of its slots, or any slot that isn't one of its own.
pub spec fn Contents.is_sound(self, now: Int) -> Bool {
  opaque

  @has_no_strays(now) and every client: u64 { @holds_at_most_once(client, now) }
}

spec fn Contents.has_no_strays(self, now: Int) -> Bool {
  opaque

  every index in 0..@buckets.size, lane in 0..bucket_size {
    client = @buckets[index].clients[lane]
    @buckets[index].full_at[lane] <= now or index == @first(client) or index == @second(client)
  }
}

spec fn Contents.holds_at_most_once(self, client: u64, now: Int) -> Bool {
  first = @buckets[@first(client)]
  second = @buckets[@second(client)]
  every i in 0..bucket_size, j in 0..bucket_size {
    not (first.holds(i, client, now) and second.holds(j, client, now))
      and (i == j or not (first.holds(i, client, now) and first.holds(j, client, now)))
      and (i == j or not (second.holds(i, client, now) and second.holds(j, client, now)))
  }
}

// How many slots are occupied.
pub spec fn Contents.load(self, now: Int) -> Int { @buckets.sum(bucket => bucket.load(now)) }

// The client in each occupied slot of the first few buckets.
pub spec fn Contents.occupants(self, now: Int, count: Int) -> [u64] {
  require 0 <= count <= @buckets.size

  if count == 0 { return [] }
  @occupants(now, count - 1) + @buckets[count - 1].occupants(now, bucket_size)
}

pub spec fn Contents.is_all_due_by(self, tick: Int) -> Bool {
  opaque

  every index in 0..@buckets.size, lane in 0..bucket_size { @buckets[index].full_at[lane] <= tick }
}

// Whether the two differ only in slots that are vacant in both.
pub spec fn Contents.is_like(self, other: Contents, now: Int) -> Bool {
  opaque

  @pairs == other.pairs
    and @seed == other.seed
    and every index in 0..@buckets.size { @buckets[index].is_like(other.buckets[index], now) }
}

pub spec fn Contents.is_new(self, capacity: Capacity, seed: u64) -> Bool {
  @has_layout(capacity, seed) and @is_blank()
}

// Whether clients have the buckets that they would in a new table with this capacity and seed.
pub spec fn Contents.has_layout(self, capacity: Capacity, seed: u64) -> Bool {
  @pairs == capacity.ceil_div(clients_per_pair) and @seed == seed
}

pub spec fn Contents.is_blank(self) -> Bool {
  every index in 0..@buckets.size, lane in 0..bucket_size {
    @buckets[index].clients[lane] == 0 and @buckets[index].full_at[lane] == 0
  }
}

// A client stays in its bucket. A newcomer goes to the emptier one, and to the first on a tie.
pub spec fn Contents.bucket_for(self, client: u64, now: Int) -> Int {
  opaque

  claim result == @first(client) or result == @second(client)

  first = @buckets[@first(client)]
  second = @buckets[@second(client)]
  if first.has(client, now) { return @first(client) }
  if second.has(client, now) { return @second(client) }
  if first.load(now) <= second.load(now) { @first(client) } else { @second(client) }
}

pub spec fn Contents.lane_for(self, client: u64, now: Int) -> Lane {
  @buckets[@bucket_for(client, now)].lane_for(client, now)
}

// Whether a slot is the one that a client's tick goes in.
pub spec fn Contents.is_place_for(self, slot: Slot, client: u64, now: Int) -> Bool {
  slot.bucket == @bucket_for(client, now)
    and slot.lane == @lane_for(client, now)
    and slot.fills_first == every lane in 0..bucket_size {
      @buckets[@first(client)].full_at[lane] > now
        or (slot.bucket == @first(client) and slot.lane == lane)
    }
}

pub spec fn Contents.full_at(self, slot: Slot) -> Int {
  require slot.bucket < @buckets.size

  @buckets[slot.bucket].full_at[slot.lane]
}

// The contents after a client's tick has been put in its place.
pub spec fn Contents.with_due(self, client: u64, full_at: Int, now: Int) -> Contents {
  opaque

  require Int.min_value() <= full_at <= Int.max_value()
  claim result.pairs == @pairs and result.seed == @seed

  index = @bucket_for(client, now)
  bucket = @buckets[index].with_slot(@lane_for(client, now), client, full_at)
  Contents { ..self, buckets: @buckets.with_item_at(index, bucket) }
}
