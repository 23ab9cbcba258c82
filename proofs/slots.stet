// What time and stores do to the slots' contents.
part of slots

// Time passing changes nothing, apart from letting clients recover.
pub proof fn time_passes(contents: Contents, before: Int, now: Int) {
  require before <= now
  claim if contents.is_sound(before) { contents.is_sound(now) }
  claim every client: u64 {
    contents.due(client, now) == max(contents.due(client, before), now)
  }
}

// A client's place is its own slot, or is vacant while the client has none.
pub proof fn place_is_free(contents: Contents, client: u64, now: Int) {
  require not contents.is_crowded_out(client, now)

  spec bucket = contents.buckets[contents.bucket_for(client, now)]
  spec lane = contents.lane_for(client, now)
  claim bucket.holds(lane, client, now)
    or (bucket.full_at[lane] <= now and contents.is_absent(client, now))

  first = contents.buckets[contents.first(client)]
  full_has_most(first, now)
}

proof fn full_has_most(bucket: Bucket, now: Int) {
  claim (bucket.load(now) == bucket_size) == bucket.is_full(now) and bucket.load(now) <= bucket_size
}

pub proof fn place_has_due(contents: Contents, slot: Slot, client: u64, now: Int) {
  require contents.is_sound(now), not contents.is_crowded_out(client, now)
  require contents.is_place_for(slot, client, now)
  claim contents.due(client, now) == max(contents.full_at(slot), now)

  place_is_free(contents, client, now)
}

// Putting a client's tick in its place changes that client's debt, and nobody else's.
pub proof fn only_its_due_changes(before: Contents, client: u64, full_at: Int, now: Int) {
  require before.is_sound(now),
    not before.is_crowded_out(client, now),
    0 <= now <= full_at <= Int.max_value()

  spec after = before.with_due(client, full_at, now)
  claim after.is_sound(now)
  claim after.due(client, now) == full_at
  claim every other: u64 {
    other == client or after.due(other, now) == before.due(other, now)
  }

  index = before.bucket_for(client, now)
  lane = before.lane_for(client, now)
  place_is_free(before, client, now)

  writer_has_due(before, after, index, lane, client, full_at, now)
  writer_is_no_stray(before, after, index, lane, client, full_at, now)
  prove every other: u64 {
    other == client
      or (after.holds_at_most_once(other, now) and after.due(other, now) == before.due(other, now))
  } by {
    other_keeps_due(before, after, index, lane, client, full_at, now, other)
  }
}

spec fn Contents.differs_only_at(
  self,
  before: Contents,
  index: Int,
  lane: Lane,
  client: u64,
  full_at: Int,
) -> Bool {
  @pairs == before.pairs
    and @seed == before.seed
    and every at in 0..@buckets.size, k in 0..bucket_size {
      if at == index and k == lane {
        @buckets[at].clients[k] == client and @buckets[at].full_at[k] == full_at
      } else {
        @buckets[at].clients[k] == before.buckets[at].clients[k]
          and @buckets[at].full_at[k] == before.buckets[at].full_at[k]
      }
    }
}

proof fn writer_has_due(
  before: Contents,
  after: Contents,
  index: Int,
  lane: Lane,
  client: u64,
  full_at: Int,
  now: Int,
) {
  require after.differs_only_at(before, index, lane, client, full_at), now <= full_at
  require index == before.first(client) or index == before.second(client)
  require before.holds_at_most_once(client, now)
  require before.buckets[index].holds(lane, client, now) or before.is_absent(client, now)
  claim after.holds_at_most_once(client, now) and after.due(client, now) == full_at

  first = before.first(client)
  second = before.second(client)
  prove after.first(client) == first and after.second(client) == second
  prove every k in 0..bucket_size {
    (first == index and k == lane) or not after.buckets[first].holds(k, client, now)
  }

  prove every k in 0..bucket_size {
    (second == index and k == lane) or not after.buckets[second].holds(k, client, now)
  }

  prove after.buckets[index].clients[lane] == client
    and after.buckets[index].full_at[lane] == full_at
}

proof fn writer_is_no_stray(
  before: Contents,
  after: Contents,
  index: Int,
  lane: Lane,
  client: u64,
  full_at: Int,
  now: Int,
) {
  require after.differs_only_at(before, index, lane, client, full_at), before.has_no_strays(now)
  require index == before.first(client) or index == before.second(client)
  claim after.has_no_strays(now)

  same_layout_has_same_buckets(after, before)
}

proof fn same_layout_has_same_buckets(one: Contents, other: Contents) {
  require one.pairs == other.pairs, one.seed == other.seed
  claim every client: u64 {
    one.first(client) == other.first(client) and one.second(client) == other.second(client)
  }
}

proof fn other_keeps_due(
  before: Contents,
  after: Contents,
  index: Int,
  lane: Lane,
  client: u64,
  full_at: Int,
  now: Int,
  other: u64,
) {
  require after.differs_only_at(before, index, lane, client, full_at),
    0 <= index < before.buckets.size
  require other != client, not before.buckets[index].holds(lane, other, now)
  require before.holds_at_most_once(other, now)
  claim after.holds_at_most_once(other, now) and after.due(other, now) == before.due(other, now)

  first = before.first(other)
  second = before.second(other)
  same_holdings(before.buckets[first], after.buckets[first], other, now)
  same_holdings(before.buckets[second], after.buckets[second], other, now)
}

proof fn same_holdings(before: Bucket, after: Bucket, client: u64, now: Int) {
  require every lane in 0..bucket_size {
    before.holds(lane, client, now) == after.holds(lane, client, now)
      and (not before.holds(lane, client, now) or before.full_at[lane] == after.full_at[lane])
  }

  claim after.due(client, now, bucket_size) == before.due(client, now, bucket_size)
}

// Nor does it touch another pair's first bucket, or put any other tick later.
pub proof fn only_its_slot_changes(before: Contents, client: u64, full_at: Int, now: Int) {
  require 0 <= full_at <= Int.max_value()

  spec after = before.with_due(client, full_at, now)
  claim every pair in 0..before.pairs {
    pair == before.first_pair(client) or after.buckets[2 * pair] == before.buckets[2 * pair]
  }

  claim every bound: Int {
    if before.is_all_due_by(bound) and full_at <= bound { after.is_all_due_by(bound) }
  }
}

// A tick that has passed leaves its slot vacant.
pub proof fn recovered_leaves_vacancy(before: Contents, client: u64, now: Int) {
  require 0 <= now <= Int.max_value()
  claim not before.with_due(client, now, now).is_all_occupied(client, now)
}

pub proof fn blank_has_no_debts(contents: Contents) {
  require contents.is_blank()
  claim contents.is_sound(0) and contents.is_all_due_by(0)
  claim every client: u64 {
    contents.due(client, 0) == 0 and not contents.is_all_occupied(client, 0)
  }

  claim every pair in 0..contents.pairs { contents.has_vacancy(pair, 0) }
}

pub proof fn occupied_is_bounded(contents: Contents, client: u64, now: Int, bound: Int) {
  require contents.is_all_due_by(bound), contents.is_all_occupied(client, now)
  claim now < bound
}

pub proof fn tick_is_bounded(contents: Contents, index: Int, lane: Lane, bound: Int) {
  require contents.is_all_due_by(bound), 0 <= index < contents.buckets.size
  claim contents.buckets[index].full_at[lane] <= bound
}

// Counting.

// The occupied slots list each client who owes time once, and nobody else.
pub proof fn occupants_are_debtors(contents: Contents, now: Int) {
  require contents.is_sound(now)

  spec all = contents.occupants(now, contents.buckets.size)
  claim all.size == contents.load(now)
  claim every client: u64 { all.count_of(client) == Int(contents.due(client, now) > now) } by {
    listed_once(contents, client, now, contents.buckets.size)
  }

  occupants_add_up(contents, now, contents.buckets.size)
}

// So no slot is occupied at a later tick just if every client will have recovered by then.
pub proof fn empty_means_recovered(contents: Contents, now: Int, later: Int) {
  require contents.is_sound(now), now <= later
  claim (contents.load(later) == 0) == every client: u64 { contents.due(client, now) <= later }

  all = contents.occupants(later, contents.buckets.size)
  time_passes(contents, now, later)
  occupants_are_debtors(contents, later)

  // If any slot is occupied, the first one has a client who has yet to recover.
  if all.size > 0 { prove all.count_of(all[0]) > 0 }
}

proof fn occupants_add_up(contents: Contents, now: Int, count: Int) {
  require 0 <= count <= contents.buckets.size
  claim contents.occupants(now, count).size
    == contents.buckets[..count].sum(bucket => bucket.load(now))

  if count > 0 { occupants_add_up(contents, now, count - 1) }
}

proof fn listed_once(contents: Contents, client: u64, now: Int, count: Int) {
  require contents.is_sound(now), 0 <= count <= contents.buckets.size

  spec first = contents.first(client)
  spec second = contents.second(client)
  claim contents.occupants(now, count).count_of(client)
    == Int(first < count and contents.buckets[first].has(client, now))
      + Int(second < count and contents.buckets[second].has(client, now))

  if count > 0 {
    bucket = contents.buckets[count - 1]
    listed_once(contents, client, now, count - 1)
    unfold contents.is_sound(now)
    listed_once_in(bucket, client, now, bucket_size)
  }
}

proof fn listed_once_in(bucket: Bucket, client: u64, now: Int, lanes: Int) {
  require 0 <= lanes <= bucket_size
  require every i in 0..bucket_size, j in 0..bucket_size {
    i == j or not (bucket.holds(i, client, now) and bucket.holds(j, client, now))
  }

  claim bucket.occupants(now, lanes).count_of(client)
    == Int(any lane in 0..lanes { bucket.holds(lane, client, now) })

  if lanes > 0 { listed_once_in(bucket, client, now, lanes - 1) }
}

// A client's tick takes the place of its earlier one, or of one that had passed.
pub proof fn only_it_is_counted(before: Contents, client: u64, full_at: Int, now: Int, later: Int) {
  require before.is_sound(now), not before.is_crowded_out(client, now)
  require 0 <= now <= full_at <= Int.max_value(), now <= later
  claim before.with_due(client, full_at, now).load(later)
    == before.load(later) + Int(full_at > later) - Int(before.due(client, now) > later)

  bucket = before.buckets[before.bucket_for(client, now)]
  lane = before.lane_for(client, now)
  place_is_free(before, client, now)
  prove before.due(client, now) == max(bucket.full_at[lane], now)
  one_slot_is_counted(bucket, lane, client, full_at, later)
}

proof fn one_slot_is_counted(bucket: Bucket, lane: Lane, client: u64, full_at: Int, now: Int) {
  require 0 <= full_at <= Int.max_value()
  claim bucket.with_slot(lane, client, full_at).load(now)
    == bucket.load(now) + Int(full_at > now) - Int(bucket.full_at[lane] > now)
}

// The rest is why `find` can search with masks.

// Whether a mask has a bit for each of the slots that a client may be given, of its 16.
pub spec fn Contents.has_choices(self, client: u64, now: Int, mask: u32) -> Bool {
  first = @buckets[@first(client)]
  second = @buckets[@second(client)]
  is_first_emptier = first.load(now) <= second.load(now)
  mask <= 0xffff
    and if @is_absent(client, now) {
      every lane in 0..bucket_size {
        has_bit32(mask, lane) == (is_first_emptier and first.full_at[lane] <= now)
          and has_bit32(mask, bucket_size + lane)
            == (not is_first_emptier and second.full_at[lane] <= now)
      }
    } else {
      every lane in 0..bucket_size {
        has_bit32(mask, lane) == first.holds(lane, client, now)
          and has_bit32(mask, bucket_size + lane) == second.holds(lane, client, now)
      }
    }
}

proof fn ones_are_load(masks: Masks, bucket: Bucket, client: u64, now: Int) {
  require masks.describes(bucket, client, now)
  claim masks.occupied.count_ones() == bucket.load(now)
}

proof fn masks_are_summed_up(masks: Masks, bucket: Bucket, client: u64, now: Int) {
  require masks.describes(bucket, client, now)
  claim (masks.occupied & masks.naming != 0) == bucket.has(client, now)
  claim (masks.occupied == 0xff) == bucket.is_full(now)
}

proof fn joined_bits(low: u32, high: u32) {
  require low <= 0xff, high <= 0xff
  claim (low | (high << bucket_size) == 0) == (low == 0 and high == 0)
}

pub proof fn choices_are_right(
  contents: Contents,
  client: u64,
  now: Int,
  in_first: Masks,
  in_second: Masks,
  own: u32,
  vacant: u32,
) {
  spec first = contents.buckets[contents.first(client)]
  spec second = contents.buckets[contents.second(client)]

  require in_first.describes(first, client, now), in_second.describes(second, client, now)
  require own
    == (in_first.occupied & in_first.naming)
      | ((in_second.occupied & in_second.naming) << bucket_size)
  require vacant
    == if in_first.occupied.count_ones() <= in_second.occupied.count_ones() {
      in_first.occupied ^ 0xff
    } else {
      (in_second.occupied ^ 0xff) << bucket_size
    }

  claim contents.has_choices(client, now, if own != 0 { own } else { vacant })
  claim (own == 0 and vacant == 0) == contents.is_crowded_out(client, now)

  ones_are_load(in_first, first, client, now)
  ones_are_load(in_second, second, client, now)
  joined_bits(in_first.occupied & in_first.naming, in_second.occupied & in_second.naming)
  prove every lane in 0..bucket_size {
    has_bit32(own, lane) == first.holds(lane, client, now)
      and has_bit32(own, bucket_size + lane) == second.holds(lane, client, now)
  }

  masks_are_summed_up(in_first, first, client, now)
  masks_are_summed_up(in_second, second, client, now)
  prove (own == 0) == contents.is_absent(client, now)
  prove (vacant == 0) == (in_first.occupied == 0xff and in_second.occupied == 0xff)
}

proof fn lowest_bit(mask: u32) {
  require 0 < mask <= 0xffff

  spec bit = mask.trailing_zeros()
  claim bit < 16 and has_bit32(mask, bit)
  claim every k in 0..16 { k >= bit or not has_bit32(mask, k) }
}

pub proof fn first_choice_is_place(contents: Contents, client: u64, now: Int, choices: u32) {
  require contents.has_choices(client, now, choices), choices != 0

  spec bit = choices.trailing_zeros()
  claim bit < 16
  claim contents.bucket_for(client, now)
    == if bit < bucket_size { contents.first(client) } else { contents.second(client) }
  claim contents.lane_for(client, now) == bit % bucket_size

  lowest_bit(choices)
  if bit < bucket_size {
    prove contents.bucket_for(client, now) == contents.first(client)
    prove contents.lane_for(client, now) == bit
  } else {
    prove has_bit32(choices, bucket_size + (bit - bucket_size))
    prove contents.bucket_for(client, now) == contents.second(client)
    prove contents.lane_for(client, now) == bit - bucket_size
  }
}

proof fn fills_all_bits(occupied: u32, bit: Int) {
  require 0 <= bit < 16
  claim ((occupied | (u32(1) << bit)) & 0xff == 0xff)
    == every lane in 0..bucket_size { has_bit32(occupied, lane) or lane == bit }
}
