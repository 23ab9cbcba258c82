// Why new slots end up with everyone's debt.
part of slots

// A slot that's occupied has its client's tick.
pub proof fn occupant_is_due(contents: Contents, index: Int, lane: Lane, now: Int) {
  require contents.is_sound(now), 0 <= index < contents.buckets.size

  spec client = contents.buckets[index].clients[lane]
  spec full_at = contents.buckets[index].full_at[lane]
  claim if full_at > now { contents.due(client, now) == full_at }
}

// Leaving clients in place.

spec fn Contents.is_in_place_up_to(
  self,
  from: Contents,
  handover: Handover,
  index: Int,
  lane: Int,
) -> Bool {
  @pairs == from.pairs
    and @seed == from.seed
    and every at in 0..@buckets.size, k in 0..bucket_size {
      was = from.buckets[at].full_at[k]
      if (at < index or (at == index and k < lane)) and was > handover.old_now() {
        @buckets[at].clients[k] == from.buckets[at].clients[k]
          and @buckets[at].full_at[k] == handover.carried(was)
      } else {
        @buckets[at].full_at[k] == 0
      }
    }
}

proof fn in_place_keeps_debts(next: Contents, from: Contents, handover: Handover) {
  require from.is_sound(handover.old_now()), next.is_in_place(from, handover)
  claim next.has_debts_of(from, handover)

  now = handover.new_now()
  prove every client: u64 {
    next.holds_at_most_once(client, now) and next.has_debt_of(from, handover, client)
  } by {
    in_place_keeps_debt(next, from, handover, client)
  }

  in_place_has_no_strays(next, from, handover)
}

proof fn in_place_has_no_strays(next: Contents, from: Contents, handover: Handover) {
  require from.has_no_strays(handover.old_now()), next.is_in_place(from, handover)
  claim next.has_no_strays(handover.new_now())
}

proof fn in_place_keeps_debt(next: Contents, from: Contents, handover: Handover, client: u64) {
  require from.holds_at_most_once(client, handover.old_now()), next.is_in_place(from, handover)
  claim next.holds_at_most_once(client, handover.new_now())
  claim next.has_debt_of(from, handover, client)

  first = from.first(client)
  second = from.second(client)
  prove next.first(client) == first and next.second(client) == second
  bucket_keeps_debt(next.buckets[first], from.buckets[first], handover, client)
  bucket_keeps_debt(next.buckets[second], from.buckets[second], handover, client)
}

proof fn bucket_keeps_debt(next: Bucket, from: Bucket, handover: Handover, client: u64) {
  spec then = handover.old_now()
  spec now = handover.new_now()

  require every i in 0..bucket_size, j in 0..bucket_size {
    i == j or not (from.holds(i, client, then) and from.holds(j, client, then))
  }

  require every lane in 0..bucket_size {
    if from.full_at[lane] > then {
      next.clients[lane] == from.clients[lane]
        and next.full_at[lane] == handover.carried(from.full_at[lane])
    } else {
      next.full_at[lane] == 0
    }
  }

  claim every lane in 0..bucket_size {
    next.holds(lane, client, now) == from.holds(lane, client, then)
  }

  claim next.due(client, now, bucket_size) == handover.carried(from.due(client, then, bucket_size))
}

// Moving clients.

// Whether everyone has been moved who comes before this index of this sweep. Nobody has a wrong
// debt.
spec fn Contents.has_swept(
  self,
  from: Contents,
  handover: Handover,
  lane: Int,
  start: Int,
  index: Int,
) -> Bool {
  opaque

  @has_no_wrong_debt(from, handover) and every at in 0..from.buckets.size, k in 0..bucket_size {
    sweep = at % sweep_stride
    is_done = k < lane or (k == lane and (sweep < start or (sweep == start and at < index)))
    if is_done and from.buckets[at].full_at[k] > handover.old_now() {
      @has_debt_of(from, handover, from.buckets[at].clients[k])
    }
  }
}

spec fn Contents.has_no_wrong_debt(self, from: Contents, handover: Handover) -> Bool {
  opaque

  now = handover.new_now()
  @is_sound(now) and @is_all_due_by(now + handover.to.max_debt()) and every client: u64 {
    @due(client, now) == now or @has_debt_of(from, handover, client)
  }
}

// Whether the client in an old bucket's lane has been placed, if it owed time.
spec fn Contents.has_moved(
  self,
  before: Contents,
  from: Bucket,
  lane: Lane,
  handover: Handover,
) -> Bool {
  client = from.clients[lane]
  now = handover.new_now()
  if from.full_at[lane] <= handover.old_now() { return self == before }
  not before.is_crowded_out(client, now)
    and self == before.with_due(client, handover.carried(from.full_at[lane]), now)
}

proof fn sweeps_begin(next: Contents, from: Contents, handover: Handover) {
  require next.is_blank()
  claim next.has_swept(from, handover, 0, 0, 0)
}

proof fn sweep_goes_on(
  before: Contents,
  after: Contents,
  from: Contents,
  handover: Handover,
  lane: Lane,
  start: Int,
  index: Int,
) {
  require 0 <= index < from.buckets.size, index % sweep_stride == start
  require from.is_sound(handover.old_now()), before.has_swept(from, handover, lane, start, index)
  require after.has_moved(before, from.buckets[index], lane, handover)
  claim after.has_swept(from, handover, lane, start, index + sweep_stride)

  if from.buckets[index].full_at[lane] > handover.old_now() {
    occupant_is_due(from, index, lane, handover.old_now())
    move_adds_debt(before, after, from, handover, from.buckets[index].clients[lane])
  }
}

proof fn move_adds_debt(
  before: Contents,
  after: Contents,
  from: Contents,
  handover: Handover,
  client: u64,
) {
  spec now = handover.new_now()
  spec full_at = handover.carried(from.due(client, handover.old_now()))

  require before.has_no_wrong_debt(from, handover), not before.is_crowded_out(client, now)
  require after == before.with_due(client, full_at, now)

  claim after.has_no_wrong_debt(from, handover) and after.has_debt_of(from, handover, client)
  claim every other: u64 {
    other == client or after.due(other, now) == before.due(other, now)
  }

  only_its_due_changes(before, client, full_at, now)
}

proof fn lane_is_swept(next: Contents, from: Contents, handover: Handover, lane: Lane) {
  require next.has_swept(from, handover, lane, sweep_stride, sweep_stride)
  claim next.has_swept(from, handover, lane + 1, 0, 0)
}

proof fn sweeps_keep_debts(next: Contents, from: Contents, handover: Handover) {
  require next.has_swept(from, handover, bucket_size, 0, 0)
  claim next.has_debts_of(from, handover)
}

// A change to the same settings only empties the vacant slots, which no answer depends on.

pub proof fn same_pace_leaves_alike(next: Contents, from: Contents, handover: Handover) {
  spec now = handover.old_now()

  require identical(handover.from, handover.to), next.is_in_place(from, handover)
  require from.is_all_due_by(now + handover.to.max_debt())

  claim next.is_like(from, now)

  prove every at in 0..from.buckets.size, lane in 0..bucket_size {
    was = from.buckets[at].full_at[lane]
    was <= now or handover.carried(was) == was
  }
}

pub proof fn like_reads_alike(one: Contents, other: Contents, client: u64, since: Int, now: Int) {
  require one.is_like(other, since), since <= now
  claim one.is_like(other, now) and one.due(client, now) == other.due(client, now)
  claim one.is_all_occupied(client, now) == other.is_all_occupied(client, now)
  claim one.is_absent(client, now) == other.is_absent(client, now)
  claim one.bucket_for(client, now) == other.bucket_for(client, now)
  claim one.is_crowded_out(client, now) or one.lane_for(client, now) == other.lane_for(client, now)

  unfold one.is_like(other, since)
  first = one.first(client)
  second = one.second(client)
  prove other.first(client) == first and other.second(client) == second
  like_buckets_read_alike(one.buckets[first], other.buckets[first], client, now)
  like_buckets_read_alike(one.buckets[second], other.buckets[second], client, now)
  full_has_most(one.buckets[first], now)
}

proof fn like_buckets_read_alike(one: Bucket, other: Bucket, client: u64, now: Int) {
  require one.is_like(other, now)
  claim one.due(client, now, bucket_size) == other.due(client, now, bucket_size)
  claim one.has(client, now) == other.has(client, now) and one.is_full(now) == other.is_full(now)
  claim one.load(now) == other.load(now)
  claim if one.has(client, now) or not one.is_full(now) {
    one.lane_for(client, now) == other.lane_for(client, now)
  }

  same_holdings(one, other, client, now)
}

pub proof fn like_stores_alike(
  one: Contents,
  other: Contents,
  client: u64,
  full_at: Int,
  now: Int,
) {
  require one.is_like(other, now), not one.is_crowded_out(client, now)
  require 0 <= full_at <= Int.max_value()
  claim one.with_due(client, full_at, now).is_like(other.with_due(client, full_at, now), now)

  like_reads_alike(one, other, client, now, now)
}
