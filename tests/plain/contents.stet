// Why these slots behave as the package's contents.stet says. None of this is compiled.
part of slots

pub spec fn Slots.contents(self) -> Contents {
  opaque

  claim result.pairs == @pairs and result.seed == @seed
  claim every index in 0..@buckets.size {
    result.buckets[index].clients == @buckets[index].clients
      and result.buckets[index].full_at == @buckets[index].full_at
  }

  Contents {
    buckets: @buckets.map(bucket => real_buckets.Bucket {
      clients: bucket.clients,
      full_at: bucket.full_at,
    }),
    pairs: @pairs,
    seed: @seed,
  }
}

pub spec fn Slots.is_same_place(self, slot: Slot, client: u64, now: Int) -> Bool {
  slot.bucket == @contents().bucket_for(client, now)
    and slot.lane == @contents().lane_for(client, now)
}

proof fn hashes_match(slots: Slots, client: u64) {
  claim slots.buckets_of(client).0 == slots.contents().first(client)
  claim slots.buckets_of(client).1 == slots.contents().second(client)
}

pub proof fn debts_match(slots: Slots, client: u64, now: Int) {
  claim slots.due(client, now) == slots.contents().due(client, now)
  claim every time: Int {
    slots.is_all_occupied(client, time) == slots.contents().is_all_occupied(client, time)
  }

  hashes_match(slots, client)
  (first, second) = slots.buckets_of(client)
  lanes_match(slots.buckets[first], slots.contents().buckets[first], client, now, bucket_size)
  lanes_match(slots.buckets[second], slots.contents().buckets[second], client, now, bucket_size)
  unfold slots.contents().due(client, now)
}

proof fn lanes_match(plain: Bucket, real: real_buckets.Bucket, client: u64, now: Int, lanes: Int) {
  require plain.clients == real.clients, plain.full_at == real.full_at, 0 <= lanes <= bucket_size
  claim plain.due(client, now, lanes) == real.due(client, now, lanes)
}

proof fn choices_match(slots: Slots, client: u64, now: Int, own: u32, vacant: u32) {
  spec first = slots.buckets[slots.buckets_of(client).0]
  spec second = slots.buckets[slots.buckets_of(client).1]
  spec choices = if own != 0 { own } else { vacant }
  spec bit = choices.trailing_zeros()

  require own
    == (first.occupied(now) & first.naming(client))
      | ((second.occupied(now) & second.naming(client)) << bucket_size)
  require vacant
    == if first.occupied(now).count_ones() <= second.occupied(now).count_ones() {
      first.occupied(now) ^ 0xff
    } else {
      (second.occupied(now) ^ 0xff) << bucket_size
    }

  claim (choices == 0) == (slots.is_absent(client, now) and slots.is_all_occupied(client, now))
  claim if choices != 0 {
    slots.contents().lane_for(client, now) == bit % bucket_size
      and slots.contents().bucket_for(client, now)
        == if bit < bucket_size { slots.buckets_of(client).0 } else { slots.buckets_of(client).1 }
  }

  debts_match(slots, client, now)
  hashes_match(slots, client)
  in_first = Masks { occupied: first.occupied(now), naming: first.naming(client) }
  in_second = Masks { occupied: second.occupied(now), naming: second.naming(client) }
  real_slots.choices_are_right(slots.contents(), client, now, in_first, in_second, own, vacant)
  if choices != 0 {
    real_slots.first_choice_is_place(slots.contents(), client, now, choices)
  }
}

proof fn same_place_is_free(slots: Slots, slot: Slot, client: u64, now: Int) {
  require slots.is_same_place(slot, client, now)
  require not (slots.is_absent(client, now) and slots.is_all_occupied(client, now))
  claim slot.bucket < slots.buckets.size and slots.is_place_for(slot, client, now)

  hashes_match(slots, client)
  debts_match(slots, client, now)
  real_slots.place_is_free(slots.contents(), client, now)
}

proof fn storing_matches(before: Slots, after: Slots, slot: Slot, client: u64, full_at: Int) {
  require slot.bucket < before.buckets.size, after.pairs == before.pairs, after.seed == before.seed

  spec was = before.buckets[slot.bucket]

  require after.buckets[slot.bucket].clients == was.clients.with_item_at(slot.lane, client)
  require after.buckets[slot.bucket].full_at == was.full_at.with_item_at(slot.lane, full_at)
  require every index in 0..before.buckets.size {
    index == slot.bucket or after.buckets[index] == before.buckets[index]
  }

  claim every now: Int {
    if before.is_same_place(slot, client, now) {
      after.contents() == before.contents().with_due(client, full_at, now)
    }
  } by {
    unfold before.contents().with_due(client, full_at, now)
    prove every index in 0..before.buckets.size {
      after.contents().buckets[index]
        == before.contents().with_due(client, full_at, now).buckets[index]
    }
  }
}
