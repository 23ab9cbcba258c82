// Why these slots behave as the package's contents.stet says. None of this is compiled.
part of slots

pub spec fn Slots.contents(self) -> Contents {
  opaque

  claim result.pairs == @pairs and result.seed == @seed
  claim every index in 0..@buckets.size {
    result.buckets[index].clients == @buckets[index].clients
      and result.buckets[index].full_at == @buckets[index].full_at
  }

  Contents {
    buckets: @buckets.map(bucket => real_buckets.Bucket {
      clients: bucket.clients,
      full_at: bucket.full_at,
    }),
    pairs: @pairs,
    seed: @seed,
  }
}

pub spec fn Slots.is_same_place(self, slot: Slot, client: u64, now: Int) -> Bool {
  slot.bucket == @contents().bucket_for(client, now)
    and slot.lane == @contents().lane_for(client, now)
}

proof fn hashes_match(slots: Slots, client: u64) {
  claim slots.buckets_of(client).0 == slots.contents().first(client)
  claim slots.buckets_of(client).1 == slots.contents().second(client)
}

pub proof fn debts_match(slots: Slots, client: u64, now: Int) {
  claim slots.due(client, now) == slots.contents().due(client, now)
  claim every time: Int {
    slots.is_all_occupied(client, time) == slots.contents().is_all_occupied(client, time)
  }

  hashes_match(slots, client)
}

proof fn choices_match(slots: Slots, client: u64, now: Int, own: u32, vacant: u32) {
  spec first = slots.buckets[slots.buckets_of(client).0]
  spec second = slots.buckets[slots.buckets_of(client).1]
  spec choices = if own != 0 { own } else { vacant }
  spec bit = choices.trailing_zeros()

  require own
    == (first.occupied(now) & first.naming(client))
      | ((second.occupied(now) & second.naming(client)) << bucket_size)
  require vacant
    == if first.occupied(now).count_ones() <= second.occupied(now).count_ones() {
      first.occupied(now) ^ 0xff
    } else {
      (second.occupied(now) ^ 0xff) << bucket_size
    }

  claim (choices == 0) == (slots.is_absent(client, now) and slots.is_all_occupied(client, now))
  claim if choices != 0 {
    slots.contents().lane_for(client, now) == bit % bucket_size
      and slots.contents().bucket_for(client, now)
        == if bit < bucket_size { slots.buckets_of(client).0 } else { slots.buckets_of(client).1 }
  }

  debts_match(slots, client, now)
  hashes_match(slots, client)
  in_first = Masks { occupied: first.occupied(now), naming: first.naming(client) }
  in_second = Masks { occupied: second.occupied(now), naming: second.naming(client) }
  real_slots.choices_are_right(slots.contents(), client, now, in_first, in_second, own, vacant)
  if choices != 0 {
    real_slots.first_choice_is_place(slots.contents(), client, now, choices)
  }
}

proof fn same_place_is_free(slots: Slots, slot: Slot, client: u64, now: Int) {
  require slots.is_same_place(slot, client, now)
  require not (slots.is_absent(client, now) and slots.is_all_occupied(client, now))
  claim slot.bucket < slots.buckets.size and slots.is_place_for(slot, client, now)

  hashes_match(slots, client)
  real_slots.place_is_free(slots.contents(), client, now)
}
