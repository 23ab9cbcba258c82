// A small index of the heavy debtors, who are the clients that owe more than a given amount.
//
// They're the ones who get told to wait, and there are few enough of them for this index to stay in
// the processor's cache. It only repeats what the buckets say. It can run out of room, and then it
// admits that it doesn't know. If that keeps happening it only costs time, so it pauses.

import masks
import ./pace { Debt, Now }
import ./slots { Capacity }

const set_size = 16

// So there's room for about 3% of a table's clients, at half a byte for each of the rest.
const clients_per_set = 512

type SetCount = Int where 1 <= it <= 1 << 23

// An entry is free again as soon as its client's debt is light.
type Entry { client: u64, full_at: Int }

pub type Debtors {
  // A few bits of each entry's hash, which settle most searches without a look at the entries.
  // A search stops at the first tag that matches, so no two of a set's heavy debtors share one.
  tags: List<[u16; set_size]>,
  entries: List<[Entry; set_size]>,
  // For each set, the latest tick that it has had no room to record.
  left_out: List<Int>,
  sets: SetCount,
  seed: u64,
  pub readonly max_debt: Debt,
  pub readonly max_light_debt: Debt,
  // This goes up for each heavy debt that's left out, and down for each that's recorded.
  strain: Int,
  // No charge before this tick need have been recorded.
  paused_until: Int,
} where tags.size == sets, entries.size == sets, left_out.size == sets
  // An entry that's hidden behind another with its tag has never been used.
  claim every set in 0..@sets, first in 0..set_size, later in 0..set_size {
    if first < later and @tags[set][first] == @tags[set][later] {
      @entries[set][later].full_at == 0
    }
  }

pub type Standing =
  | light       // The client owes no more than `max_light_debt` ticks, and perhaps nothing.
  | heavy(Int)  // It owes more, and its allowance will be full at exactly this tick.
  | unknown     // It may be a heavy debtor that wasn't recorded.

pub fn Debtors.new(capacity: Capacity, max_debt: Debt, max_light_debt: Debt, seed: u64) -> Debtors {
  claim result.max_debt == max_debt and result.max_light_debt == max_light_debt
  claim every client: u64 { result.recorded(client) == 0 }

  sets = capacity.ceil_div(clients_per_set)
  Debtors {
    tags: List.filled(sets, [u16(0); set_size]),
    entries: List.filled(sets, [Entry { client: 0, full_at: 0 }; set_size]),
    left_out: List.filled(sets, 0),
    sets,
    seed,
    max_debt,
    max_light_debt,
    strain: 0,
    paused_until: -max_debt,
  }
}

// `now` mustn't be before that of anything recorded.
pub inline fn Debtors.standing(self, client: u64, now: Now) -> Standing {
  claim if result is :heavy(full_at) {
    full_at == @recorded(client) and full_at > now + @max_light_debt and @missed_until() <= now
  }

  claim if result is :light {
    max(@recorded(client), @left_out_until(client)) <= now + @max_light_debt
      and @missed_until() <= now
  }

  // After a pause, the debts that it missed have to run out.
  if now - @max_debt < @paused_until { return :unknown }

  (set, tag) = @place_of(client)
  light_until = now + @max_light_debt
  matches = @tagged(set, tag)
  if matches != 0 {
    entry = @entries[set][matches.trailing_zeros()]
    if entry.client == client and entry.full_at > light_until { return :heavy(entry.full_at) }
  }

  if @left_out[set] > light_until { :unknown } else { :light }
}

// This has to be called for every charge, or at least for each that leaves a heavy debt.
pub inline fn Debtors.record(edit self, client: u64, full_at: Int, now: Now) {
  proved require now <= full_at <= now + @max_debt
  spec before = old self

  claim @max_debt == before.max_debt and @max_light_debt == before.max_light_debt
  claim @has_recorded(before, client, full_at, now)

  if now < @paused_until { return }
  if full_at > now + @max_light_debt { @record_heavy(client, full_at, now) }
}

fn Debtors.record_heavy(edit self, client: u64, full_at: Int, now: Now) {
  proved require now >= @paused_until
  spec before = old self

  claim @max_debt == before.max_debt and @max_light_debt == before.max_light_debt
  claim @recorded(client) == full_at
    or (@recorded(client) == 0 and @left_out_until(client) >= full_at)
  claim every other: u64 { other == client or @still_knows(before, other, now) }

  light_until = now + @max_light_debt
  (set, tag) = @place_of(client)
  var lanes = @tagged(set, tag)
  if lanes == 0 {
    lanes = masks.bitmask_x16(lane => @entries[set][lane].full_at <= light_until)
  }

  if lanes != 0 {
    lane = lanes.trailing_zeros()
    if @entries[set][lane].client == client or @entries[set][lane].full_at <= light_until {
      @entries[set][lane] = Entry { client, full_at }
      @tags[set][lane] = tag
      if @strain > 0 { @strain -= 1 }
      return
    }
  }

  @left_out[set] = max(@left_out[set], full_at)
  if @strain < @sets * set_size {
    @strain += 1
  } else {
    @strain = 0
    @paused_until = now + @max_debt
  }
}

// Frees a client's entry. This has to come before a lower tick is recorded, even in a pause, since
// `record` would leave the old one to be believed.
pub inline fn Debtors.forget(edit self, client: u64) {
  spec before = old self

  claim @max_debt == before.max_debt and @max_light_debt == before.max_light_debt
  claim @has_forgotten(before, client)

  (set, tag) = @place_of(client)
  matches = @tagged(set, tag)
  if matches == 0 { return }

  lane = matches.trailing_zeros()
  if @entries[set][lane].client == client { @entries[set][lane].full_at = 0 }
}

// Returns a client's set and its tag.
inline fn Debtors.place_of(self, client: u64) -> (Size, u16) {
  claim result.0 < @sets

  hash = slots.hash(client, @seed)
  ((Int(hash >> 32) * @sets) >> 32, u16.wrap(hash >> 24))
}

inline fn Debtors.tagged(self, set: Size, tag: u16) -> u16 {
  require set < @tags.size
  claim (result == 0) == (first_with(@tags[set], tag) == set_size)
  claim result == 0 or result.trailing_zeros() == first_with(@tags[set], tag)

  masks.bitmask_x16(lane => @tags[set][lane] == tag)
}

// These are for claims, and are never compiled.

// Whether the index has no wrong tick for a client whose allowance will be full at `due`. It may
// have an earlier one that's no longer heavy, or that won't be by the time that it's believed.
pub spec fn Debtors.is_exact(self, client: u64, due: Int, now: Int) -> Bool {
  recorded = @recorded(client)
  recorded == due
    or (recorded < due and (recorded <= now + @max_light_debt or due <= @missed_until()))
}

// Whether the index has that client's debt if it's heavy, or else knows that it may not.
pub spec fn Debtors.is_complete(self, client: u64, due: Int, now: Int) -> Bool {
  due <= now + @max_light_debt
    or due == @recorded(client)
    or due <= @left_out_until(client)
    or due <= @missed_until()
}

// Whether the index has learned of a client's later tick, and still knows what it did of the rest.
pub spec fn Debtors.has_recorded(
  self,
  before: Debtors,
  client: u64,
  full_at: Int,
  now: Int,
) -> Bool {
  @recorded(client) <= max(before.recorded(client), full_at)
    and (before.recorded(client) > full_at
      or (@is_exact(client, full_at, now) and @is_complete(client, full_at, now)))
    and every other: u64 { other == client or @still_knows(before, other, now) }
}

// Whether the index has no tick for a client, and is otherwise as it was.
pub spec fn Debtors.has_forgotten(self, before: Debtors, client: u64) -> Bool {
  @missed_until() == before.missed_until() and every other: u64 {
    @recorded(other) == (if other == client { 0 } else { before.recorded(other) })
      and @left_out_until(other) == before.left_out_until(other)
  }
}

// Whether a change has lost nothing about a client, except an entry that was no longer heavy.
pub spec fn Debtors.still_knows(self, before: Debtors, client: u64, now: Int) -> Bool {
  was = before.recorded(client)
  (@recorded(client) == was or (@recorded(client) == 0 and was <= now + before.max_light_debt))
    and @left_out_until(client) >= before.left_out_until(client)
    and @missed_until() >= before.missed_until()
}

// The tick in the entry that a search finds for a client, or 0 if it finds none.
pub spec fn Debtors.recorded(self, client: u64) -> Int {
  opaque

  (set, tag) = @place_of(client)
  lane = first_with(@tags[set], tag)
  if lane < set_size and @entries[set][lane].client == client {
    @entries[set][lane].full_at
  } else {
    0
  }
}

pub spec fn Debtors.left_out_until(self, client: u64) -> Int {
  opaque

  @left_out[@place_of(client).0]
}

// Every debt that a pause has missed is over by this tick.
pub spec fn Debtors.missed_until(self) -> Int { @paused_until + @max_debt }

// The first lane that has a tag, or `set_size` if none does.
spec fn first_with(tags: [u16; set_size], tag: u16) -> Int {
  opaque

  claim 0 <= result <= set_size and (result == set_size or tags[result] == tag)
  claim every lane in 0..result { tags[lane] != tag }

  for lane in 0..set_size {
    if tags[lane] == tag { return lane }
  }

  set_size
}
