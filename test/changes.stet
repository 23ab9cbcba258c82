// Changes large tables, at and far past their capacity.
import ratetable { Allowance, Capacity, Limit, RateTable }

fn one_in(per: Duration) -> Limit { Limit { units: 1, per, burst: 10 } }

// Clients 1 to `last` each ask for a unit. Returns those who get it.
fn admit(edit table: RateTable, last: Int) -> List<u64> {
  var admitted = List<u64>()
  for n in 1..=last {
    if table.request(u64(n), 1, 0) is :proceed { admitted.push(u64(n)) }
  }

  admitted
}

// Changes the table, and checks that just these clients owe time, and that each owes a unit.
fn change(edit table: RateTable, per: Duration, capacity: Capacity, seed: u64, debtors: [u64]) {
  table.change(one_in(per), capacity, seed, 0)
  if table.count(0) != debtors.size { panic("{table.count(0)} owe time, and not {debtors.size}") }
  for client in debtors {
    if table.look(client, 0) != (Allowance { units: 9, full_in: per }) {
      panic("client {client} doesn't owe a unit, at a capacity of {capacity}")
    }
  }
}

fn change_a_flooded_table() {
  var table = RateTable.new(one_in(1m), 100_000, 0x5eed)
  debtors = admit(edit table, 300_000)
  if not (159_000 < debtors.size <= 160_000) { panic("{debtors.size} clients were admitted") }
  change(edit table, 1h, 100_000, 0x5eed, debtors)
  change(edit table, 1h, 200_000, 0x5eed, debtors)
  change(edit table, 1h, debtors.size, 0x5eed, debtors)
}

fn change_five_million() {
  var table = RateTable.new(one_in(1m), 5_000_000, 0x5eed)
  debtors = admit(edit table, 5_000_000)
  if debtors.size != 5_000_000 { panic("{debtors.size} of five million were admitted") }
  change(edit table, 1m, 6_000_000, 0x5eed, debtors)
  change(edit table, 24h, 5_000_000, 0xd1ce, debtors)
}

// Here the order of the old buckets is closest to that of the new, since the seed is kept and
// nearly everyone is in a first bucket. A table for the count alone still has to be enough.
fn shrink_sparse_tables() {
  for seed in 0..20 {
    var table = RateTable.new(one_in(1m), 2_000_000, u64(seed))
    debtors = admit(edit table, 100_000)
    change(edit table, 1m, 100_000, u64(seed), debtors)
  }
}

// A new table can start at a size that a change takes more than one step to reach.
fn grow_in_steps() {
  var table = RateTable.new(one_in(1m), 1000, 0x5eed)
  debtors = admit(edit table, 1000)
  for capacity in [10_000_000, 30_000_000] { change(edit table, 1m, capacity, 0x5eed, debtors) }

  var large = RateTable.new(one_in(1m), 30_000_000, 0x5eed)
  if admit(edit large, 1000) != debtors { panic("a large new table turned a client away") }
}

fn main() {
  change_a_flooded_table()
  change_five_million()
  shrink_sparse_tables()
  grow_in_steps()
}
