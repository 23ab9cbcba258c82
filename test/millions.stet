// Runs millions of clients through tables that are at their capacity.
import ratetable { RateTable }
import /tests/helpers { left, per_second, second }

const capacity = 5_000_000

// Hardly anyone should be turned away while a table is filling.
const most_turned_away = 5

fn run_generation(edit table: RateTable, first_client: u64, now: Int) {
  var turned_away = Set<u64>()
  for n in 0..capacity {
    client = first_client + u64(n)
    match table.request(client, 2, now) {
      :proceed => {}
      :full(_) => turned_away.add(client)
      :wait(_) | :over_burst => panic("newcomer {client} didn't have a full allowance")
    }
  }

  if turned_away.size > most_turned_away { panic("{turned_away.size} newcomers were turned away") }

  // Just before they recover, all of them are still remembered.
  for n in 0..capacity {
    client = first_client + u64(n)
    if not turned_away.has(client) and table.request(client, 2, now + second - 1) != :wait(1us) {
      panic("client {client} was forgotten while it owed time")
    }
  }
}

// One newcomer arrives in each microsecond, and one earlier client recovers.
fn run_steady_turnover() {
  var table = RateTable.new(per_second(1, 1), second, 0x5eed), turned_away = 0
  for now in 0..5 * second {
    turned_away += Int(table.request(u64(now), 1, now) != :proceed)
  }

  if turned_away > 25 {
    panic("{turned_away} of five million newcomers were turned away")
  }
}

// No time passes, so the second generation only has the slots that the first gave up.
fn run_give_backs() {
  var table = RateTable.new(per_second(2, 2), capacity, 0x5eed)
  for client in 0..capacity {
    if table.request(u64(client), 2, 0) != :proceed { panic("client {client} was turned away") }
  }

  // Neither of these forgives anyone.
  for burst in [5, 2] { table.change(per_second(2, burst), capacity, 0x5eed, 0) }

  for client in 0..capacity {
    if table.give_back(u64(client), 2, 0, 2, 0) != left(2, 0s) {
      panic("client {client} didn't get everything back")
    }
  }

  if table.count(0) != 0 { panic("{table.count(0)} clients still owe time") }
  run_generation(edit table, 1 << 32, 0)
}

fn main() {
  run_steady_turnover()
  run_give_backs()

  // Each generation needs the slots of the one before it.
  var table = RateTable.new(per_second(2, 2), capacity, 0x5eed)
  for generation in 0..3 {
    run_generation(edit table, u64(generation) << 32, generation * second)
  }
}
