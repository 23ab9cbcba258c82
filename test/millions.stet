// Runs three generations of clients through a table that has room for one.
import ratetable { Limit, RateTable }

const capacity = 5_000_000
const second = 1_000_000

// About one newcomer in a million should be turned away, and fewer while the table is filling.
const most_turned_away = 5

fn run_generation(edit table: RateTable, first_client: u64, now: Int) {
  var turned_away = Set<u64>()
  for n in 0..capacity {
    client = first_client + u64(n)
    match table.request(client, 2, now) {
      :proceed => {}
      :full(_) => turned_away.add(client)
      :wait(_) | :over_burst => panic("newcomer {client} didn't have a full allowance")
    }
  }

  if turned_away.size > most_turned_away { panic("{turned_away.size} newcomers were turned away") }

  // Just before they recover, all of them are still remembered.
  for n in 0..capacity {
    client = first_client + u64(n)
    if not turned_away.has(client) and table.request(client, 2, now + second - 1) != :wait(1us) {
      panic("client {client} was forgotten while it owed time")
    }
  }
}

fn main() {
  var table = RateTable.new(Limit { units: 2, per: 1s, burst: 2 }, capacity, 0x5eed)
  for generation in 0..3 {
    run_generation(edit table, u64(generation) << 32, generation * second)
  }
}
