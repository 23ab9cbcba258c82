// A client sends requests as fast as it may, and waits whenever it's told to.
import ratetable { Cost, Limit, RateTable, Verdict }
import tasks

fn send(edit table: RateTable, client: u64, cost: Cost) {
  loop {
    verdict = table.request(client, cost, Clock.monotonic_micros())
    Console.print("cost {cost}: {describe(verdict)}")
    :wait(wait) = verdict else return
    if tasks.sleep(wait) is not :woke { return }
  }
}

fn describe(verdict: Verdict) -> Text {
  match verdict {
    :proceed => "proceed"
    :wait(wait) => "wait {wait}"
    :full(wait) => "the table is full for at least {wait}"
    :over_burst => "more than the burst"
  }
}

fn main() {
  limit = Limit { units: 5, per: 1s, burst: 3 }
  var table = RateTable.new(limit, 1_000_000, u64(Random.below(Int.max_value())))
  for cost in [1, 2, 1, 4, 3] { send(edit table, 42, cost) }
}
