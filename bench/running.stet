// Times looks, give-backs, a count and a change, on a table that holds five million clients. The
// arguments are the capacity to change to, and 1 to change the seed or 0 to keep it.
import random
import ratetable { Capacity, Limit, RateTable }

const clients = 5_000_000
const seed: u64 = 0x5eed

// Runs a step, and prints how long it took.
fn report<E>(name: Str, step: fn() -> Int fails E) {
  start = Clock.monotonic()
  answer = step()
  Console.print("{name}: {(Clock.monotonic() - start).ms()} ms, giving {answer}")
}

// Adds up the answers about a million clients, who are drawn at random.
inline fn ask_a_million(ask: fn(u64) -> Int) -> Int {
  var rng = random.new(1), total = 0
  for _ in 0..1_000_000 { total += ask(u64(rng.below(clients))) }
  total
}

// Every fifth client gives back half of its request.
fn give_back_a_million(edit table: RateTable) -> Int {
  var total = 0
  for client in 0..clients by 5 {
    total += table.give_back(u64(client), 2, client, 1, clients).units
  }

  total
}

fn main() -> u8 {
  numbers = Env.args().filter_map(arg => arg.to_int())
  if numbers is not [_, 0 | 1] or Capacity.of(numbers[0]) is none {
    Log.line("usage: bench CAPACITY 0|1")
    return 2
  }

  var table = RateTable.new(Limit { units: 1, per: 1m, burst: 10 }, clients, seed)
  for client in 0..clients { _ = table.request(u64(client), 2, client) }

  report("a million looks", () => ask_a_million(client => table.look(client, clients).units))

  // A cost of the whole burst always reads the buckets.
  report("a million refusals", () => {
    ask_a_million(client => Int(table.request(client, 10, clients) is :wait(_)))
  })

  report("a million give-backs", () => give_back_a_million(edit table))
  report("a count", () => table.count(clients))
  report("a change", () => {
    table.change(
      Limit { units: 1, per: 2m, burst: 10 },
      numbers[0],
      seed + u64(numbers[1]),
      clients,
    )
    table.look(0, clients).units
  })

  0
}
