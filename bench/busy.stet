// Times the table on a busy service's traffic: 100 million requests, a microsecond apart.
import random { Rng }
import ratetable { Cost, Limit, RateTable }

const requests = 100_000_000
const heavy_clients = 50_000
const occasional_clients = 20_000_000

// Requests are drawn a few at a time, so that drawing them isn't timed and takes little memory.
const batch_size = 2000

type Request { client: u64, cost: Cost }

// The waits are added up so that two builds can be checked for the same answers.
type Tally { proceeded: Int = 0, waited: Int = 0, full: Int = 0, micros: Int = 0 }

fn draw_request(edit rng: Rng, now: Int) -> Request {
  number = match rng.below(10) {
    0..=4 => rng.below(heavy_clients)
    5..=8 => heavy_clients + rng.below(occasional_clients)
    else => heavy_clients + occasional_clients + now
  }

  Request { client: scatter(number), cost: if rng.below(10) < 9 { 1 } else { rng.between(2, 10) } }
}

// Gives each number its own 64-bit value, with no pattern among them.
fn scatter(number: Int) -> u64 {
  product = u64(number) *% 0xbf58_476d_1ce4_e5b9
  (product ^ (product >> 29)) *% 0x94d0_49bb_1331_11eb
}

fn serve(edit table: RateTable, batch: [Request], start: Int, edit tally: Tally) {
  for n, request in batch {
    match table.request(request.client, request.cost, start + n) {
      :proceed => tally.proceeded += 1
      :wait(wait) => {
        tally.waited += 1
        tally.micros += wait.micros()
      }
      :full(wait) => {
        tally.full += 1
        tally.micros += wait.micros()
      }
      :over_burst => panic("no cost here is over the burst")
    }
  }
}

fn main() {
  var table = RateTable.new(Limit { units: 10, per: 1m, burst: 20 }, 5_000_000, 0x5eed)
  var rng = random.new(1), tally = Tally {}, spent = 0s
  for start in 0..requests by batch_size {
    batch = List.filled_by(batch_size, n => draw_request(edit rng, start + n))
    began = Clock.monotonic()
    serve(edit table, batch, start, edit tally)
    spent += Clock.monotonic() - began
  }

  Console.print("{tally.proceeded} proceeded, {tally.waited} waited, {tally.full} full")
  Console.print("the waits add up to {tally.micros} microseconds")
  tenths = spent.micros() * 10_000 / requests
  Log.line("{tenths / 10}.{tenths % 10} ns a request")
}
