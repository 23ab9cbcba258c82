// Draws traffic for the tests, and for the scripts in test/.
import random { Rng }
import ratetable { Cost, Micros }

// A request that proceeded, and hasn't been given back.
pub data OpenRequest { client: u64, cost: Cost, requested_at: Micros }

// Each is taken out when it's drawn, so a give-back names a real request, and names it only once.
pub type OpenRequests { requests: List<OpenRequest> }

pub fn OpenRequests.new() -> OpenRequests { OpenRequests { requests: [] } }
pub fn OpenRequests.size(self) -> Size { @requests.size }

pub fn OpenRequests.add(edit self, client: u64, cost: Cost, requested_at: Micros) {
  @requests.push(OpenRequest { client, cost, requested_at })
}

// Each request is as likely as any other. It leaves the rest out of order.
pub fn OpenRequests.draw_any(edit self, edit rng: Rng) -> OpenRequest {
  require @size() > 0

  @requests.swap_remove(rng.below(@size()))
}

// Favors the requests that were added last.
pub fn OpenRequests.draw_recent(edit self, edit rng: Rng) -> OpenRequest {
  require @size() > 0

  age = rng.below(min(@size(), 1 << rng.below(8)))
  @requests.remove(@size() - 1 - age)
}

// Draws one of the choices, each in proportion to its weight.
pub fn draw<T: Plain>(edit rng: Rng, weights: [(T, Int)]) -> T {
  var point = rng.below(weights.sum(((_, weight)) => weight))
  for (choice, weight) in weights {
    if point < weight { return choice }
    point -= weight
  }

  panic("the point is below the sum of the weights")
}

type Caller = heavy | occasional | newcomer

const busy_callers: [(Caller, Int)] = [(:heavy, 5), (:occasional, 4), (:newcomer, 1)]

// Draws the client and the cost of a busy service's nth request. The service has 400 occasional
// clients for each heavy one.
pub fn busy_request(edit rng: Rng, heavy_clients: Int, n: Int) -> (u64, Cost) {
  occasional_clients = 400 * heavy_clients
  client = match draw(edit rng, busy_callers) {
    :heavy => rng.below(heavy_clients)
    :occasional => heavy_clients + rng.below(occasional_clients)
    :newcomer => heavy_clients + occasional_clients + n
  }

  (u64(client), if rng.below(10) < 9 { 1 } else { rng.between(2, 10) })
}
