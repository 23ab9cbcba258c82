// The calls that the laws make. A law about many calls is a function that makes them, so it's only
// here to be proved.
part of ratetable

data Request { client: u64, cost: Cost, now: Micros }
data GiveBack { client: u64, cost: Cost, requested_at: Micros, units: Cost, now: Micros }
data Change { limit: Limit, capacity: Capacity, seed: u64, now: Micros }

type Call = request(Request) | give_back(GiveBack) | change(Change)

fn Call.now(self) -> Micros {
  match self {
    :request(request) => request.now
    :give_back(back) => back.now
    :change(change) => change.now
  }
}
