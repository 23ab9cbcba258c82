// Gives two tables the same traffic, and gives one of them calls that should make no difference.
import random { Rng }
import ratetable { Cost, Limit, Micros, RateTable }

// `open` has the client, the cost and the time of each request that can still be given back.
type Twins { one: RateTable, other: RateTable, open: List<(u64, Cost, Micros)> = [] }

fn Twins.new(limit: Limit) -> Twins {
  Twins { one: RateTable.new(limit, 100, 0), other: RateTable.new(limit, 100, 0) }
}

// A unit takes whole microseconds, so a look shows even the least that can come off a debt.
fn any_limit(edit rng: Rng) -> Limit {
  Limit { units: 1, per: rng.between(1, 4) * 10us, burst: rng.between(1, 12) }
}

// Mostly about now, but sometimes far from it in either direction.
fn any_time(edit rng: Rng, now: Micros) -> Micros {
  if rng.below(4) == 0 { rng.below(1 << rng.below(54)) } else { max(now + rng.between(-20, 40), 0) }
}

fn Twins.request(edit self, client: u64, cost: Cost, now: Micros) {
  verdict = @one.request(client, cost, now)
  expect @other.request(client, cost, now) == verdict
  if verdict is :proceed { @open.push((client, cost, now)) }
}

// The other table only hears of a give-back that takes something off.
fn Twins.give_back(edit self, edit rng: Rng, now: Micros) {
  if @open.is_empty() { return }

  (client, cost, requested_at) = @open.swap_remove(rng.below(@open.size))
  units = rng.below(cost + 2)
  answer = @one.give_back(client, cost, requested_at, units, now)
  if answer != @other.look(client, now) {
    expect @other.give_back(client, cost, requested_at, units, now) == answer
  }
}

test "a give-back that takes nothing off or a refused change, at any time, changes no answer" (
  seed: u64,
) {
  var rng = random.new(seed), now = 0
  var twins = Twins.new(any_limit(edit rng))
  for _ in 0..100 {
    now += rng.below(2) * rng.below(20)
    (limit, time) = (any_limit(edit rng), any_time(edit rng, now))
    match rng.below(16) {
      0 => {
        twins.one.change(limit, 100, 0, now)
        twins.other.change(limit, 100, 0, now)
      }
      1 => expect twins.one.change(Limit { ..limit, burst: 0 }, 100, 0, time) fails _
      2 => expect twins.one.change(limit, rng.between(10_000_001, 1 << 32), 0, time) fails _
      3..=8 => twins.give_back(edit rng, time)
      else => twins.request(u64(rng.below(3)), rng.below(6), now)
    }

    expect twins.one.count(0) == twins.other.count(0)
    for client in 0..3 {
      expect twins.one.look(u64(client), 0) == twins.other.look(u64(client), 0)
    }
  }
}

// Returns the most units that any client owes, rounded up.
fn Twins.most_owed(self, limit: Limit, now: Micros) -> Int {
  [0, 1, 2].map(client => limit.burst - @other.look(u64(client), now).units).max()
    else panic("there are three clients")
}

// One table's burst wanders as far as it can without forgiving anyone. It's put back whenever the
// two have to admit the same request, or drop from the same burst.
test "changes that keep the rate and forgive nobody make no difference to a give-back" (seed: u64) {
  var rng = random.new(seed), now = 0
  var limit = any_limit(edit rng), twins = Twins.new(limit), burst = limit.burst
  for _ in 0..100 {
    now += rng.below(2) * rng.below(10)
    choice = rng.below(16)
    if choice < 4 and twins.open.size > 0 {
      (client, cost, requested_at) = twins.open.swap_remove(rng.below(twins.open.size))
      units = rng.below(cost + 2)
      expect twins.one.give_back(client, cost, requested_at, units, now).full_in
        == twins.other.give_back(client, cost, requested_at, units, now).full_in
      continue
    }

    next_burst = if choice < 10 {
      max(twins.most_owed(limit, now), 1) + rng.below(3)
    } else {
      limit.burst
    }

    if next_burst != burst {
      burst = next_burst
      twins.one.change(Limit { ..limit, burst }, rng.between(1, 100), u64(rng.below(2)), now)
    }

    if choice == 10 {
      limit = any_limit(edit rng)
      burst = limit.burst
      twins.one.change(limit, 100, 0, now)
      twins.other.change(limit, 100, 0, now)
    } else if choice > 10 {
      twins.request(u64(rng.below(3)), rng.below(limit.burst + 1), now)
    }
  }
}
