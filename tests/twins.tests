// Gives two tables the same traffic, and gives one of them calls that should make no difference.
import random { Rng }
import ratetable { Cost, Limit, Micros, RateTable }
import ./traffic { OpenRequest, OpenRequests, draw }

type Twins { one: RateTable, other: RateTable, open: OpenRequests = OpenRequests() }

fn Twins.new(limit: Limit) -> Twins {
  Twins { one: RateTable.new(limit, 100, 0), other: RateTable.new(limit, 100, 0) }
}

// A unit takes whole microseconds, so a look shows even the least that can come off a debt.
fn whole_micros_limit(edit rng: Rng) -> Limit {
  Limit { units: 1, per: rng.between(1, 4) * 10us, burst: rng.between(1, 12) }
}

// Mostly about now, but sometimes far from it in either direction.
fn any_time(edit rng: Rng, now: Micros) -> Micros {
  if rng.below(4) == 0 { rng.below(1 << rng.below(54)) } else { max(now + rng.between(-20, 40), 0) }
}

fn Twins.request(edit self, client: u64, cost: Cost, now: Micros) {
  verdict = @one.request(client, cost, now)
  expect @other.request(client, cost, now) == verdict
  if verdict is :proceed { @open.add(client, cost, now) }
}

// The other table only hears of a give-back that takes something off.
fn Twins.give_back(edit self, edit rng: Rng, now: Micros) {
  if @open.size() == 0 { return }

  OpenRequest { client, cost, requested_at } = @open.draw_any(edit rng)
  units = rng.below(cost + 2)
  answer = @one.give_back(client, cost, requested_at, units, now)
  if answer != @other.look(client, now) {
    expect @other.give_back(client, cost, requested_at, units, now) == answer
  }
}

type Action = change | bad_limit | too_large_step | give_back | request

const actions: [(Action, Int)] = [
  (:change, 1),
  (:bad_limit, 1),
  (:too_large_step, 1),
  (:give_back, 6),
  (:request, 7),
]

test "a give-back that takes nothing off or a refused change, at any time, changes no answer" (
  seed: u64,
) {
  var rng = random.new(seed), now = 0
  var twins = Twins.new(whole_micros_limit(edit rng))
  for _ in 0..100 {
    now += rng.below(2) * rng.below(20)
    (limit, time) = (whole_micros_limit(edit rng), any_time(edit rng, now))
    match draw(edit rng, actions) {
      :change => {
        twins.one.change(limit, 100, 0, now)
        twins.other.change(limit, 100, 0, now)
      }
      :bad_limit => expect twins.one.change(Limit { ..limit, burst: 0 }, 100, 0, time) fails _
      :too_large_step =>
        expect twins.one.change(limit, rng.between(10_000_001, 1 << 32), 0, time) fails _
      :give_back => twins.give_back(edit rng, time)
      :request => twins.request(u64(rng.below(3)), rng.below(6), now)
    }

    expect twins.one.count(0) == twins.other.count(0)
    for client in 0..3 {
      expect twins.one.look(u64(client), 0) == twins.other.look(u64(client), 0)
    }
  }
}

// Returns the most units that any client owes, rounded up.
fn Twins.most_owed(self, limit: Limit, now: Micros) -> Int {
  [0, 1, 2].map(client => limit.burst - @other.look(u64(client), now).units).max()
    else panic("there are three clients")
}

type BurstAction = give_back | wander | change | request

const burst_actions: [(BurstAction, Int)] = [
  (:give_back, 4),
  (:wander, 6),
  (:change, 1),
  (:request, 5),
]

// One table's burst wanders as far as it can without forgiving anyone. It's put back whenever the
// two have to admit the same request, or drop from the same burst.
test "changes that keep the rate and forgive nobody make no difference to a give-back" (seed: u64) {
  var rng = random.new(seed), now = 0
  var limit = whole_micros_limit(edit rng), twins = Twins.new(limit), burst = limit.burst
  for _ in 0..100 {
    now += rng.below(2) * rng.below(10)
    action = draw(edit rng, burst_actions)
    if action is :give_back and twins.open.size() > 0 {
      OpenRequest { client, cost, requested_at } = twins.open.draw_any(edit rng)
      units = rng.below(cost + 2)
      expect twins.one.give_back(client, cost, requested_at, units, now).full_in
        == twins.other.give_back(client, cost, requested_at, units, now).full_in
      continue
    }

    next_burst = match action {
      :give_back | :wander => max(twins.most_owed(limit, now), 1) + rng.below(3)
      :change | :request => limit.burst
    }

    if next_burst != burst {
      burst = next_burst
      twins.one.change(Limit { ..limit, burst }, rng.between(1, 100), u64(rng.below(2)), now)
    }

    match action {
      :give_back | :wander => {}
      :change => {
        limit = whole_micros_limit(edit rng)
        burst = limit.burst
        twins.one.change(limit, 100, 0, now)
        twins.other.change(limit, 100, 0, now)
      }
      :request => twins.request(u64(rng.below(3)), rng.below(limit.burst + 1), now)
    }
  }
}
