// Compares the table with its plain version. Unlike the model, that knows which buckets each client
// has, so every answer has to be the same, down to which newcomers are told that the table is full.
import random { Rng }
import ratetable { Capacity, Cost, Limit, Micros, NoRoom, RateTable, Verdict }
import ./plain/table { PlainTable }
import ./traffic { OpenRequest, OpenRequests, busy_request, draw }

type Pair { fast: RateTable, plain: PlainTable, open: OpenRequests = OpenRequests() }

fn Pair.new(limit: Limit, capacity: Capacity, seed: u64) -> Pair {
  Pair { fast: RateTable.new(limit, capacity, seed), plain: PlainTable.new(limit, capacity, seed) }
}

fn Pair.request(edit self, client: u64, cost: Cost, now: Micros) -> Verdict {
  allowance = @fast.look(client, now)
  verdict = @plain.request(client, cost, now)
  expect @fast.request(client, cost, now) == verdict
  expect verdict is :full(_) or (verdict is :proceed) == (cost <= allowance.units)
  expect @fast.look(client, now) == @plain.look(client, now)
  if verdict is :proceed { @open.add(client, cost, now) }
  verdict
}

// Gives back some or all of a request, which is usually a recent one.
fn Pair.give_back(edit self, edit rng: Rng, now: Micros) {
  if @open.size() == 0 { return }

  OpenRequest { client, cost, requested_at } = @open.draw_recent(edit rng)
  units = if rng.below(2) == 0 { cost } else { rng.between(0, cost + 1) }
  allowance = @fast.give_back(client, cost, requested_at, units, now)
  expect allowance == @plain.give_back(client, cost, requested_at, units, now)
  expect allowance == @fast.look(client, now)
}

// Returns false if both refuse it for room.
fn Pair.change(edit self, limit: Limit, capacity: Capacity, seed: u64, now: Micros) -> Bool {
  @plain.change(limit, capacity, seed, now) catch NoRoom(_) {
    expect @fast.change(limit, capacity, seed, now) fails NoRoom {}
    return false
  }

  @fast.change(limit, capacity, seed, now)
  true
}

test "a busy service's traffic, at a thousandth of its size" {
  // The smaller table is overloaded.
  var pair = Pair.new(Limit { units: 10, per: 1m, burst: 20 }, each(5000, 2500), 0x5eed)
  var rng = random.new(1), waited = 0
  for n in 0..40_000 {
    (client, cost) = busy_request(edit rng, 50, n)
    waited += Int(pair.request(client, cost, n * 1000) is :wait(_))
  }

  expect 17_000 < waited < 20_000
}

test "floods of heavy debtors, with lulls of any length between them" {
  var pair = Pair.new(Limit { units: 1, per: 1ms, burst: 4 }, 500, 0x5eed)
  var rng = random.new(each(1..=3)), now = 0
  for _ in 0..12 {
    for _ in 0..600 {
      _ = pair.request(u64(rng.below(100)), rng.between(1, 4), now)
    }

    end = now + rng.below(16_000)
    while now < end {
      now += rng.below(100)
      _ = pair.request(u64(rng.below(12)), rng.between(1, 2), now)
    }
  }
}

test "floods of heavy debtors who give units back, with lulls of any length between them" {
  var pair = Pair.new(Limit { units: 1, per: 1ms, burst: 4 }, 500, 0x5eed)
  var rng = random.new(each(1..=3)), now = 0
  for _ in 0..12 {
    end = now + rng.below(16_000)
    for _ in 0..300 {
      _ = pair.request(u64(rng.below(100)), rng.between(1, 4), now)
      if rng.below(8) == 0 { pair.give_back(edit rng, now) }
    }

    while now < end {
      now += rng.below(100)
      _ = pair.request(u64(rng.below(12)), rng.between(1, 4), now)
      if rng.below(4) == 0 { pair.give_back(edit rng, now) }
    }
  }
}

const limits = [
  Limit { units: 10, per: 1m, burst: 20 },
  Limit { units: 1, per: 3us, burst: 1 },
  Limit { units: 1, per: 5us, burst: 2 },
  Limit { units: 7, per: 10ms, burst: 5 },
  Limit { units: 999, per: 1s, burst: 2000 },
  // These two have the longest burst that's stored in 32 bits, and one that's just too long.
  Limit { units: 1, per: (1 << 29) * 1us, burst: 7 },
  Limit { units: 1, per: (1 << 29) * 1us + 1us, burst: 7 },
  Limit { units: 1, per: (1 << 28) * 1us, burst: 8 },
  Limit { units: 100, per: 24h, burst: 100 },
  Limit { units: 1_000_000_000, per: 1s, burst: 1461 * 86_400 * 1_000_000_000 },
]

type CostKind = extreme | about_half | uniform | small

const cost_kinds: [(CostKind, Int)] = [(:extreme, 1), (:about_half, 1), (:uniform, 2), (:small, 4)]

// Favors the costs at the ends and in the middle of the range.
fn any_cost(edit rng: Rng, burst: Int) -> Cost {
  match draw(edit rng, cost_kinds) {
    :extreme => rng.below(2) * burst + rng.below(2)
    :about_half => burst / 2 + rng.below(2)
    :uniform => rng.between(0, burst)
    :small => burst.ceil_div(8)
  }
}

type Move = leap | go_back | stand_still | go_on

const moves: [(Move, Int)] = [(:leap, 1), (:go_back, 20), (:stand_still, 80), (:go_on, 299)]

fn next_time(edit rng: Rng, now: Micros, step: Int) -> Micros {
  change = match draw(edit rng, moves) {
    :leap => rng.below(1 << rng.below(36))
    :go_back => -rng.below(step * 8 + 1)
    :stand_still => 0
    :go_on => rng.below(step + 2)
  }

  (now + change).clamp(0, 1 << 53)
}

test "any traffic, under any kind of limit" (seed: u64) {
  set_time_limit(120s)
  var rng = random.new(seed)
  limit = limits[rng.below(limits.size)]
  capacity = 1 + rng.below(1 << rng.below(11))
  clients = 1 + rng.below(capacity * 4 + 30)
  step = limit.per.micros() * (limit.burst / limit.units + 1) / (1 << rng.between(2, 14))

  var pair = Pair.new(limit, capacity, seed), now = rng.below(1 << rng.below(54))
  for _ in 0..1000 {
    now = next_time(edit rng, now, step)
    client = u64(rng.below(if rng.below(2) == 0 { 5 } else { clients })).rotate_left(capacity % 64)
    _ = pair.request(client, any_cost(edit rng, limit.burst), now)

    // A refusal mustn't let time pass, however late it's made.
    if rng.below(100) == 0 { _ = pair.request(client, limit.burst + 1, 1 << 53) }
    if rng.below(20) == 0 { expect pair.fast.count(now) == pair.plain.count(now) }
  }
}

test "any traffic, with changes between any kinds of limit" (seed: u64) {
  set_time_limit(120s)
  var rng = random.new(seed), now = rng.below(1 << rng.below(54))
  var limit = limits[0], layout = (100, seed), pair = Pair.new(limit, 100, seed)
  for _ in 0..6 {
    step = limit.per.micros() * (limit.burst / limit.units + 1) / (1 << rng.between(6, 14))
    for _ in 0..rng.below(200) {
      now = next_time(edit rng, now, step)
      _ = pair.request(u64(rng.below(200)), any_cost(edit rng, limit.burst), now)
    }

    next_limit = limits[rng.below(limits.size)]
    next = if rng.below(2) == 0 { layout } else { (rng.between(1, 60), seed ^ u64(rng.below(2))) }
    if pair.change(next_limit, next.0, next.1, next_time(edit rng, now, step)) {
      (limit, layout) = (next_limit, next)
    } else {
      expect next != layout
    }

    expect pair.fast.count(now) == pair.plain.count(now)
  }
}

test "any traffic, with give-backs and changes among it" (seed: u64) {
  set_time_limit(120s)
  var rng = random.new(seed), now = rng.below(1 << rng.below(54))
  var limit = limits[rng.below(limits.size)]
  capacity = 1 + rng.below(1 << rng.below(10))
  var pair = Pair.new(limit, capacity, seed)
  for _ in 0..8 {
    step = limit.per.micros() * (limit.burst / limit.units + 1) / (1 << rng.between(4, 14))
    for _ in 0..rng.below(150) {
      now = next_time(edit rng, now, step)
      if rng.below(4) == 0 { pair.give_back(edit rng, now) }
      _ = pair.request(u64(rng.below(1 << rng.below(8))), any_cost(edit rng, limit.burst), now)
    }

    expect pair.fast.count(now) == pair.plain.count(now)
    next = limits[rng.below(limits.size)]
    limit = if rng.below(2) == 0 {
      next
    } else {
      Limit { ..limit, burst: rng.between(1, limit.burst) }
    }

    expect pair.change(limit, capacity, seed, now)
  }
}
