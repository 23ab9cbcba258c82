// Compares the table with a plain limiter that shares no code with it.
import random { Rng }
import ratetable { Allowance, Limit, NoRoom, RateTable, Verdict }
import ./traffic { OpenRequest, OpenRequests, draw }

// A token bucket for every client that was ever seen. To keep it exact, a unit is worth as many
// tokens as there are microseconds in the period.
type Model { limit: Limit, clock: Int = 0, accounts: Map<u64, Account> = Map() }
type Account { tokens: Int, as_of: Int }

fn Model.price(self, cost: Int) -> Int { cost * @limit.per.micros() }

fn Model.tokens(self, client: u64, time: Int) -> Int {
  account = @accounts.get(client) else return @price(@limit.burst)
  min(account.tokens + (time - account.as_of) * @limit.units, @price(@limit.burst))
}

// Returns the microseconds from a time until the client can afford a cost.
fn Model.delay(self, client: u64, cost: Int, time: Int) -> Int {
  max(@price(cost) - @tokens(client, time), 0).ceil_div(@limit.units)
}

// Returns how long each client who owes time will take to recover.
fn Model.debts(self, time: Int) -> List<Int> {
  @accounts.keys().map(client => @delay(client, @limit.burst, time)).filter(delay => delay > 0)
}

fn Model.request(edit self, client: u64, cost: Int, now: Int, room: Int?) -> Verdict {
  if cost > @limit.burst { return :over_burst }

  time = max(now, @clock)
  if room is some(most) and @delay(client, @limit.burst, time) == 0 {
    debts = @debts(time)
    if debts.size == most and debts.min() is some(least) {
      return :full((time + least - now) * 1us)
    }
  }

  delay = @delay(client, cost, time)
  if delay > 0 { return :wait((time + delay - now) * 1us) }
  @spend(client, cost, now)
  :proceed
}

fn Model.look(self, client: u64, now: Int) -> Allowance {
  time = max(now, @clock)
  delay = @delay(client, @limit.burst, time)
  Allowance {
    units: @tokens(client, time) / @price(1),
    full_in: if delay == 0 { 0s } else { (time + delay - now) * 1us },
  }
}

fn Model.count(self, now: Int) -> Int { @debts(max(now, @clock)).size }

// Each client owes the same units afterward. The table rounds those up to the least that it can
// tell apart, which is regained in a microsecond or less.
fn Model.change(edit self, limit: Limit, now: Int) {
  var after = Model { limit, clock: max(now, @clock) }
  grain = limit.units.gcd(after.price(1))
  full = after.price(limit.burst)
  for client in @accounts.keys() {
    owed = @price(@limit.burst) - @tokens(client, after.clock)
    still_owed = (owed * after.price(1)).ceil_div(@price(1)).round_up(grain)
    after.accounts[client] = Account { tokens: max(full - still_owed, 0), as_of: after.clock }
  }

  self = after
}

fn Model.spend(edit self, client: u64, cost: Int, now: Int) {
  @clock = max(now, @clock)
  @accounts[client] = Account { tokens: @tokens(client, @clock) - @price(cost), as_of: @clock }
}

// This is only for a limit that has never been changed.
fn Model.give_back(edit self, client: u64, cost: Int, requested_at: Int, units: Int, now: Int) {
  time = max(now, @clock)
  unregained = max(@price(cost) - (time - requested_at) * @limit.units, 0)
  had = @tokens(client, time)
  tokens = min(had + min(@price(units), unregained), @price(@limit.burst))
  if tokens == had { return }

  @clock = time
  @accounts[client] = Account { tokens, as_of: time }
}

type Small = Int where 1 <= it <= 12

type Step =
  | request(Small, Small)
  | crowd(Small)
  | forward(u8)
  | back(Small)
  | change(Small, Small, Small, Bool)

// The smallest table has 16 slots that all clients share, so the model knows just when it's full.
test "the smallest table answers as the model does" (
  units: Small,
  period: Small,
  burst: Small,
  seed: u64,
  steps: List<Step>,
) {
  limit = Limit { units, per: period * 7us, burst }
  var table = RateTable.new(limit, 1, seed), model = Model { limit }, now = 0
  for step in steps {
    match step {
      :request(client, cost) => expect table.request(u64(client - 1), cost - 1, now)
        == model.request(u64(client - 1), cost - 1, now, 16)
      :crowd(first) => for client in first..first + 14 {
        expect table.request(u64(client), 1, now) == model.request(u64(client), 1, now, 16)
      }
      :forward(micros) => now += micros
      :back(micros) => now = max(now - micros, 0)
      :change(new_units, new_period, new_burst, keeps_seed) => {
        next = Limit { units: new_units, per: new_period * 7us, burst: new_burst }
        table.change(next, 1, if keeps_seed { seed } else { ~seed }, now)
        model.change(next, now)
      }
    }

    expect table.count(now) == model.count(now)
    for client in 0..26 {
      expect table.look(u64(client), now) == model.look(u64(client), now)
    }
  }
}

test "an overloaded table forgets nobody, and is only ever full for a newcomer" {
  seed = each(1..=3)
  limit = Limit { units: 7, per: 10ms, burst: 5 }
  var table = RateTable.new(limit, 100, u64(seed)), model = Model { limit }
  var rng = random.new(seed), time = 100, proceeded = 0, waited = 0, turned_away = 0
  for _ in 0..20_000 {
    time += rng.below(20)
    now = time - rng.below(50)  // Requests arrive slightly out of order.
    client = u64(rng.below(400))
    cost = rng.below(7)
    expect table.look(client, now) == model.look(client, now)
    if client == 0 { expect table.count(now) == model.count(now) }

    verdict = table.request(client, cost, now)
    if verdict is :full(_) {
      expect model.delay(client, limit.burst, max(now, model.clock)) == 0
      turned_away += 1
      continue
    }

    expect verdict == model.request(client, cost, now, none)
    if verdict is :proceed { proceeded += 1 }
    if verdict is :wait(_) { waited += 1 }
  }

  expect proceeded > 1000 and waited > 1000 and turned_away > 1000
}

test "a table that's changed under traffic forgets nobody, and a refused change does nothing" {
  limit = Limit { units: 7, per: 10ms, burst: 5 }
  var table = RateTable.new(limit, 100, 0), model = Model { limit }
  var rng = random.new(each(1..=3)), time = 100, changed = 0, refused = 0
  for _ in 0..60 {
    for _ in 0..150 {
      time += rng.below(20)
      (client, cost, now) = (u64(rng.below(300)), rng.below(7), time - rng.below(50))
      verdict = table.request(client, cost, now)
      if verdict is not :full(_) { expect verdict == model.request(client, cost, now, none) }
    }

    next = Limit {
      units: rng.between(1, 12),
      per: rng.between(1, 20) * 1ms,
      burst: rng.between(1, 9),
    }

    (capacity, now) = (rng.between(1, 200), time + rng.between(-100, 300))
    table.change(next, capacity, u64(rng.below(2)), now) catch NoRoom(_) {
      expect capacity < model.count(now)
      refused += 1
      continue
    }

    model.change(next, now)
    changed += 1
    expect table.count(time) == model.count(time)
    for client in 0..300 {
      expect table.look(u64(client), time) == model.look(u64(client), time)
    }
  }

  expect changed > 10 and refused > 10
}

test "a crowded table gives back what the model does" {
  limit = Limit { units: 7, per: 10ms, burst: 5 }
  var table = RateTable.new(limit, 1, 0), model = Model { limit }
  var rng = random.new(each(1..=3)), time = 100, open = OpenRequests(), raised = 0
  for _ in 0..3000 {
    time += rng.below(200)
    now = time - rng.below(100)
    if open.size() > rng.below(12) {
      OpenRequest { client, cost, requested_at } = open.draw_any(edit rng)
      (units, before) = (rng.below(7), model.look(client, now))
      model.give_back(client, cost, requested_at, units, now)
      expect table.give_back(client, cost, requested_at, units, now) == model.look(client, now)
      expect table.count(now) == model.count(now)
      raised += Int(model.look(client, now) != before)
    }

    (client, cost) = (u64(rng.below(24)), rng.below(6))
    verdict = table.request(client, cost, now)
    expect verdict == model.request(client, cost, now, 16)
    if verdict is :proceed { open.add(client, cost, now) }
  }

  expect raised > 500
}

// What has happened to a table that has one client.
type Event = spent(Int, Int) | changed(Limit, Int)

fn replay(limit: Limit, events: [Event]) -> Model {
  var model = Model { limit }
  for event in events {
    match event {
      :spent(cost, now) => model.spend(7, cost, now)
      :changed(next, now) => model.change(next, now)
    }
  }

  model
}

fn small_limit(edit rng: Rng) -> Limit {
  Limit { units: rng.between(1, 4), per: rng.between(1, 4) * 7us, burst: rng.between(1, 12) }
}

type Action = change_limit | give_back | request | change_burst

const actions: [(Action, Int)] = [
  (:change_limit, 1),
  (:give_back, 3),
  (:request, 8),
  (:change_burst, 1),
]

// This knows nothing of how much comes back. It goes through the whole past again with lower costs.
test "no give-back leaves a client better off than if it had never spent those units" (seed: u64) {
  var rng = random.new(seed)
  limit = small_limit(edit rng)
  var table = RateTable.new(limit, 1, 0), events = List<Event>(), open = List<Int>(), time = 10
  var present = limit
  for _ in 0..60 {
    time += rng.below(2) * rng.below(20)
    now = time - rng.below(2) * rng.below(10)
    match draw(edit rng, actions) {
      :change_limit => {
        next = small_limit(edit rng)
        table.change(next, 1, 0, now)
        present = next
        events.push(:changed(next, now))
      }
      :change_burst => {
        next = Limit { ..present, burst: rng.between(1, 12) }
        table.change(next, 1, 0, now)
        events.push(:changed(next, now))
      }
      :give_back if open.size > 0 => {
        at = open.swap_remove(rng.below(open.size))
        :spent(cost, requested_at) = events[at] else panic("only requests are open")
        (units, before) = (rng.below(8), table.look(7, now))
        after = table.give_back(7, cost, requested_at, units, now)
        events[at] = :spent(cost - min(units, cost), requested_at)

        // Whether or not anything came back, this brings the table and its replay to the same time.
        expect table.request(7, 0, now) == :proceed
        events.push(:spent(0, now))
        expect before.units <= after.units <= before.units + min(units, cost)
        expect after.full_in >= replay(limit, events).look(7, now).full_in
      }
      :give_back | :request => {
        cost = rng.between(1, 7)
        if table.request(7, cost, now) is :proceed {
          open.push(events.size)
          events.push(:spent(cost, now))
        }
      }
    }
  }
}

test "a lone request is as if its units were never spent, even across a change of the rate" (
  seed: u64,
) {
  var rng = random.new(seed)
  limit = small_limit(edit rng)
  next = Limit { ..small_limit(edit rng), burst: limit.burst + rng.below(2) }
  (cost, units) = (rng.between(0, limit.burst), rng.between(0, limit.burst))
  changed_at = rng.below(40)
  now = changed_at + rng.below(40)

  var table = RateTable.new(limit, 1, 0)
  expect table.request(7, cost, 0) == :proceed
  table.change(next, 1, 0, changed_at)
  never_spent = replay(limit, [:spent(max(cost - units, 0), 0), :changed(next, changed_at)])
  excess = table.give_back(7, cost, 0, units, now).full_in - never_spent.look(7, now).full_in
  expect 0s <= excess <= if next == limit { 0s } else { 1us }
}

// The model can't follow a rate that the table has to round, so this checks the promise itself.
test "a greedy client stays within its rate and burst over every stretch of time" {
  limit = Limit { units: each(999_983, 10 << 20, 500_999_999), per: 1s, burst: 3000 }
  var table = RateTable.new(limit, 1, 0), rng = random.new(1), now = 0
  var admitted = List<(Int, Int)>()
  for _ in 0..200 {
    cost = rng.between(1, 3000)
    if table.request(7, cost, now) is :wait(wait) {
      now += wait.micros()
      expect table.request(7, cost, now - 1) == :wait(1us)
      expect table.request(7, cost, now) == :proceed
    }

    admitted.push((now, cost))
  }

  for first, (start, _) in admitted {
    var total = 0
    for (time, cost) in admitted[first..] {
      total += cost
      expect (total - limit.burst) * 1_000_000 <= limit.units * (time - start)
    }
  }
}
