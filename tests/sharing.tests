// Shares a table between cores, in the way that README.md shows.
import cores
import ratetable { Limit, NoRoom, RateTable }
import ./helpers { left, per_second }

locked port Limiter = RateTable { request, give_back, look, count, change }

test "callers on several cores get one burst between them" {
  simulate(only: [], () => {
    with Limiter = RateTable.new(per_second(1, 3), 100, 0) {
      // Each caller read the clock before it got the lock, so the times arrive in any order.
      verdicts = cores.map([0, 1, 2, 3, 4, 5], now => Limiter.request(7, 1, now))
      expect verdicts.count(verdict => verdict is :proceed) == 3
      expect verdicts.count(verdict => verdict is :wait(_)) == 3
    }
  })
}

// Each caller takes a unit, reads the table and gives it another capacity and seed.
fn spend_and_change(limit: Limit, caller: Int) -> Bool {
  verdict = Limiter.request(7, 1, 0)
  expect Limiter.look(7, 0).units < 3 and Limiter.count(0) == 18

  // The smallest table is too small, and the others aren't.
  capacity = 1 + 100 * (caller % 3)
  Limiter.change(limit, capacity, u64(caller), 0) catch NoRoom(_) {
    expect capacity == 1
    return verdict is :proceed
  }

  expect capacity > 1
  verdict is :proceed
}

test "callers who look, count and change the table meanwhile still get one burst between them" {
  simulate(only: [], () => {
    limit = per_second(1, 3)
    with Limiter = RateTable.new(limit, 100, 0) {
      for client in 100..117 { expect Limiter.request(u64(client), 1, 0) == :proceed }
      granted = cores.map([0, 1, 2, 3, 4, 5], caller => spend_and_change(limit, caller))
      expect granted.count(is_granted => is_granted) == 3
      expect Limiter.look(7, 0) == left(0, 3s)
    }
  })
}

// Each caller is charged 3 units, and only needs 1.
fn spend_and_give_back() -> Bool {
  if Limiter.request(7, 3, 0) is not :proceed { return false }
  expect Limiter.give_back(7, 3, 0, 2, 0).units <= 6
  true
}

test "callers on several cores who give units back are charged just what they kept" {
  simulate(only: [], () => {
    with Limiter = RateTable.new(per_second(1, 7), 100, 0) {
      granted = cores.map([0, 1, 2, 3, 4, 5], _ => spend_and_give_back())
      kept = granted.count(is_granted => is_granted)
      expect 2 <= kept <= 5
      expect Limiter.look(7, 0) == left(7 - kept, kept * 1s)
    }
  })
}
