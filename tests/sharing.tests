// Shares a table between cores, in the way that README.md shows.
import cores
import ratetable { Limit, RateTable }

locked port Limiter = RateTable { request }

test "callers on several cores get one burst between them" {
  simulate(only: [], () => {
    with Limiter = RateTable.new(Limit { units: 1, per: 1s, burst: 3 }, 100, 0) {
      // Each caller read the clock before it got the lock, so the times arrive in any order.
      verdicts = cores.map([0, 1, 2, 3, 4, 5], now => Limiter.request(7, 1, now))
      expect verdicts.count(verdict => verdict is :proceed) == 3
      expect verdicts.count(verdict => verdict is :wait(_)) == 3
    }
  })
}
