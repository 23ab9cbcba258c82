// Shorthand for the tests, and for the scripts in test/.
import ratetable { Allowance, Limit, RateTable }

pub const second = 1_000_000

pub fn per_second(units: Int, burst: Int) -> Limit { Limit { units, per: 1s, burst } }
pub fn left(units: Int, full_in: Duration) -> Allowance { Allowance { units, full_in } }

// A unit a second and a burst of 10, with room for every client in a short test.
pub fn new_table() -> RateTable { RateTable.new(per_second(1, 10), 1000, 0) }

// The smallest table has 16 slots, which every client shares.
pub fn small_table(units: Int, burst: Int) -> RateTable {
  RateTable.new(per_second(units, burst), 1, 0)
}
