// How much a change may grow a table. Running out of memory ends the program and loses every debt,
// so a capacity with extra zeros has to be refused.

import ./slots { Capacity }

// A table of any size can be changed to this capacity.
const always_allowed_capacity = 10_000_000

// Beyond that, a change can multiply the capacity by at most this much.
const max_growth = 10

pub fn is_too_large_step(from: Capacity, to: Capacity) -> Bool {
  to > max(always_allowed_capacity, max_growth * from)
}
