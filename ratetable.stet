// A rate limiter for millions of clients, in memory that's allocated once.

pub module

import ./pace

pub type Limit = pace.Limit
pub type BadLimit = pace.BadLimit
pub type Micros = pace.Micros
