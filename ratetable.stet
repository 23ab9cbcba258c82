// A rate limiter for millions of clients, in memory that's allocated once.

pub module
