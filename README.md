# ratetable
A rate limiter that keeps one timestamp per client in fixed buckets. SPEC.md describes it, and NOTES.md has its rules.
