#!/bin/sh
# Adds the package to a new program, and proves and runs README.md's example there. An importer
# doesn't get proofs/found/, so a proof that passes in this folder can still fail for it.
set -eu

package=$PWD
scratch=$(mktemp -d)
trap 'rm -rf "$scratch"' EXIT

stet new "$scratch/caller" tool empty
cd "$scratch/caller"
stet add "$package" local/ratetable
sed -n '/^```stet$/,/^```$/p' "$package/README.md" | grep -v '^```' > src/main.stet

stet prove

# An importer can't act on a message about the package's own files.
stet build > built 2>&1 || { cat built; exit 1; }
if grep deps/ built; then exit 1; fi

# The third answer and the headers' numbers depend on the real clock.
tmp/main | sed -E '3d; s/: [0-9]+$/: N/' > answers
printf '%s\n' 'go ahead' 'go ahead' 'that can never be afforded' \
  'RateLimit-Remaining: N' 'RateLimit-Reset: N' 'client 7 has 2 units left' | diff - answers

# Whatever the work costs, no check in the example can fail, and the client pays at most 3 for it.
mv src/main.stet example
any_amount='Size.of(Env.args().first()?.to_int() else 0) else 0'
sed "s/^fn headers/must only panic explicitly\n\n&/; s/used = 1 /used = $any_amount /" example \
  > src/main.stet

stet prove
stet build
for used in 0 2 3 4 1000000; do tmp/main "$used" | tail -n 1; done > answers
printf 'client 7 has %s units left\n' 3 1 0 0 0 | diff - answers
