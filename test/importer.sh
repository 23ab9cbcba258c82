#!/bin/sh
# Adds the package to a new program, and proves and runs README.md's example there. An importer
# doesn't get proofs/found/, so a proof that passes in this folder can still fail for it.
set -eu

package=$PWD
scratch=$(mktemp -d)
trap 'rm -rf "$scratch"' EXIT

stet new "$scratch/caller" tool empty
cd "$scratch/caller"
stet add "$package" local/ratetable
sed -n '/^```stet$/,/^```$/p' "$package/README.md" | grep -v '^```' > src/main.stet

stet prove
stet build

# The third answer and the headers' numbers depend on the real clock.
tmp/main | sed -E '3d; s/: [0-9]+$/: N/' > answers
printf '%s\n' 'go ahead' 'go ahead' 'that can never be afforded' \
  'RateLimit-Remaining: N' 'RateLimit-Reset: N' 'client 7 has 2 units left' | diff - answers

# Work that costs more than its estimate gets nothing back.
sed 's/used = 1 /used = 4 /' src/main.stet > dearer.stet
mv dearer.stet src/main.stet
stet build
[ "$(tmp/main | tail -n 1)" = 'client 7 has 0 units left' ]
