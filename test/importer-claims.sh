#!/bin/sh
# Proves all of the package's claims from a new program, which doesn't get proofs/found/.
set -eu

package=$PWD
scratch=$(mktemp -d)
trap 'rm -rf "$scratch"' EXIT

stet new "$scratch/caller" tool empty
cd "$scratch/caller"
stet add "$package" local/ratetable
stet prove deps
