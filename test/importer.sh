#!/bin/sh
# Adds the package to a new program, and proves and runs README.md's examples there. An importer
# doesn't get proofs/found/, so a proof that passes in this folder can still fail for it.
set -eu

package=$PWD
scratch=$(mktemp -d)
trap 'rm -rf "$scratch"' EXIT

# Each block of Stet is an example, and the block of text after it is its output.
cd "$scratch"
awk '
  /^```stet$/ { count += 1; file = count ".example"; next }
  /^```text$/ { file = count ".output"; next }
  /^```/ { file = "" }
  file { print > file }
' "$package/README.md"

stet new caller tool empty
cd caller
stet add "$package" local/ratetable

# Takes a program on standard input, and proves that none of its checks can fail.
prove_safe() {
  sed '1i must only panic explicitly\n' > src/main.stet
  stet prove
}

# An importer can't act on a message about the package's own files.
build_quietly() {
  stet build > built 2>&1 || { cat built; exit 1; }
  if grep deps/ built; then exit 1; fi
}

for example in ../*.example; do
  cp "$example" src/main.stet
  stet prove
  build_quietly
  tmp/main > answers
  diff "${example%.example}.output" answers
  prove_safe < "$example"
done

# Whatever the work costs, the example with an estimate is safe, and its client pays at most 3.
with_estimate=$(grep -l 'used = 1 ' ../*.example)
any_amount='Size.of(Env.args().first()?.to_int() else 0) else 0'
sed "s/used = 1 /used = $any_amount /" "$with_estimate" | prove_safe
build_quietly
for used in 0 2 3 4 1000000; do tmp/main "$used"; done > answers
printf 'client 7 has %s units left\n' 3 1 0 0 0 | diff - answers
