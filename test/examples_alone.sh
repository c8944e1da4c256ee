#!/bin/sh
# Each example can be proved by itself. The calls that it doesn't make are then proved for Ints,
# although it has no forest of those. This works in a copy, since a proof may save files.
set -eu

copy=$(mktemp -d)
trap 'rm -rf "$copy"' EXIT
cp -R ./*.stet proofs examples "$copy"
cd "$copy"
for example in $(grep -l '^fn main' examples/*.stet); do
  stet prove "$example" > log 2>&1 || { echo "$example wasn't proved"; cat log; exit 1; }
done
