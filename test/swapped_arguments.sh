#!/bin/sh
# The proof has to reject code that gives `combine` its two arguments the wrong way round. This
# swaps them in the one place that runs it, in a copy of the project.
set -eu

copy=$(mktemp -d)
trap 'rm -rf "$copy"' EXIT
cp -R ./*.stet proofs "$copy"
sed 's/^  combine(first, second)$/  combine(second, first)/' combiner.stet > "$copy/combiner.stet"
if cmp -s combiner.stet "$copy/combiner.stet"; then echo "there was no call to swap"; exit 1; fi

cd "$copy"
if stet prove Combiner.join > log 2>&1 || ! grep -q '^combiner.stet:[0-9]*: not proved' log; then
  echo "the swapped arguments weren't rejected"
  cat log
  exit 1
fi
