#!/bin/sh
# The package's own proof has to reject an index that may be out of range, since a user's release
# doesn't. This plants one that breaks no claim, in a copy of the project.
set -eu

copy=$(mktemp -d)
trap 'rm -rf "$copy"' EXIT
cp -R ./*.stet proofs "$copy"
cd "$copy"
cat >> nodes.stet <<'END'

pub fn Nodes.planted(self, index: Size) -> read T { @state.values().items[index] }
END

if stet prove Nodes.planted > log 2>&1 || ! grep -q 'unproved: .*`@state.values().items\[index\]`' log; then
  echo "the planted index wasn't rejected"
  cat log
  exit 1
fi
