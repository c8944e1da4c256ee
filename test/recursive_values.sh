#!/bin/sh
# A program with a claim can be released if its values hold forests of their own type, or have a
# condition that counts by recursion.
set -eu
. test/helpers/user.sh

ship_with_claim "rigs that hold forests of rigs" <<'END'
import scope/forest { Forest }

type Rig { name: Text, parts: Forest<Rig>? = none }

fn first(a: Rig, _b: Rig) -> Rig { a }

fn main() {
  var rigs = Forest<Rig>.new(first)
  (a, b) = (rigs.add(Rig { name: "a" }), rigs.add(Rig { name: "b" }))
  rigs.link(a, b)
  Console.print("{rigs.fold(a, b)?.name else "none"} {twice(3)}")
}
END
echo 'a 6' | expect_lines

ship_with_claim "rigs that are less than 50 deep" <<'END'
import scope/forest { Forest }

type Part = joint | group(Part, Part)
type Rig = Part where depth(it) < 50

fn depth(part: Part) -> Int {
  match part {
    :joint => 0
    :group(a, b) => 1 + max(depth(a), depth(b))
  }
}

fn first(a: Rig, _b: Rig) -> Rig { a }

fn main() {
  var rigs = Forest<Rig>.new(first)
  (a, b) = (rigs.add(:group(:joint, :joint)), rigs.add(:joint))
  rigs.link(a, b)
  Console.print("{depth(rigs.fold(a, b) else :joint)} {twice(3)}")
}
END
echo '1 6' | expect_lines

try_proving_with 'type Value { name: Text, parts: Forest<Value>? = none }' \
  'Value { name: a.name + b.name, parts: a.parts else b.parts }' 'Value { name: "a" }'

try_proving_with 'type Part = joint | group(Part, Part)
type Value = Part where depth(it) < 50
fn depth(part: Part) -> Int { if part is :group(a, b) { 1 + max(depth(a), depth(b)) } else { 0 } }' \
  'if depth(a) < depth(b) { b } else { a }' ':joint'
