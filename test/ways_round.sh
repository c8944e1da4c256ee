#!/bin/sh
# README.md names two kinds of value that can stop a release, and gives a way round each. Those ways
# work in a library with a claim, and with a `combine` that loops.
set -eu
. test/helpers/user.sh

# Finds the declaration that README.md gives, by one of its fields.
advised() {
  grep -o "\`type Rig { [^\`]*$1[^\`]*\`" "$package/README.md" | tr -d '`' | grep .
}

by_index=$(advised 'parts: Size?')
with_depth=$(advised 'depth: Int')

release_library "rigs that hold an index" <<END
pub module

import scope/forest { Forest }

$by_index

pub type Workshop { rigs: Forest<Rig>, inner: List<Forest<Rig>> = [] }

fn join(a: Rig, b: Rig) -> Rig {
  var name = copy a.name
  for letter in b.name.chars { name.push_char(letter) }
  Rig { name, parts: a.parts else b.parts }
}

pub fn Workshop.new() -> Workshop { Workshop { rigs: Forest.new(join) } }

pub fn Workshop.add(edit self, name: Str) -> Text? {
  claim result is not none

  @inner.push(Forest.new(join))
  node = @rigs.add(Rig { name, parts: @inner.size - 1 })
  @rigs.fold(node, node)?.name
}

test "a rig is its own fold" {
  var workshop = Workshop.new()
  expect workshop.add("a") == "a"
}
END

release_library "rigs that keep their depth" <<END
pub module

import scope/forest { Forest }

type Part = joint | group(Part, Part)
$with_depth

fn deeper(a: Rig, b: Rig) -> Rig { if a.depth < b.depth { b } else { a } }

pub fn depth_of_a_group() -> Int? {
  claim result is not none

  var rigs = Forest<Rig>.new(deeper)
  node = rigs.add(Rig { part: :group(:joint, :joint), depth: 1 })
  rigs.fold(node, node)?.depth
}

expect depth_of_a_group() == 1
END
