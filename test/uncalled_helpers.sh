#!/bin/sh
# A program with a claim can be released, even if it has helpers that it doesn't call.
set -eu
. test/helpers/user.sh

# Takes a title. The helpers are on standard input.
try_helpers() {
  ship_with_claim "$1" <<END
import scope/forest { Forest, Node }

$(cat)

fn join(a: Text, b: Text) -> Text { a + b }

fn main() {
  var texts = Forest<Text>.new(join)
  (a, b) = (texts.add("a"), texts.add("b"))
  texts.link(a, b)
  Console.print("{twice(3)}")
}
END
  echo 6 | expect_lines
}

try_helpers "an uncalled helper that folds" <<'END'
pub fn total<T: Owned + Copy>(edit f: Forest<T>, a: Node<T>, b: Node<T>) -> T? { f.fold(a, b) }
END

try_helpers "an uncalled helper that moves" <<'END'
pub fn shift<T: Owned + Copy>(edit f: Forest<T>, a: Node<T>, b: Node<T>) -> Node<T>? {
  f.move_under(a, b)
}
END

ship "a scene that never moves" <<'END'
import scope/forest { Forest, Node }

pub type Scene<T: Owned + Copy> { forest: Forest<T> }

pub fn Scene.count(self) -> Int {
  claim result >= 0

  @forest.size()
}

pub fn Scene.total(edit self, a: Node<T>, b: Node<T>) -> T? { @forest.fold(a, b) }

pub fn Scene.shift(edit self, a: Node<T>, b: Node<T>) -> Node<T>? { @forest.move_under(a, b) }

fn join(a: Text, b: Text) -> Text { a + b }

fn main() {
  var scene = Scene<Text> { forest: Forest.new(join) }
  (a, b) = (scene.forest.add("a"), scene.forest.add("b"))
  scene.forest.link(a, b)
  Console.print("{scene.total(a, b) else "none"} {scene.count()}")
}
END
echo 'ab 2' | expect_lines
