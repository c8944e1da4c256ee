#!/bin/sh
# A program with a claim can be released, even if it has helpers that it doesn't call.
set -eu
. test/helpers/user.sh

# Takes a title. The helpers are on standard input.
try_helpers() {
  ship_with_claim "$1" <<END
import scope/forest { Forest, Node }

$(cat)

fn join(a: Text, b: Text) -> Text { a + b }

fn main() {
  var texts = Forest<Text>.new(join)
  (a, b) = (texts.add("a"), texts.add("b"))
  texts.link(a, b)
  Console.print("{twice(3)}")
}
END
  echo 6 | expect_lines
}

try_helpers "an uncalled helper that folds" <<'END'
pub fn total<T: Owned + Copy>(edit f: Forest<T>, a: Node<T>, b: Node<T>) -> T? { f.fold(a, b) }
END

try_helpers "an uncalled helper that moves" <<'END'
pub fn shift<T: Owned + Copy>(edit f: Forest<T>, a: Node<T>, b: Node<T>) -> Node<T>? {
  f.move_under(a, b)
}
END

ship "a scene that never moves" <<'END'
import scope/forest { Forest, Node }

pub type Scene<T: Owned + Copy> { forest: Forest<T> }

pub fn Scene.count(self) -> Int {
  claim result >= 0

  @forest.size()
}

pub fn Scene.total(edit self, a: Node<T>, b: Node<T>) -> T? { @forest.fold(a, b) }

pub fn Scene.shift(edit self, a: Node<T>, b: Node<T>) -> Node<T>? { @forest.move_under(a, b) }

fn join(a: Text, b: Text) -> Text { a + b }

fn main() {
  var scene = Scene<Text> { forest: Forest.new(join) }
  (a, b) = (scene.forest.add("a"), scene.forest.add("b"))
  scene.forest.link(a, b)
  Console.print("{scene.total(a, b) else "none"} {scene.count()}")
}
END
echo 'ab 2' | expect_lines

helpers=$(cat <<'END'
pub type Scene<T: Owned + Copy> { f: Forest<T>, a: Node<T>, b: Node<T>, v: T }

pub fn make<T: Owned + Copy>(take combine: fn(T, T) -> T) -> Forest<T> { Forest.new(combine) }
pub fn Scene.size(self) -> Int { @f.size() }
pub fn Scene.index(self) -> Int { @a.index() }
pub fn Scene.add(edit self) -> Node<T> { @f.add(@v) }
pub fn Scene.value(self) -> T { @f.value(@a) }
pub fn Scene.set_value(edit self) { @f.set_value(@a, @v) }
pub fn Scene.link(edit self) { @f.link(@a, @b) }
pub fn Scene.link_with_value(edit self) { @f.link_with_value(@a, @b, @v) }
pub fn Scene.link_with_values(edit self) { @f.link_with_values(@a, @b, @v, @v) }
pub fn Scene.link_value(edit self) -> T? { @f.link_value(@a, @b) }
pub fn Scene.set_link_value(edit self) { @f.set_link_value(@a, @b, @v) }
pub fn Scene.set_link_values(edit self) { @f.set_link_values(@a, @b, @v, @v) }
pub fn Scene.cut(edit self) -> Node<T>? { @f.cut(@a) }
pub fn Scene.cut_between(edit self) { @f.cut_between(@a, @b) }
pub fn Scene.move_under(edit self) -> Node<T>? { @f.move_under(@a, @b) }
pub fn Scene.reroot(edit self) { @f.reroot(@a) }
pub fn Scene.parent(edit self) -> Node<T>? { @f.parent(@a) }
pub fn Scene.root(edit self) -> Node<T> { @f.root(@a) }
pub fn Scene.is_connected(edit self) -> Bool { @f.is_connected(@a, @b) }
pub fn Scene.common_ancestor(edit self) -> Node<T>? { @f.common_ancestor(@a, @b) }
pub fn Scene.fold(edit self) -> T? { @f.fold(@a, @b) }
pub fn Scene.has_link_fold(edit self) -> Bool { @f.fold_links(@a, @b) is :value(_) }
END
)
for call in $(sed -n 's/^pub fn [A-Za-z]*\.\([a-z_]*\).*/\1/p' "$package/forest.stet"); do
  case $helpers in
    *"Forest.$call("* | *"@f.$call("* | *"@a.$call("*) ;;
    *) echo "$0 needs a helper that calls $call"; exit 1 ;;
  esac
done

try_helpers "an uncalled helper for each call" <<END
$helpers
END

# Each of these is proved for a value type that the program makes no forest of.
try_helpers "other helpers that the program doesn't call" <<'END'
pub fn of_flags(edit f: Forest<Bool>, a: Node<Bool>) -> Bool? { f.fold(a, a) }

pub fn of_lists<T: Owned + Copy>(edit f: Forest<List<T>>, a: Node<List<T>>) { f.reroot(a) }

fn first<T: Owned + Copy>(a: T, _b: T) -> T { a }

pub fn make<T: Owned + Copy>() -> Forest<T> { Forest.new(first) }

pub fn has_own_fold<T: Owned + Copy>(edit f: Forest<T>, a: Node<T>) -> Bool {
  claim result

  f.fold(a, a) is not none
}

test "only a test calls this helper" {
  var bytes = Forest<u8>.new(first)
  a = bytes.add(1)
  expect has_own_fold(edit bytes, a)
}
END
