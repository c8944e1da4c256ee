// Whole runs on forests of a few nodes. A node's value is its letter, unless it's a number.

import forest { Forest, Node, WouldCycle }
import ./links { spaced }

fn add_letters(edit letters: Forest<Text>, names: [Str]) -> List<Node<Text>> {
  names.map(name => letters.add(name))
}

test "a forest of one node answers every question" {
  var letters = Forest<Text>.new(spaced), reason = ""
  expect letters.size() == 0
  a = letters.add("A")
  letters.link(a, a) catch WouldCycle(refusal) { reason = "{refusal}" }
  expect reason == "the nodes are already connected, so a link would make a cycle"
  letters.reroot(a)
  expect letters.cut(a) is none and letters.parent(a) is none
  expect letters.root(a) == a and letters.common_ancestor(a, a) == a
  expect letters.fold(a, a) == "A" and letters.fold_links(a, a) == :no_value
  expect letters.size() == 1
}

fn add(a: Int, b: Int) -> Int { a + b }
fn larger(a: Int, b: Int) -> Int { max(a, b) }

// Returns the chain's ends.
fn add_chain(edit numbers: Forest<Int>) -> (Node<Int>, Node<Int>) {
  (a, b, c) = (numbers.add(3), numbers.add(5), numbers.add(4))
  numbers.link_with_value(b, a, 10)
  numbers.link_with_value(c, b, 20)
  (a, c)
}

test "two forests of one type each use their own function" {
  var sums = Forest<Int>.new(add), peaks = Forest<Int>.new(larger)
  (a, c) = add_chain(edit sums)
  (x, z) = add_chain(edit peaks)
  expect sums.fold(a, c) == 12 and peaks.fold(x, z) == 5
  expect sums.fold_links(a, c) == :value(30) and peaks.fold_links(x, z) == :value(20)
}

fn always_panics(_a: Int, _b: Int) -> Int { panic("the values were combined") }

test "no call but a fold combines anything" {
  var numbers = Forest<Int>.new(always_panics)
  (a, b, c) = (numbers.add(1), numbers.add(2), numbers.add(3))
  numbers.link_with_value(b, a, 10)
  numbers.link(c, b)
  numbers.set_value(b, 7)
  numbers.set_link_value(c, b, 20)
  expect numbers.move_under(c, a) == b
  numbers.reroot(b)
  expect numbers.root(c) == b and numbers.common_ancestor(a, c) == a
  expect numbers.link_value(a, c) == 20
  expect numbers.cut(a) == b
  expect not numbers.is_connected(b, c) and numbers.value(b) == 7
}

test "a node means the one with its index, in another forest or a copy" {
  var first = Forest<Text>.new(spaced), second = Forest<Text>.new(spaced)
  [a, b] = add_letters(edit first, ["A", "B"]) else never
  [x, y] = add_letters(edit second, ["X", "Y"]) else never
  second.link(y, x)
  expect second.fold(a, b) == "X Y" and first.fold(a, b) is none
  var draft = copy second
  (p, q) = (second.add("P"), draft.add("Q"))
  expect p.index() == 2 and q.index() == 2
  node = each(p, q)
  expect second.value(node) == "P" and draft.value(node) == "Q"
}

test "a node that's been cut loose can be used again" {
  var letters = Forest<Text>.new(spaced)
  [a, b, c] = add_letters(edit letters, ["A", "B", "C"]) else never
  letters.link_with_value(b, a, "x")
  letters.link_with_value(c, b, "y")
  expect letters.fold(a, c) == "A B C"
  expect letters.cut(c) == b
  letters.set_value(c, "Z")
  letters.link(a, c)
  expect letters.fold(b, c) == "B A Z" and letters.fold_links(b, c) == :value("x")
  expect letters.root(b) == c and letters.size() == 3 and c.index() == 2
}

test "a link turns its child's tree around, and a move then takes that tree along" {
  var letters = Forest<Text>.new(spaced)
  [a, b, c, d] = add_letters(edit letters, ["A", "B", "C", "D"]) else never
  letters.link_with_values(b, a, "ba", "ab")
  letters.link_with_values(d, c, "dc", "cd")
  letters.link_with_values(d, b, "up", "down")
  expect letters.parent(c) == d and letters.fold_links(a, c) == :value("ab down dc")
  expect letters.move_under(d, a) == b
  expect letters.fold_links(b, c) == :value("ba down dc")
  expect letters.fold_links(c, b) == :value("cd up ab")
}
