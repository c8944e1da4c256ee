import forest { Forest, Node, NotLinked, WouldCycle }

fn spaced(first: Text, second: Text) -> Text { "{first} {second}" }

//     A      F
//    / \
//   B   D
//   |   |
//   C   E
fn sample() -> (Forest<Text>, [Node<Text>; 6]) {
  var letters = Forest<Text>.new(spaced)
  [a, b, c, d, e, f] = ["A", "B", "C", "D", "E", "F"].map(name => letters.add(name)) else never
  letters.link_with_values(b, a, "ba", "ab")
  letters.link_with_values(c, b, "cb", "bc")
  letters.link_with_value(d, a, "x")
  letters.link(e, d)
  (letters, [a, b, c, d, e, f])
}

test "a link isn't a node" {
  var (letters, [a, b, c, _, e, _]) = sample()
  expect letters.fold(c, e) == "C B A D E"
  expect letters.size() == 6 and letters.parent(c) == b and letters.common_ancestor(c, e) == a
  expect letters.add("G").index() == 6
}

test "a link has a value for each direction, whichever node is now the parent" {
  var (letters, [a, b, c, d, e, _]) = sample()
  letters.reroot(each(a, b, c, d, e))
  expect letters.link_value(a, b) == "ab" and letters.link_value(b, a) == "ba"
  expect letters.link_value(a, d) == "x" and letters.link_value(d, a) == "x"
  expect letters.link_value(d, e) is none
}

test "only nodes that are directly linked have values to read or set" {
  var (letters, [a, _, c, _, _, f]) = sample()
  other = each(a, c, f)
  expect letters.set_link_value(a, other, "no") fails NotLinked {}
  expect letters.set_link_values(a, other, "no", "no") fails NotLinked {}
  expect letters.link_value(a, other) fails NotLinked {}
}

test "a link with values that would make a cycle is refused, and changes nothing" {
  var (letters, [a, b, c, _, e, _]) = sample()
  (child, parent) = each((c, e), (b, a), (a, b), (a, a))
  expect letters.link_with_value(child, parent, "no") fails WouldCycle {}
  expect letters.link_with_values(child, parent, "no", "no") fails WouldCycle {}
  expect letters.link_value(a, b) == "ab" and letters.root(c) == a
}

test "a cut drops the link's values, and linking again doesn't bring them back" {
  var (letters, [a, b, _, _, _, _]) = sample()
  if each(true, false) { _ = letters.cut(b) } else { letters.cut_between(a, b) }
  expect letters.link_value(a, b) fails NotLinked {}
  letters.link(b, a)
  expect letters.link_value(a, b) is none and letters.link_value(b, a) is none
}

fn later(first: Int?, second: Int?) -> Int? { second else first }

test "a value that's none isn't the same as no value" {
  var options = Forest<Int?>.new(later)
  (a, b) = (options.add(1), options.add(2))
  options.link(a, b)
  expect options.link_value(a, b) is none
  options.set_link_values(a, b, 3, none)
  expect options.link_value(b, a) is some(value) and value is none
}
