import forest { Forest, Node, NotLinked, WouldCycle }

pub fn spaced(first: Text, second: Text) -> Text { "{first} {second}" }

//     A      F
//    / \
//   B   D
//   |   |
//   C   E
pub fn sample() -> (Forest<Text>, [Node<Text>; 6]) {
  var letters = Forest<Text>.new(spaced)
  [a, b, c, d, e, f] = ["A", "B", "C", "D", "E", "F"].map(name => letters.add(name)) else never
  letters.link_with_values(b, a, "ba", "ab")
  letters.link_with_values(c, b, "cb", "bc")
  letters.link_with_value(d, a, "x")
  letters.link(e, d)
  (letters, [a, b, c, d, e, f])
}

test "a link isn't a node" {
  var (letters, [a, b, c, _, e, _]) = sample()
  expect letters.fold(c, e) == "C B A D E"
  expect letters.size() == 6 and letters.parent(c) == b and letters.common_ancestor(c, e) == a
  expect letters.add("G").index() == 6
}

test "a link has a value for each direction, whichever node is now the parent" {
  var (letters, [a, b, c, d, e, _]) = sample()
  letters.reroot(each(a, b, c, d, e))
  expect letters.link_value(a, b) == "ab" and letters.link_value(b, a) == "ba"
  expect letters.link_value(a, d) == "x" and letters.link_value(d, a) == "x"
  expect letters.link_value(d, e) is none
}

test "only nodes that are directly linked have values to read or set" {
  var (letters, [a, _, c, _, _, f]) = sample()
  other = each(a, c, f)
  expect letters.set_link_value(a, other, "no") fails NotLinked {}
  expect letters.set_link_values(a, other, "no", "no") fails NotLinked {}
  expect letters.link_value(a, other) fails NotLinked {}
}

test "a link with values that would make a cycle is refused, and changes nothing" {
  var (letters, [a, b, c, _, e, _]) = sample()
  (child, parent) = each((c, e), (b, a), (a, b), (a, a))
  expect letters.link_with_value(child, parent, "no") fails WouldCycle { is_move: false }
  expect letters.link_with_values(child, parent, "no", "no") fails WouldCycle { is_move: false }
  expect letters.link_value(a, b) == "ab" and letters.root(c) == a
}

test "a cut drops the link's values, and linking again doesn't bring them back" {
  var (letters, [a, b, _, _, _, _]) = sample()
  if each(true, false) { _ = letters.cut(b) } else { letters.cut_between(a, b) }
  expect letters.link_value(a, b) fails NotLinked {}
  letters.link(b, a)
  expect letters.link_value(a, b) is none and letters.link_value(b, a) is none
}

test "a link fold takes each link's value for the direction that it's crossed in" {
  var (letters, [_, _, c, _, e, _]) = sample()
  expect letters.fold_links(c, e) == :value("cb ba x")
  expect letters.fold_links(e, c) == :value("x ab bc")
}

test "a link fold tells a path with no values from no path" {
  var (letters, [_, _, c, d, e, f]) = sample()
  expect letters.fold_links(c, c) == :no_value and letters.fold_links(d, e) == :no_value
  expect letters.fold_links(c, f) == :not_connected
}

test "re-rooting and linking leave each value with its direction" {
  var (letters, [a, b, c, _, e, f]) = sample()
  letters.reroot(c)
  expect letters.parent(a) == b and letters.link_value(a, b) == "ab"
  expect letters.fold_links(c, e) == :value("cb ba x")
  expect letters.fold_links(e, c) == :value("x ab bc")
  letters.link_with_values(e, f, "ef", "fe")
  expect letters.root(c) == f
  expect letters.fold_links(f, c) == :value("fe x ab bc")
  expect letters.fold_links(c, f) == :value("cb ba x ef")
}

test "refusals change no link fold, and a copy has its own link values" {
  var (letters, [a, b, c, d, e, _]) = sample()
  expect letters.link_with_value(c, e, "no") fails WouldCycle { is_move: false }
  expect letters.link_with_value(b, a, "no") fails WouldCycle { is_move: false }
  expect letters.set_link_value(a, c, "no") fails NotLinked {}
  expect letters.fold_links(c, e) == :value("cb ba x")
  var draft = copy letters
  letters.set_link_values(d, e, "de", "ed")
  letters.set_link_value(a, b, "y")
  expect letters.fold_links(c, e) == :value("cb y x de")
  expect letters.fold_links(e, c) == :value("ed x y bc")
  expect draft.fold_links(e, c) == :value("x ab bc")
}

test "link folds follow cuts and new links" {
  var (letters, [a, b, c, d, e, _]) = sample()
  _ = letters.cut(b)
  expect letters.link_value(a, b) fails NotLinked {}
  expect letters.fold_links(c, e) == :not_connected
  letters.link(b, a)
  expect letters.fold_links(c, e) == :value("cb x")
  letters.reroot(e)
  letters.cut_between(a, d)
  letters.link_with_values(c, e, "ce", "ec")
  expect letters.fold_links(a, d) == :value("bc ce")
  expect letters.fold_links(d, a) == :value("ec cb")
}

fn smaller(a: Int, b: Int) -> Int { min(a, b) }

test "a bottleneck needs no node for a cable, and no neutral value for a site" {
  var network = Forest<Int>.new(smaller)
  (oslo, berlin, paris, rome) = (network.add(0), network.add(0), network.add(0), network.add(0))
  network.link_with_value(oslo, berlin, 10)
  network.link_with_value(paris, rome, 40)
  network.link_with_value(berlin, paris, 100)
  expect network.fold_links(oslo, rome) == :value(10)
  network.cut_between(oslo, berlin)
  network.link_with_value(oslo, paris, 80)
  expect network.fold_links(oslo, rome) == :value(40)
  expect network.fold_links(oslo, berlin) == :value(80) and network.size() == 4
}

// A shift along x and y, followed by a number of quarter turns to the left.
type Placement = (Int, Int, Int)

fn compose(outer: Placement, inner: Placement) -> Placement {
  var (x, y, turns) = inner
  for _ in 0..outer.2 { (x, y) = (-y, x) }
  (outer.0 + x, outer.1 + y, (outer.2 + turns) % 4)
}

test "a link fold says where a cup is as seen from a hand" {
  var scene = Forest<Placement>.new(compose)
  [floor, shoulder, hand, cup] = List.filled_by(4, _ => scene.add((0, 0, 0))) else never
  scene.link_with_values(shoulder, floor, up: (0, 1, 3), down: (1, 0, 1))
  scene.link_with_values(hand, shoulder, up: (-4, 0, 0), down: (4, 0, 0))
  scene.link_with_values(cup, floor, up: (-3, -5, 0), down: (3, 5, 0))
  for root in [floor, hand] {
    scene.reroot(root)
    expect scene.fold_links(floor, hand) == :value((1, 4, 1))
    expect scene.fold_links(hand, cup) == :value((1, -2, 3))
  }
}

fn later(first: Int?, second: Int?) -> Int? { second else first }

test "a value that's none isn't the same as no value" {
  var options = Forest<Int?>.new(later)
  (a, b) = (options.add(1), options.add(2))
  options.link(a, b)
  expect options.link_value(a, b) is none
  options.set_link_values(a, b, 3, none)
  expect options.link_value(b, a) is some(value) and value is none
  expect options.fold_links(b, a) == :value(none)
}
