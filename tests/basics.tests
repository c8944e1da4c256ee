import forest { Forest, Node, NotLinked, WouldCycle }
import sim
import tasks
import ./pair { joined }

//     a      f
//    / \
//   b   c
//  / \
// d   e
fn sample() -> (Forest<Text>, [Node<Text>; 6]) {
  var letters = Forest<Text>.new(joined)
  [a, b, c, d, e, f] = ["a", "b", "c", "d", "e", "f"].map(name => letters.add(name)) else never
  for (child, parent) in [(b, a), (c, a), (d, b), (e, b)] { letters.link(child, parent) }
  (letters, [a, b, c, d, e, f])
}

test "links decide parents, roots and what's connected" {
  var (letters, [a, b, c, d, _, f]) = sample()
  expect letters.parent(d) == b and letters.parent(a) is none
  expect letters.root(d) == a and letters.root(f) == f
  expect letters.is_connected(d, c) and letters.is_connected(f, f)
  expect not letters.is_connected(d, f)
}

test "a link that would make a cycle is refused, and re-roots nothing" {
  var (letters, [a, b, c, d, _, _]) = sample()
  expect letters.link(d, each(a, b, c, d)) fails WouldCycle { is_move: false }
  expect letters.root(d) == a and letters.parent(d) == b
  expect "{WouldCycle {}}" == "the nodes are already connected, so a link would make a cycle"
}

test "linking a child that has a parent re-roots its tree first" {
  var (letters, [a, b, c, d, _, f]) = sample()
  letters.link(d, f)
  expect letters.parent(d) == f and letters.parent(b) == d and letters.parent(a) == b
  expect letters.root(c) == f
}

test "a cut takes the node's subtree with it" {
  var (letters, [a, b, c, d, _, _]) = sample()
  expect letters.cut(b) == a
  expect letters.root(d) == b and letters.root(c) == a
  expect letters.cut(b) is none
}

test "a link can be cut by its ends, wherever the root is" {
  var (letters, [a, b, c, d, _, _]) = sample()
  letters.reroot(each(c, d))
  expect letters.cut_between(a, d) fails NotLinked {}
  expect letters.cut_between(a, a) fails NotLinked {}
  letters.cut_between(a, b)
  expect letters.is_connected(a, c) and letters.is_connected(b, d)
  expect not letters.is_connected(a, b)
  expect "{NotLinked {}}" == "there's no link between the nodes"
}

test "re-rooting turns just the path to the old root around" {
  var (letters, [a, b, c, d, e, _]) = sample()
  letters.reroot(d)
  expect letters.parent(d) is none and letters.parent(b) == d and letters.parent(a) == b
  expect letters.parent(c) == a and letters.parent(e) == b
}

test "the common ancestor is the lowest one, and depends on the root" {
  var (letters, [a, b, c, d, e, f]) = sample()
  expect letters.common_ancestor(d, e) == b and letters.common_ancestor(d, c) == a
  expect letters.common_ancestor(d, b) == b and letters.common_ancestor(b, d) == b
  expect letters.common_ancestor(d, d) == d and letters.common_ancestor(d, f) is none
  letters.reroot(e)
  expect letters.common_ancestor(d, e) == e and letters.common_ancestor(d, c) == b
}

test "a fold follows the path's order, wherever the root is" {
  var (letters, [a, b, c, d, e, f]) = sample()
  letters.reroot(each(a, b, c, d, e))
  expect letters.fold(d, c) == "dbac" and letters.fold(c, d) == "cabd"
  expect letters.fold(a, e) == "abe" and letters.fold(e, a) == "eba"
  expect letters.fold(b, b) == "b" and letters.fold(d, f) is none
}

test "a new value replaces the old one in folds that were already worked out" {
  var (letters, [_, b, c, d, _, _]) = sample()
  expect letters.fold(d, c) == "dbac"
  letters.set_value(b, "B")
  expect letters.value(b) == "B" and letters.fold(d, c) == "dBac"
}

test "nodes that are added after a fold are in later ones" {
  var (letters, [_, _, c, d, _, _]) = sample()
  letters.reroot(d)
  expect letters.fold(d, c) == "dbac"
  [x, y, z] = ["x", "y", "z"].map(name => letters.add(name)) else never
  for (child, parent) in [(x, c), (y, x), (z, y)] { letters.link(child, parent) }
  letters.reroot(z)
  expect letters.fold(d, z) == "dbacxyz" and letters.fold(z, d) == "zyxcabd"
}

test "a copy has the same nodes, and changes by itself" {
  var (letters, [_, b, c, d, _, _]) = sample()
  var draft = copy letters
  _ = draft.cut(b)
  expect draft.fold(d, c) is none and letters.fold(d, c) == "dbac"
}

test "nodes are numbered in order, and can be keys" {
  (letters, nodes) = sample()
  expect nodes.map(node => node.index()) == [0, 1, 2, 3, 4, 5]
  expect Set.of(nodes).size == letters.size()
}

test "a node that the forest can't have given out is a panic" {
  sim.allow_panics(1)
  (_, nodes) = sample()
  expect tasks.isolated(() => {
    var single = Forest<Text>.new(joined)
    single.link(single.add("only"), nodes[1])
  }) fails tasks.StopReport { .. }
}
