import forest { Forest, NotLinked, WouldCycle }
import ./links { sample }

test "a node moves within its tree, with its link's values and all that's below it" {
  var (letters, [a, b, c, _, e, _]) = sample()
  expect letters.move_under(b, e) == a
  expect letters.parent(b) == e and letters.parent(c) == b
  expect letters.fold(a, c) == "A D E B C"
  expect letters.fold_links(a, c) == :value("x ab bc")
  expect letters.fold_links(c, a) == :value("cb ba x")
  expect letters.link_value(a, b) fails NotLinked {}
  expect letters.size() == 6
}

test "a node moves to another tree" {
  var (letters, [a, b, c, _, e, f]) = sample()
  expect letters.move_under(b, f) == a
  expect letters.root(c) == f and not letters.is_connected(c, a)
  expect letters.link_value(b, f) == "ba" and letters.link_value(f, b) == "ab"
  expect letters.fold_links(e, a) == :value("x")
}

test "a plain link stays plain when its node moves" {
  var (letters, [a, b, c, d, e, _]) = sample()
  expect letters.move_under(e, c) == d
  expect letters.link_value(e, c) is none
  expect letters.fold_links(e, d) == :value("cb ba x")
  expect letters.move_under(c, a) == b
  expect letters.common_ancestor(e, b) == a
  expect letters.fold_links(e, b) == :value("cb ab")
}

test "a move to the same parent changes nothing, and a root that moves gets a plain link" {
  var (letters, [a, b, c, _, e, f]) = sample()
  expect letters.move_under(b, a) == a
  expect letters.fold_links(c, e) == :value("cb ba x")
  expect letters.move_under(f, c) is none
  expect letters.root(f) == a and letters.link_value(f, c) is none
}

test "a move after re-rooting takes the link to the parent that the node has now" {
  var (letters, [a, b, c, _, e, _]) = sample()
  letters.reroot(c)
  expect letters.move_under(a, c) == b
  expect letters.link_value(a, c) == "ab" and letters.link_value(c, a) == "ba"
  expect letters.fold_links(e, b) == :value("x ab cb")
  expect letters.root(e) == c
}

test "folds follow a move after a long run of them, and a copy's don't" {
  var (letters, [a, b, c, d, e, _]) = sample()
  for _ in 0..100 {
    for node in [a, b, c, d, e] { _ = (letters.fold(a, node), letters.fold_links(a, node)) }
  }

  var draft = copy letters
  expect letters.move_under(c, d) == b
  expect letters.fold(a, c) == "A D C" and letters.fold_links(a, c) == :value("x bc")
  expect draft.fold(a, c) == "A B C" and draft.fold_links(a, c) == :value("ab bc")
}

test "a move under the node itself or one below it is refused, and changes nothing" {
  var (letters, [a, b, c, d, e, f]) = sample()
  (node, parent) = each((b, b), (b, c), (d, e), (a, a), (a, c), (f, f))
  expect letters.move_under(node, parent) fails WouldCycle { is_move: true }
  expect letters.root(c) == a and letters.parent(f) is none
  expect letters.fold(c, e) == "C B A D E"
  expect letters.fold_links(c, e) == :value("cb ba x")
  expect letters.fold_links(e, c) == :value("x ab bc")
}

fn together(first: Text, second: Text) -> Text { first + second }

test "a refused move gives its own reason, and a refused link gives the one for links" {
  var letters = Forest<Text>.new(together), reasons = List<Text>()
  (a, b, c) = (letters.add("A"), letters.add("B"), letters.add("C"))
  letters.link(b, a)
  letters.link(c, b)
  for (node, parent) in [(b, c), (b, b), (a, c)] {
    _ = letters.move_under(node, parent) catch WouldCycle(refusal) { reasons.push("{refusal}") }
  }

  below = "the new parent is the node itself or is below it, so the move would make a cycle"
  expect reasons == [below, below, below]
  expect letters.fold(a, c) == "ABC"
  expect letters.move_under(c, a) == b

  reasons.clear()
  letters.link(b, c) catch WouldCycle(refusal) { reasons.push("{refusal}") }
  letters.link_with_value(b, c, "x") catch WouldCycle(refusal) { reasons.push("{refusal}") }
  letters.link_with_values(b, c, "x", "y") catch WouldCycle(refusal) { reasons.push("{refusal}") }
  connected = "the nodes are already connected, so a link would make a cycle"
  expect reasons == [connected, connected, connected]
}
