// Random runs on forests whose links have values. Those in random_runs.tests never give one.

import random
import ./pair { Call, Pair, calls_on, link_calls_on }

fn random_link(child: Int, parent: Int, edit rng: random.Rng) -> Call {
  match rng.below(4) {
    0 => :link(child, parent)
    1 => :link_with(child, parent, :one)
    else => :link_with(child, parent, :two)
  }
}

// Each node is linked to one of the `reach` nodes before it, so a small reach makes a deep tree.
fn grown_tree(size: Size, reach: Int, edit rng: random.Rng) -> Pair {
  var pair = Pair.new(size)
  for child in 1..size {
    pair.check(random_link(child, child - 1 - rng.below(min(child, reach)), edit rng))
  }

  pair
}

fn check_random_call(edit pair: Pair, edit rng: random.Rng) {
  var a = rng.below(pair.nodes.size), b = rng.below(pair.nodes.size)

  // Two random nodes are seldom linked.
  if rng.chance(0.4) { b = pair.model.parents[a] else b }
  if rng.chance(0.5) { swap(edit a, edit b) }
  calls = calls_on(a, b) + link_calls_on(a, b)
  call = calls[rng.below(calls.size)]
  pair.check(call)

  // Most cuts are followed by a link, or the trees would soon crumble into single nodes.
  if call is :cut(_) | :cut_between(_, _) and rng.chance(0.8) {
    pair.check(random_link(a, b, edit rng))
  }
}

test "a growing forest's links have the right values after every call" (seed: u64) {
  var rng = random.new(seed), pair = Pair.new(1)
  for step in 0..200 {
    if step % 10 == 0 { pair.add() }
    check_random_call(edit pair, edit rng)
    pair.check_nodes()
  }
}

test "deep and bushy trees with values on links agree with parent pointers" (seed: u64) {
  var rng = random.new(seed)
  for reach in [1, 3, 100] {
    var pair = grown_tree(100, reach, edit rng)
    for _ in 0..200 { check_random_call(edit pair, edit rng) }
    pair.check_nodes()
  }
}
