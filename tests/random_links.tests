// Random runs on forests whose links have values. Those in random_runs.tests never give one.

import forest { LinkFold }
import random
import ./pair { Pair }
import ./runs { check_random_call, check_sweep, grown_tree, random_link }

test "a growing forest's links have the right values after every call" (seed: u64) {
  var rng = random.new(seed), pair = Pair.new(1)
  for step in 0..200 {
    if step % 10 == 0 { pair.add() }
    check_random_call(edit pair, :valued, edit rng)
    pair.check_nodes()
  }
}

test "deep and bushy trees with values on links agree with parent pointers" (seed: u64) {
  var rng = random.new(seed)
  for reach in [1, 3, 100] {
    var pair = grown_tree(:valued, 100, reach, edit rng)
    for _ in 0..200 { check_random_call(edit pair, :valued, edit rng) }
    pair.check_nodes()
  }
}

// These trees are too deep for a walk, so queries have to splay them.
test "very deep trees with values on links agree with parent pointers" (seed: u64) {
  var rng = random.new(seed), pair = grown_tree(:valued, 300, rng.between(1, 2), edit rng)
  for _ in 0..20 {
    check_random_call(edit pair, :valued, edit rng)
    pair.check(:fold_links(rng.below(300), rng.below(300)))
  }
}

// Both kinds of fold fill their caches here, and share the flags that say what's in them.
test "cached link folds are forgotten when a link is set, cut or made" (seed: u64) {
  var rng = random.new(seed), pair = grown_tree(:valued, 12, 2, edit rng)
  for _ in 0..40 {
    node = rng.below(12)
    if rng.chance(0.3) { pair.check(:cut(node)) }
    if rng.chance(0.5) { pair.check(:reroot(rng.below(12))) }
    pair.check(random_link(:valued, node, rng.below(12), edit rng))
    for _ in 0..15 {
      (a, b) = (rng.below(12), rng.below(12))
      pair.check(match rng.below(8) {
        0 => :set_link(a, b, :two)
        1 => :change_value(a)
        2 | 3 => :fold(a, b)
        else => :fold_links(a, b)
      })
    }
  }
}

// Re-rooting leaves links' values at their parents or in the hash table, so moves find them there.
test "moves among re-rootings leave no stale parent, link value or fold" (seed: u64) {
  var rng = random.new(seed), pair = grown_tree(:valued, 12, 2, edit rng)
  for _ in 0..40 {
    if rng.chance(0.1) { pair.check(:cut(rng.below(12))) }
    if rng.chance(0.5) { pair.check(:reroot(rng.below(12))) }
    pair.check(:move_under(rng.below(12), rng.below(12)))
    pair.check_nodes()
    var from = rng.below(12)
    is_run = rng.chance(0.5)
    for to in 0..12 {
      if not is_run { from = rng.below(12) }
      pair.check(:fold(from, to))
      pair.check(:fold_links(from, to))
    }
  }
}

test "runs of link folds with one end in common agree with parent pointers" (seed: u64) {
  var rng = random.new(seed)
  var pair = grown_tree(:valued, 25, rng.between(1, 10), edit rng)
  var anchor = 0
  for _ in 0..10 {
    check_sweep(edit pair, :valued, anchor, edit rng)
    for _ in 0..rng.below(6) { check_random_call(edit pair, :valued, edit rng) }
    if rng.chance(0.3) { anchor = rng.below(pair.nodes.size) }
    if rng.chance(0.3) { anchor = pair.model.root(anchor) }
  }
}

// This doesn't consult the model, so it would catch a mistake that the two share.
test "re-rooting changes no link fold" (seed: u64) {
  var rng = random.new(seed), pair = grown_tree(:valued, 10, 3, edit rng)
  for _ in 0..20 { check_random_call(edit pair, :valued, edit rng) }
  before = every_link_fold(pair)
  for node in pair.nodes {
    pair.forest.reroot(node)
    expect every_link_fold(pair) == before
  }
}

test "moving a node away and back changes no link fold" (seed: u64) {
  var rng = random.new(seed), pair = grown_tree(:valued, 10, 3, edit rng)
  for _ in 0..20 { check_random_call(edit pair, :valued, edit rng) }
  before = every_link_fold(pair)
  for node in pair.nodes {
    former = pair.forest.parent(node) else continue
    away = pair.nodes[rng.below(10)]
    _ = pair.forest.move_under(node, away) catch _ {}
    _ = pair.forest.move_under(node, former)
    expect every_link_fold(pair) == before
  }
}

fn every_link_fold(pair: Pair) -> List<LinkFold<Text>> {
  var asked = copy pair.forest
  pair.nodes.flat_map(from => pair.nodes.map(to => asked.fold_links(from, to)))
}
