// Random runs on forests that never give a link a value.

import random
import ./pair { Pair }
import ./runs { check_random_call, check_sweep, grown_tree }

test "a growing forest agrees with parent pointers after every call" (seed: u64) {
  var rng = random.new(seed), pair = Pair.new(1)
  for step in 0..200 {
    if step % 10 == 0 { pair.add() }
    check_random_call(edit pair, :plain, edit rng)
    pair.check_nodes()
  }
}

test "deep and bushy trees agree with parent pointers" (seed: u64) {
  var rng = random.new(seed)
  for reach in [1, 3, 100] {
    var pair = grown_tree(:plain, 100, reach, edit rng)
    for _ in 0..300 { check_random_call(edit pair, :plain, edit rng) }
    pair.check_nodes()
  }
}

// These trees are too deep for a walk, so queries have to splay them.
test "very deep trees agree with parent pointers" (seed: u64) {
  var rng = random.new(seed), pair = grown_tree(:plain, 300, rng.between(1, 2), edit rng)
  for _ in 0..40 { check_random_call(edit pair, :plain, edit rng) }
}

// Most calls splay nothing, so it takes many re-rootings and folds to fill the cache and then test
// it.
test "cached folds are forgotten when their paths are split or joined" (seed: u64) {
  var rng = random.new(seed), pair = grown_tree(:plain, 12, 2, edit rng)
  for _ in 0..40 {
    node = rng.below(12)
    if rng.chance(0.5) { pair.check(:cut(node)) }
    pair.check(:reroot(rng.below(12)))
    pair.check(:link(node, rng.below(12)))
    for _ in 0..15 { pair.check(:fold(rng.below(12), rng.below(12))) }
  }
}

test "runs of folds with one end in common agree with parent pointers" (seed: u64) {
  var rng = random.new(seed)
  var pair = grown_tree(:plain, 25, rng.between(1, 10), edit rng)
  var anchor = 0
  for _ in 0..10 {
    check_sweep(edit pair, :plain, anchor, edit rng)
    for _ in 0..rng.below(6) { check_random_call(edit pair, :plain, edit rng) }
    if rng.chance(0.3) { anchor = rng.below(pair.nodes.size) }
    if rng.chance(0.3) { anchor = pair.model.root(anchor) }
  }
}

// This doesn't consult the model, so it would catch a mistake that the two share.
test "re-rooting changes no fold, and so nothing that's connected" (seed: u64) {
  var rng = random.new(seed), pair = grown_tree(:plain, 10, 3, edit rng)
  for _ in 0..20 { check_random_call(edit pair, :plain, edit rng) }
  before = every_fold(pair)
  for node in pair.nodes {
    pair.forest.reroot(node)
    expect pair.forest.root(node) == node
    expect every_fold(pair) == before
  }
}

fn every_fold(pair: Pair) -> List<Text?> {
  var asked = copy pair.forest
  pair.nodes.flat_map(from => pair.nodes.map(to => asked.fold(from, to)))
}
