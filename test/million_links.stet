// Runs and times link folds on forests of a million nodes, whose links all have values.

import forest { Forest, Node }
import random
import ./helpers/timing { check, time }
import /proved  // This has the package's guards proved for this program's values.

const size = 1_000_000

// The owner's limit. Each forest takes about a second at most.
const forest_limit = 10s

fn add(a: Int, b: Int) -> Int { a + b }

// Each node is under the one before, with 1 going down and 2 going up.
fn new_chain() -> (Forest<Int>, List<Node<Int>>) {
  var chain = Forest<Int>.new(add)
  nodes = List.filled_by(size, _ => chain.add(0))
  for child in 1..size {
    chain.link_with_values(nodes[child], nodes[child - 1], up: 2, down: 1)
  }

  (chain, nodes)
}

fn reroot_at_each_end() {
  var (chain, nodes) = new_chain()
  (first, last) = (nodes[0], nodes[size - 1])
  for _ in 0..100_000 {
    for root in [last, first] {
      chain.reroot(root)
      check(chain.fold_links(first, last) == :value(999_999))
      check(chain.fold_links(last, first) == :value(1_999_998))
    }
  }
}

fn fold_to_each_node_and_back() {
  var (chain, nodes) = new_chain()
  for index in 1..size {
    check(chain.fold_links(nodes[0], nodes[index]) == :value(index))
  }

  for index in 1..size {
    check(chain.fold_links(nodes[index], nodes[0]) == :value(2 * index))
  }
}

fn set_and_fold_at_random() {
  var (chain, nodes) = new_chain(), rng = random.new(1)
  for _ in 0..100_000 {
    (from, to, child) =
      (rng.below(size / 2), rng.between(size / 2, size - 1), rng.between(1, size - 1))
    chain.reroot(nodes[rng.below(size)])
    chain.set_link_values(nodes[child - 1], nodes[child], 1, 2)
    check(chain.fold_links(nodes[from], nodes[to]) == :value(to - from))
  }
}

fn relink_each_leaf() {
  var star = Forest<Int>.new(add)
  hub = star.add(0)
  leaves = List.filled_by(size, _ => star.add(0))
  for leaf in leaves { star.link_with_values(leaf, hub, up: 2, down: 1) }
  for index, leaf in leaves {
    check(star.fold_links(leaf, leaves[size - 1 - index]) == :value(3))
  }

  for leaf in leaves {
    check(star.cut(leaf) == hub)
    star.link_with_value(leaf, hub, 5)
  }

  for index, leaf in leaves {
    check(star.fold_links(leaf, leaves[size - 1 - index]) == :value(10))
  }
}

fn move_one_chain_onto_another() {
  var chains = Forest<Int>.new(add)
  floor = chains.add(0)
  nodes = List.filled_by(size, _ => chains.add(0))
  for index, node in nodes {
    parent = if index % (size / 2) == 0 { floor } else { nodes[index - 1] }
    chains.link_with_values(node, parent, up: 2, down: 1)
  }

  (top, bottom, other_bottom) = (nodes[0], nodes[size / 2 - 1], nodes[size - 1])
  for _ in 0..100_000 {
    check(chains.move_under(top, other_bottom) == floor)
    check(chains.fold_links(floor, bottom) == :value(1_000_000))
    check(chains.fold_links(bottom, floor) == :value(2_000_000))
    check(chains.move_under(top, floor) == other_bottom)
    check(chains.fold_links(floor, bottom) == :value(500_000))
    check(chains.fold_links(bottom, floor) == :value(1_000_000))
  }
}

// Each move takes the rest of the chain along.
fn move_away_and_back_at_random() {
  var (chain, nodes) = new_chain(), rng = random.new(1)
  for _ in 0..100_000 {
    child = rng.between(1, size - 1)
    parent = rng.below(child)
    check(chain.move_under(nodes[child], nodes[parent]) == nodes[child - 1])
    check(chain.fold_links(nodes[0], nodes[size - 1]) == :value(parent + size - child))
    check(chain.move_under(nodes[child], nodes[child - 1]) == nodes[parent])
  }
}

// A forest's whole job is one step, so that the limit covers making it too.
fn time_forest<E>(job: Str, run: fn() fails E) fails E { time(job, forest_limit, 1, _ => run()) }

fn main() {
  time_forest("chain: re-root at each end, and fold both ways", () => reroot_at_each_end())
  time_forest(
    "chain: fold from the root to each node, and back",
    () => fold_to_each_node_and_back(),
  )
  time_forest("chain: re-root, set and fold, at random", () => set_and_fold_at_random())
  time_forest("star: cut and link each leaf", () => relink_each_leaf())
  time_forest("two chains: move one onto the other, and back", () => move_one_chain_onto_another())
  time_forest("chain: move a node away and back, at random", () => move_away_and_back_at_random())
}
