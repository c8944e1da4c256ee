// Counts the calls of `combine` in link folds, as folds.tests does for the nodes' folds.

import random
import ./forest { Forest, Node, NotLinked, WouldCycle }

const size_bits = 8
const size = 1 << size_bits

fn add(a: Int, b: Int) -> Int { a + b }

type Ends = (Node<Int>, Node<Int>)

// An `expect` can't ask about a function's calls. This claim can, and is checked at each call.
fn fold_each(
  edit tree: Forest<Int>,
  paths: [Ends],
  max_combines: Int,
  has_node_folds: Bool = false,
) {
  tested claim Combiner.join.calls.size <= max_combines

  for (from, to) in paths {
    expect tree.fold_links(from, to) is not :not_connected
    if has_node_folds { expect tree.fold(from, to) is not none }
  }
}

// Each node is linked to one of the `reach` nodes before it, so a small reach makes a deep tree.
fn grown_tree(reach: Int, node_count: Size = size) -> (Forest<Int>, List<Node<Int>>) {
  var tree = Forest<Int>.new(add), rng = random.new(1)
  nodes = List.filled_by(node_count, _ => tree.add(1))
  for child in 1..node_count {
    tree.link_with_values(nodes[child], nodes[child - 1 - rng.below(min(child, reach))], 2, 1)
  }

  (tree, nodes)
}

fn paths_of_run(nodes: [Node<Int>], is_outward: Bool) -> List<Ends> {
  nodes.map(node => if is_outward { (nodes[0], node) } else { (node, nodes[0]) })
}

fn warm_up(edit tree: Forest<Int>, paths: [Ends]) {
  for (from, to) in paths { _ = tree.fold_links(from, to) }
}

test "link folds that share no end take logarithmically many combines on average" {
  var (tree, nodes) = grown_tree(each(1, 3, size))
  var rng = random.new(2)
  paths = List.filled_by(size, _ => (nodes[rng.below(size)], nodes[rng.below(size)]))
  fold_each(edit tree, paths, max_combines: 3 * size_bits * size)
}

test "link folds in a row that share an end take about one combine each" {
  var (tree, nodes) = grown_tree(each(1, 3, size))
  paths = paths_of_run(nodes, is_outward: each(true, false))
  fold_each(edit tree, paths, max_combines: size + 16)

  // A change ends the run, but the next one is as cheap.
  tree.set_link_value(nodes[0], nodes[1], 2)
  fold_each(edit tree, paths, max_combines: size + 16)
  _ = tree.cut(nodes[size / 2])
  tree.link(nodes[size / 2], nodes[1])
  fold_each(edit tree, paths, max_combines: size + 16)
}

test "a run of folds and a run of link folds are both cheap when they're interleaved" {
  var (tree, nodes) = grown_tree(each(1, 3, size))
  paths = paths_of_run(nodes, is_outward: each(true, false))
  fold_each(edit tree, paths, max_combines: 2 * (size + 16), has_node_folds: true)
}

test "runs of either kind are as cheap after a move, and a refused move doesn't end them" {
  var (tree, nodes) = grown_tree(each(1, 3, size))
  paths = paths_of_run(nodes, is_outward: each(true, false))
  for parent in [nodes[1], nodes[2]] {
    _ = tree.move_under(nodes[size / 2], parent)
    fold_each(edit tree, paths, max_combines: 2 * (size + 16), has_node_folds: true)
  }

  // This is for the folds that came before the sweeps started.
  fold_each(edit tree, paths, max_combines: 2 * 4, has_node_folds: true)
  expect tree.move_under(nodes[2], nodes[size / 2]) fails WouldCycle { is_move: true }
  fold_each(edit tree, paths, max_combines: 0, has_node_folds: true)
}

test "a run of link folds that's slow to start in a large forest gets down to one combine each" {
  var (tree, nodes) = grown_tree(1, 400)
  for _ in 0..70_000 { _ = tree.add(1) }
  paths = paths_of_run(nodes, is_outward: each(true, false))
  warm_up(edit tree, paths[..300])
  fold_each(edit tree, paths[300..], max_combines: 100)
}

test "setting a link's values doesn't end a run of the nodes' folds" {
  var (tree, nodes) = grown_tree(3)
  paths = paths_of_run(nodes, is_outward: true)
  for (from, to) in paths + paths { _ = tree.fold(from, to) }
  tree.set_link_value(nodes[0], nodes[1], 5)
  warm_up(edit tree, paths + paths)
  fold_each(edit tree, paths, max_combines: 0, has_node_folds: true)
}

test "only a link's new value or a cut ends a run of link folds" (seed: u64) {
  var rng = random.new(seed), (tree, nodes) = grown_tree(rng.between(1, 10))
  (anchor, is_outward) = (nodes[0], rng.chance(0.5))
  var paths = paths_of_run(nodes, is_outward)

  // The second time is for the folds that came before the sweep started.
  warm_up(edit tree, paths + paths)
  for _ in 0..25 {
    (a, b) = (nodes[rng.below(nodes.size)], nodes[rng.below(nodes.size)])
    match rng.below(7) {
      0 => tree.reroot(a)
      1 => _ = (tree.fold(a, b), tree.link_value(nodes[0], nodes[1]), tree.common_ancestor(a, b))
      2 => expect tree.link_with_value(a, b, 1) fails WouldCycle { is_move: false }
      3 => expect tree.set_link_value(a, a, 1) fails NotLinked {}
      4 => tree.set_value(a, 2)
      else => {
        leaf = tree.add(1)
        if rng.chance(0.3) { tree.link(leaf, a) } else { tree.link_with_value(leaf, a, 1) }
        nodes.push(leaf)
        paths.push(if is_outward { (anchor, leaf) } else { (leaf, anchor) })
        fold_each(edit tree, paths.last_items(1), max_combines: 1)
      }
    }

    fold_each(edit tree, [paths[rng.below(paths.size)]], max_combines: 0)
  }
}
