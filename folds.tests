// Counts the calls of `combine`, first in the nodes' folds and then in link folds.
//
// Keep each test that calls `fold_each` in this file. A `tested claim` is only checked in its own
// module's tests, so from another file any count would pass.

import random
import ./combiner { Combiner }
import ./forest { Forest, Node, NotLinked, WouldCycle }

const size_bits = 8
const size = 1 << size_bits

fn add(a: Int, b: Int) -> Int { a + b }

type Ends = (Node<Int>, Node<Int>)

// Whether a path is given to `fold`, to `fold_links`, or to one after the other.
type Folded = nodes | links | both

// A tree of ones. Each node is linked to one of the `reach` nodes before it, so a small reach makes
// a deep tree. The links only have values if they're to be folded.
fn grown_tree(
  folded: Folded,
  reach: Int,
  node_count: Size = size,
) -> (Forest<Int>, List<Node<Int>>) {
  var tree = Forest<Int>.new(add), rng = random.new(1)
  nodes = List.filled_by(node_count, _ => tree.add(1))
  for index in 1..node_count {
    (child, parent) = (nodes[index], nodes[index - 1 - rng.below(min(index, reach))])
    if folded is :nodes {
      tree.link(child, parent)
    } else {
      tree.link_with_values(child, parent, 2, 1)
    }
  }

  (tree, nodes)
}

// The paths between the first node and each of them.
fn paths_of_run(nodes: [Node<Int>], is_outward: Bool) -> List<Ends> {
  nodes.map(node => if is_outward { (nodes[0], node) } else { (node, nodes[0]) })
}

// Folds each path, however many combines that takes.
fn warm_up(edit tree: Forest<Int>, folded: Folded, paths: [Ends]) {
  for (from, to) in paths {
    if folded is :links | :both { expect tree.fold_links(from, to) is not :not_connected }
    if folded is :nodes | :both { expect tree.fold(from, to) is not none }
  }
}

// An `expect` can't ask about a function's calls. This claim can, and is checked at each call. A
// stored function's calls aren't recorded, so it counts `join`.
fn fold_each(edit tree: Forest<Int>, folded: Folded, paths: [Ends], max_combines: Int) {
  tested claim Combiner.join.calls.size <= max_combines

  warm_up(edit tree, folded, paths)
}

test "folds in a row that share an end take about one combine each" {
  var (tree, nodes) = grown_tree(:nodes, each(1, 3, size))
  paths = paths_of_run(nodes, is_outward: each(true, false))
  fold_each(edit tree, :nodes, paths, max_combines: size + 16)

  // A change ends the run, but the next one is as cheap.
  tree.set_value(nodes[0], 2)
  fold_each(edit tree, :nodes, paths, max_combines: size + 16)
  _ = tree.cut(nodes[size / 2])
  tree.link(nodes[size / 2], nodes[1])
  fold_each(edit tree, :nodes, paths, max_combines: size + 16)
}

test "links, re-rooting and other queries don't end a run of folds that share an end" {
  var (tree, nodes) = grown_tree(:nodes, 3)
  paths = paths_of_run(nodes, is_outward: true)
  fold_each(edit tree, :nodes, paths, max_combines: size + 16)
  tree.link(tree.add(1), nodes[9])
  tree.reroot(nodes[size - 1])
  _ = (tree.parent(nodes[9]), tree.root(nodes[9]), tree.common_ancestor(nodes[9], nodes[99]))

  // The first four folds came before the sweep started, so it may not have those.
  fold_each(edit tree, :nodes, paths, max_combines: 4)
}

test "folds that share no end take logarithmically many combines on average" {
  var (tree, nodes) = grown_tree(:nodes, each(1, 3, size))
  var rng = random.new(2)
  paths = List.filled_by(size, _ => (nodes[rng.below(size)], nodes[rng.below(size)]))
  fold_each(edit tree, :nodes, paths, max_combines: 3 * size_bits * size)
}

// Returns the paths from the root of a new chain to each of its nodes, in order.
fn add_chain(edit tree: Forest<Int>, length: Size) -> List<Ends> {
  nodes = List.filled_by(length, _ => tree.add(1))
  for child in 1..length { tree.link(nodes[child], nodes[child - 1]) }
  paths_of_run(nodes, is_outward: true)
}

test "a run that's slow to start in a large forest gets down to one combine each" {
  var tree = Forest<Int>.new(add)
  for _ in 0..70_000 { _ = tree.add(1) }
  paths = add_chain(edit tree, 400)
  warm_up(edit tree, :nodes, paths[..300])
  fold_each(edit tree, :nodes, paths[300..], max_combines: 100)
}

test "folds that had no path don't keep a later run from taking one combine each" {
  var tree = Forest<Int>.new(add)
  paths = add_chain(edit tree, 400)
  (root, loose) = (paths[0].0, tree.add(1))
  for _ in 0..300 { expect tree.fold(root, loose) is none }
  tree.set_value(root, 2)
  warm_up(edit tree, :nodes, paths[..300])
  fold_each(edit tree, :nodes, paths[300..], max_combines: 100)
}

test "a limb that a run has left behind catches up, even while another is doing well" {
  var tree = Forest<Int>.new(add)
  nodes = List.filled_by(1800, _ => tree.add(1))
  for child in 1..nodes.size { tree.link(nodes[child], nodes[max(child - 3, 0)]) }
  for _ in 0..300_000 { _ = tree.add(1) }
  paths = paths_of_run(nodes, is_outward: true)
  warm_up(edit tree, :nodes, paths[..1500])
  fold_each(edit tree, :nodes, paths[1500..], max_combines: 300)
}

// Makes a call of any kind, or a run of folds from anywhere, and leaves the tree's shape as it was.
fn meddle(edit tree: Forest<Int>, nodes: [Node<Int>], edit rng: random.Rng) {
  node = nodes[rng.below(nodes.size)]
  match rng.below(6) {
    0 => tree.set_value(node, 2)
    1 => if tree.cut(node) is some(parent) { tree.link(node, parent) }
    2 => for root in [node, nodes[0]] { tree.reroot(root) }
    3 => for _ in 0..rng.below(30_000) { _ = tree.add(1) }
    else => {
      anchor = if rng.chance(0.7) { nodes[0] } else { node }
      (loose, is_outward) = (tree.add(1), rng.chance(0.5))
      for _ in 0..rng.below(100) {
        other = if rng.chance(0.5) { loose } else { nodes[rng.below(nodes.size)] }
        _ = if is_outward { tree.fold(anchor, other) } else { tree.fold(other, anchor) }
      }
    }
  }
}

test "whatever came before, a run from a root gets down to one combine each" (seed: u64) {
  var tree = Forest<Int>.new(add), rng = random.new(seed)
  nodes = List.filled_by(2000, _ => tree.add(1))

  // A node's parent is a little before it, so the tree is deep, and may have several long limbs.
  (limbs, reach) = (rng.between(1, 5), rng.between(1, 3))
  for child in 1..nodes.size {
    tree.link(nodes[child], nodes[max(child - limbs * rng.between(1, reach), 0)])
  }

  // In a large forest, the first sweep starts well behind its run.
  if rng.chance(0.25) {
    for _ in 0..rng.below(400_000) { _ = tree.add(1) }
  }

  for _ in 0..rng.below(12) { meddle(edit tree, nodes, edit rng) }
  paths = paths_of_run(nodes, is_outward: rng.chance(0.5))
  warm_up(edit tree, :nodes, paths[..1800])
  fold_each(edit tree, :nodes, paths[1800..], max_combines: 200)
}

test "adding nodes doesn't end a run of folds that share an end" {
  var (tree, nodes) = grown_tree(:nodes, 1)
  root = nodes[0]
  warm_up(edit tree, :nodes, paths_of_run(nodes, is_outward: true))
  var tip = nodes[size - 1]
  for _ in 0..20 {
    joint = tree.add(1)
    tree.link(joint, tip)
    fold_each(edit tree, :nodes, [(root, joint)], max_combines: 1)
    tip = joint
  }
}

test "only a new value or a cut ends a run of folds that share an end" (seed: u64) {
  var rng = random.new(seed), (tree, nodes) = grown_tree(:nodes, rng.between(1, 10))
  (anchor, is_outward) = (nodes[0], rng.chance(0.5))
  var paths = paths_of_run(nodes, is_outward)

  // The second time is for the folds that came before the sweep started.
  for _ in 0..2 { warm_up(edit tree, :nodes, paths) }
  for _ in 0..25 {
    (a, b) = (nodes[rng.below(nodes.size)], nodes[rng.below(nodes.size)])
    match rng.below(6) {
      0 => tree.reroot(a)
      1 => _ = (tree.parent(a), tree.root(a), tree.is_connected(a, b), tree.common_ancestor(a, b))
      2 => expect tree.link(a, b) fails WouldCycle { is_move: false }
      3 => expect tree.cut(tree.root(a)) is none and tree.cut_between(a, a) fails NotLinked {}
      4 => for _ in 0..rng.below(3000) { _ = tree.add(1) }
      else => {
        leaf = tree.add(1)
        tree.link(leaf, a)
        nodes.push(leaf)
        paths.push(if is_outward { (anchor, leaf) } else { (leaf, anchor) })
        fold_each(edit tree, :nodes, paths.last_items(1), max_combines: 1)
      }
    }

    fold_each(edit tree, :nodes, [paths[rng.below(paths.size)]], max_combines: 0)
  }
}

test "link folds that share no end take logarithmically many combines on average" {
  var (tree, nodes) = grown_tree(:links, each(1, 3, size))
  var rng = random.new(2)
  paths = List.filled_by(size, _ => (nodes[rng.below(size)], nodes[rng.below(size)]))
  fold_each(edit tree, :links, paths, max_combines: 3 * size_bits * size)
}

test "link folds in a row that share an end take about one combine each" {
  var (tree, nodes) = grown_tree(:links, each(1, 3, size))
  paths = paths_of_run(nodes, is_outward: each(true, false))
  fold_each(edit tree, :links, paths, max_combines: size + 16)

  // A change ends the run, but the next one is as cheap.
  tree.set_link_value(nodes[0], nodes[1], 2)
  fold_each(edit tree, :links, paths, max_combines: size + 16)
  _ = tree.cut(nodes[size / 2])
  tree.link(nodes[size / 2], nodes[1])
  fold_each(edit tree, :links, paths, max_combines: size + 16)
}

test "a run of folds and a run of link folds are both cheap when they're interleaved" {
  var (tree, nodes) = grown_tree(:links, each(1, 3, size))
  paths = paths_of_run(nodes, is_outward: each(true, false))
  fold_each(edit tree, :both, paths, max_combines: 2 * (size + 16))
}

test "runs of either kind are as cheap after a move, and a refused move doesn't end them" {
  var (tree, nodes) = grown_tree(:links, each(1, 3, size))
  paths = paths_of_run(nodes, is_outward: each(true, false))
  for parent in [nodes[1], nodes[2]] {
    _ = tree.move_under(nodes[size / 2], parent)
    fold_each(edit tree, :both, paths, max_combines: 2 * (size + 16))
  }

  // This is for the folds that came before the sweeps started.
  fold_each(edit tree, :both, paths, max_combines: 2 * 4)
  expect tree.move_under(nodes[2], nodes[size / 2]) fails WouldCycle { is_move: true }
  fold_each(edit tree, :both, paths, max_combines: 0)
}

test "a run of link folds that's slow to start in a large forest gets down to one combine each" {
  var (tree, nodes) = grown_tree(:links, 1, 400)
  for _ in 0..70_000 { _ = tree.add(1) }
  paths = paths_of_run(nodes, is_outward: each(true, false))
  warm_up(edit tree, :links, paths[..300])
  fold_each(edit tree, :links, paths[300..], max_combines: 100)
}

test "setting a link's values doesn't end a run of the nodes' folds" {
  var (tree, nodes) = grown_tree(:links, 3)
  paths = paths_of_run(nodes, is_outward: true)
  warm_up(edit tree, :nodes, paths + paths)
  tree.set_link_value(nodes[0], nodes[1], 5)
  warm_up(edit tree, :links, paths + paths)
  fold_each(edit tree, :both, paths, max_combines: 0)
}

test "only a link's new value or a cut ends a run of link folds" (seed: u64) {
  var rng = random.new(seed), (tree, nodes) = grown_tree(:links, rng.between(1, 10))
  (anchor, is_outward) = (nodes[0], rng.chance(0.5))
  var paths = paths_of_run(nodes, is_outward)

  // The second time is for the folds that came before the sweep started.
  warm_up(edit tree, :links, paths + paths)
  for _ in 0..25 {
    (a, b) = (nodes[rng.below(nodes.size)], nodes[rng.below(nodes.size)])
    match rng.below(7) {
      0 => tree.reroot(a)
      1 => _ = (tree.fold(a, b), tree.link_value(nodes[0], nodes[1]), tree.common_ancestor(a, b))
      2 => expect tree.link_with_value(a, b, 1) fails WouldCycle { is_move: false }
      3 => expect tree.set_link_value(a, a, 1) fails NotLinked {}
      4 => tree.set_value(a, 2)
      else => {
        leaf = tree.add(1)
        if rng.chance(0.3) { tree.link(leaf, a) } else { tree.link_with_value(leaf, a, 1) }
        nodes.push(leaf)
        paths.push(if is_outward { (anchor, leaf) } else { (leaf, anchor) })
        fold_each(edit tree, :links, paths.last_items(1), max_combines: 1)
      }
    }

    fold_each(edit tree, :links, [paths[rng.below(paths.size)]], max_combines: 0)
  }
}
