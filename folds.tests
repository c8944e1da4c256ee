// Counts the calls of `combine`. A stored function's calls aren't recorded, so this counts `join`.

import random
import ./forest { Forest, Node, NotLinked, WouldCycle }
import ./combiner { Combiner }

const size_bits = 8
const size = 1 << size_bits

fn add(a: Int, b: Int) -> Int { a + b }

type Ends = (Node<Int>, Node<Int>)

// An `expect` can't ask about a function's calls. This claim can, and is checked at each call.
fn fold_each(edit tree: Forest<Int>, paths: [Ends], max_combines: Int) {
  tested claim Combiner.join.calls.size <= max_combines

  for (from, to) in paths { expect tree.fold(from, to) is not none }
}

// Each node is linked to one of the `reach` nodes before it, so a small reach makes a deep tree.
fn grown_tree(reach: Int) -> (Forest<Int>, List<Node<Int>>) {
  var tree = Forest<Int>.new(add), rng = random.new(1)
  nodes = List.filled_by(size, _ => tree.add(1))
  for child in 1..size {
    tree.link(nodes[child], nodes[child - 1 - rng.below(min(child, reach))])
  }

  (tree, nodes)
}

test "folds in a row that share an end take about one combine each" {
  var (tree, nodes) = grown_tree(each(1, 3, size))
  is_outward = each(true, false)
  paths = nodes.map(node => if is_outward { (nodes[0], node) } else { (node, nodes[0]) })
  fold_each(edit tree, paths, max_combines: size + 16)

  // A change ends the run, but the next one is as cheap.
  tree.set_value(nodes[0], 2)
  fold_each(edit tree, paths, max_combines: size + 16)
  _ = tree.cut(nodes[size / 2])
  tree.link(nodes[size / 2], nodes[1])
  fold_each(edit tree, paths, max_combines: size + 16)
}

test "links, re-rooting and other queries don't end a run of folds that share an end" {
  var (tree, nodes) = grown_tree(3)
  paths = nodes.map(node => (nodes[0], node))
  fold_each(edit tree, paths, max_combines: size + 16)
  tree.link(tree.add(1), nodes[9])
  tree.reroot(nodes[size - 1])
  _ = (tree.parent(nodes[9]), tree.root(nodes[9]), tree.common_ancestor(nodes[9], nodes[99]))

  // The first four folds came before the sweep started, so it may not have those.
  fold_each(edit tree, paths, max_combines: 4)
}

test "folds that share no end take logarithmically many combines on average" {
  var (tree, nodes) = grown_tree(each(1, 3, size))
  var rng = random.new(2)
  paths = List.filled_by(size, _ => (nodes[rng.below(size)], nodes[rng.below(size)]))
  fold_each(edit tree, paths, max_combines: 3 * size_bits * size)
}

// Returns the paths from the root of a new chain to each of its nodes, in order.
fn add_chain(edit tree: Forest<Int>, length: Size) -> List<Ends> {
  nodes = List.filled_by(length, _ => tree.add(1))
  for child in 1..length { tree.link(nodes[child], nodes[child - 1]) }
  nodes.map(node => (nodes[0], node))
}

fn warm_up(edit tree: Forest<Int>, paths: [Ends]) {
  for (from, to) in paths { _ = tree.fold(from, to) }
}

test "a run that's slow to start in a large forest gets down to one combine each" {
  var tree = Forest<Int>.new(add)
  for _ in 0..70_000 { _ = tree.add(1) }
  paths = add_chain(edit tree, 400)
  warm_up(edit tree, paths[..300])
  fold_each(edit tree, paths[300..], max_combines: 100)
}

test "folds that had no path don't keep a later run from taking one combine each" {
  var tree = Forest<Int>.new(add)
  paths = add_chain(edit tree, 400)
  (root, loose) = (paths[0].0, tree.add(1))
  for _ in 0..300 { expect tree.fold(root, loose) is none }
  tree.set_value(root, 2)
  warm_up(edit tree, paths[..300])
  fold_each(edit tree, paths[300..], max_combines: 100)
}

test "a limb that a run has left behind catches up, even while another is doing well" {
  var tree = Forest<Int>.new(add)
  nodes = List.filled_by(1800, _ => tree.add(1))
  for child in 1..nodes.size { tree.link(nodes[child], nodes[max(child - 3, 0)]) }
  for _ in 0..300_000 { _ = tree.add(1) }
  paths = nodes.map(node => (nodes[0], node))
  warm_up(edit tree, paths[..1500])
  fold_each(edit tree, paths[1500..], max_combines: 300)
}

// Makes a call of any kind, or a run of folds from anywhere, and leaves the tree's shape as it was.
fn meddle(edit tree: Forest<Int>, nodes: [Node<Int>], edit rng: random.Rng) {
  node = nodes[rng.below(nodes.size)]
  match rng.below(6) {
    0 => tree.set_value(node, 2)
    1 => if tree.cut(node) is some(parent) { tree.link(node, parent) }
    2 => for root in [node, nodes[0]] { tree.reroot(root) }
    3 => for _ in 0..rng.below(30_000) { _ = tree.add(1) }
    else => {
      anchor = if rng.chance(0.7) { nodes[0] } else { node }
      (loose, is_outward) = (tree.add(1), rng.chance(0.5))
      for _ in 0..rng.below(100) {
        other = if rng.chance(0.5) { loose } else { nodes[rng.below(nodes.size)] }
        _ = if is_outward { tree.fold(anchor, other) } else { tree.fold(other, anchor) }
      }
    }
  }
}

test "whatever came before, a run from a root gets down to one combine each" (seed: u64) {
  var tree = Forest<Int>.new(add), rng = random.new(seed)
  nodes = List.filled_by(2000, _ => tree.add(1))

  // A node's parent is a little before it, so the tree is deep, and may have several long limbs.
  (limbs, reach) = (rng.between(1, 5), rng.between(1, 3))
  for child in 1..nodes.size {
    tree.link(nodes[child], nodes[max(child - limbs * rng.between(1, reach), 0)])
  }

  // In a large forest, the first sweep starts well behind its run.
  if rng.chance(0.25) {
    for _ in 0..rng.below(400_000) { _ = tree.add(1) }
  }

  for _ in 0..rng.below(12) { meddle(edit tree, nodes, edit rng) }
  is_outward = rng.chance(0.5)
  paths = nodes.map(node => if is_outward { (nodes[0], node) } else { (node, nodes[0]) })
  warm_up(edit tree, paths[..1800])
  fold_each(edit tree, paths[1800..], max_combines: 200)
}

test "adding nodes doesn't end a run of folds that share an end" {
  var (tree, nodes) = grown_tree(1)
  root = nodes[0]
  warm_up(edit tree, nodes.map(node => (root, node)))
  var tip = nodes[size - 1]
  for _ in 0..20 {
    joint = tree.add(1)
    tree.link(joint, tip)
    fold_each(edit tree, [(root, joint)], max_combines: 1)
    tip = joint
  }
}

test "only a new value or a cut ends a run of folds that share an end" (seed: u64) {
  var rng = random.new(seed), (tree, nodes) = grown_tree(rng.between(1, 10))
  (anchor, is_outward) = (nodes[0], rng.chance(0.5))
  var paths = nodes.map(node => if is_outward { (anchor, node) } else { (node, anchor) })

  // The second time is for the folds that came before the sweep started.
  for _ in 0..2 { warm_up(edit tree, paths) }
  for _ in 0..25 {
    (a, b) = (nodes[rng.below(nodes.size)], nodes[rng.below(nodes.size)])
    match rng.below(6) {
      0 => tree.reroot(a)
      1 => _ = (tree.parent(a), tree.root(a), tree.is_connected(a, b), tree.common_ancestor(a, b))
      2 => expect tree.link(a, b) fails WouldCycle { is_move: false }
      3 => expect tree.cut(tree.root(a)) is none and tree.cut_between(a, a) fails NotLinked {}
      4 => for _ in 0..rng.below(3000) { _ = tree.add(1) }
      else => {
        leaf = tree.add(1)
        tree.link(leaf, a)
        nodes.push(leaf)
        paths.push(if is_outward { (anchor, leaf) } else { (leaf, anchor) })
        fold_each(edit tree, paths.last_items(1), max_combines: 1)
      }
    }

    fold_each(edit tree, [paths[rng.below(paths.size)]], max_combines: 0)
  }
}
