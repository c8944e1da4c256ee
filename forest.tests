// Counts steps in place of timing them. test/million_nodes.stet does the same jobs at a real size.

import random
import ./splay { max_walk }

const size_bits = 10
const node_count = 1 << size_bits

type Form = chain | star | binary | caterpillar
type Order = upward | downward | both_ends | shuffled | deepest_only

table parent_of(form: Form, child: Int) -> Int {
  :chain       | _ => child - 1
  :star        | _ => 0
  :binary      | _ => (child - 1) / 2
  :caterpillar | _ => (child - 1) / 2 * 2
}

fn visits(order: Order) -> List<Int> {
  var indexes = List.filled_by(node_count, step => match order {
    :upward => node_count - 1 - step
    :both_ends => if step % 2 == 0 { step / 2 } else { node_count - 1 - step / 2 }
    :downward | :shuffled => step
    :deepest_only => node_count - 1
  })

  var rng = random.new(1)
  if order is :shuffled { rng.shuffle(edit indexes) }
  indexes
}

fn add(a: Int, b: Int) -> Int { a + b }

// The number of rotations and changes of path that it would take to expose a node.
fn Forest.steps_to(self, node: Node<T>) -> Int {
  var id = node.id, steps = 0
  while not @trees.flags[id].is_apex() {
    id = @trees.above[id]
    steps += 1
  }

  steps
}

// A tree of ones. Node 0 is its root.
fn grown(form: Form, size: Size) -> (Forest<Int>, List<Node<Int>>) {
  var forest = Forest<Int>.new(add)
  nodes = List.filled_by(size, _ => forest.add(1))
  for child in 1..size { forest.link(nodes[child], nodes[parent_of(form, child)]) }
  (forest, nodes)
}

test "reaching a node takes logarithmically many steps on average" {
  var (forest, nodes) = grown(each(Form.all), node_count)
  order = each(Order.all)
  is_rerooting = each(false, true)
  var steps = 0
  for index in visits(order) {
    steps += forest.steps_to(nodes[index])
    if is_rerooting { forest.reroot(nodes[index]) } else { _ = forest.root(nodes[index]) }
  }

  expect steps <= 2 * size_bits * node_count
}

// The calls that climb from two nodes to their apexes.
type PairCall = is_connected | common_ancestor | fold | refused_link

fn Forest.ask(edit self, call: PairCall, a: Node<T>, b: Node<T>) {
  match call {
    :is_connected => expect @is_connected(a, b)
    :common_ancestor => expect @common_ancestor(a, b) is not none
    :fold => {
      // A sweep would answer without a climb. This ends it, and leaves the trees alone.
      @nodes.note_cut(a.id, a.id)
      expect @fold(a, b) is not none
    }
    :refused_link => expect @link(a, b) fails WouldCycle { is_move: false }
  }
}

test "a call on two nodes takes logarithmically many steps on average, whichever is the deep one" {
  var (forest, nodes) = grown(each(Form.chain, :caterpillar), node_count)
  (call, order, is_deep_first) = (each(PairCall.all), each(Order.all), each(false, true))
  var steps = 0
  for index in visits(order) {
    (a, b) = if is_deep_first { (nodes[index], nodes[0]) } else { (nodes[0], nodes[index]) }
    steps += max(forest.steps_to(a), forest.steps_to(b))
    forest.ask(call, a, b)
  }

  expect steps <= 2 * size_bits * node_count
}

// A chain that's all in one splay tree, which is as deep as it can be, with one end at the bottom.
fn lopsided_chain(is_root_deep: Bool) -> (Forest<Int>, List<Node<Int>>) {
  var (forest, nodes) = grown(:chain, node_count)
  _ = forest.trees.expose(node_count - 1)
  for index in visits(if is_root_deep { :downward } else { :upward }) {
    forest.trees.splay(Id(index))
  }

  expect forest.steps_to(nodes[if is_root_deep { 0 } else { node_count - 1 }]) == node_count - 1
  (forest, nodes)
}

test "finding a root takes logarithmically many steps on average, counting those down to it" {
  var (forest, nodes) = lopsided_chain(each(false, true))
  var steps = 0
  for index in visits(each(Order.all)) {
    steps += max(forest.steps_to(nodes[index]), forest.steps_to(nodes[0]))
    expect forest.root(nodes[index]) == nodes[0]
  }

  expect steps <= 2 * size_bits * node_count
}

test "finding a parent takes logarithmically many steps on average" {
  var (forest, nodes) = lopsided_chain(each(false, true))
  var steps = 0
  for index in visits(each(Order.all)) {
    if index == 0 { continue }
    steps += max(forest.steps_to(nodes[index]), forest.steps_to(nodes[index - 1]))
    expect forest.parent(nodes[index]) == nodes[index - 1]
  }

  expect steps <= 2 * size_bits * node_count
}

test "cutting a link and making it again takes logarithmically many steps on average" {
  var (forest, nodes) = lopsided_chain(each(false, true))
  var steps = 0
  for index in visits(each(Order.all)) {
    if index == 0 { continue }
    (child, parent) = (nodes[index], nodes[index - 1])
    steps += max(forest.steps_to(child), forest.steps_to(parent))
    expect forest.cut(child) == parent
    steps += max(forest.steps_to(child), forest.steps_to(parent))
    forest.link(child, parent)
  }

  expect steps <= 2 * (2 * size_bits * node_count)
}

test "moving a node away and back takes logarithmically many steps on average" {
  var (forest, nodes) = lopsided_chain(each(false, true))
  var steps = 0
  for index in visits(each(Order.all)) {
    if index == 0 { continue }
    (child, home, away) = (nodes[index], nodes[index - 1], nodes[index / 2])
    for (from, to) in [(home, away), (away, home)] {
      steps += max(forest.steps_to(child), max(forest.steps_to(from), forest.steps_to(to)))
      expect forest.move_under(child, to) == from
    }
  }

  expect steps <= 2 * (2 * size_bits * node_count)
}

test "a link adds a tree's weight to few nodes, however deep the parent was" {
  var forest = Forest<Int>.new(add)
  nodes = List.filled_by(202, _ => forest.add(1))
  for child in 1..202 {
    if child != 200 { forest.link(nodes[child], nodes[child - 1]) }
  }

  parent = nodes[each(0..200)]
  forest.link(nodes[200], parent)
  expect forest.steps_to(parent) <= max_walk
}

test "lifting two nodes leaves both near the apex, so that their trails fit" (a: u8, b: u8) {
  var (forest, nodes) = grown(:caterpillar, 256)
  forest.trees.lift_both(a, b)
  expect forest.steps_to(nodes[a]) <= 4 and forest.steps_to(nodes[b]) == 0
}

test "a forest keeps nothing for links until one is given a value" {
  var (forest, nodes) = grown(:chain, 10)
  (a, b) = (nodes[0], nodes[9])
  expect forest.link_with_value(a, b, 1) fails WouldCycle { is_move: false }
  expect forest.set_link_value(a, b, 1) fails NotLinked {}
  expect forest.link_value(a, nodes[1]) is none and forest.fold_links(a, b) == :no_value
  expect forest.move_under(b, a) == nodes[8]
  expect forest.links is none
}
