// Counts steps in place of timing them. test/million_nodes.stet does the same jobs at a real size.

import random

const size_bits = 10
const node_count = 1 << size_bits

type Shape = chain | star | binary | caterpillar
type Order = upward | downward | both_ends | shuffled

table parent_of(shape: Shape, child: Int) -> Int {
  :chain       | _ => child - 1
  :star        | _ => 0
  :binary      | _ => (child - 1) / 2
  :caterpillar | _ => (child - 1) / 2 * 2
}

fn visits(order: Order) -> List<Int> {
  var indexes = List.filled_by(node_count, step => match order {
    :upward => node_count - 1 - step
    :both_ends => if step % 2 == 0 { step / 2 } else { node_count - 1 - step / 2 }
    :downward | :shuffled => step
  })

  var rng = random.new(1)
  if order is :shuffled { rng.shuffle(edit indexes) }
  indexes
}

fn add(a: Int, b: Int) -> Int { a + b }

// The number of rotations and changes of path that it would take to expose a node.
fn Forest.steps_to(self, node: Node<T>) -> Int {
  var id = node.id, steps = 0
  while not @trees.flags[id].is_apex() {
    id = @trees.above[id]
    steps += 1
  }

  steps
}

test "reaching a node takes logarithmically many steps on average" {
  shape = each(Shape.all)
  order = each(Order.all)
  is_rerooting = each(false, true)
  var forest = Forest<Int>.new(add), steps = 0
  nodes = List.filled_by(node_count, _ => forest.add(1))
  for child in 1..node_count { forest.link(nodes[child], nodes[parent_of(shape, child)]) }
  for index in visits(order) {
    steps += forest.steps_to(nodes[index])
    if is_rerooting { forest.reroot(nodes[index]) } else { _ = forest.root(nodes[index]) }
  }

  expect steps <= 2 * size_bits * node_count
}

test "a link adds a tree's weight to few nodes, however deep the parent was" {
  var forest = Forest<Int>.new(add)
  nodes = List.filled_by(202, _ => forest.add(1))
  for child in 1..202 {
    if child != 200 { forest.link(nodes[child], nodes[child - 1]) }
  }

  parent = nodes[each(0..200)]
  forest.link(nodes[200], parent)
  expect forest.steps_to(parent) <= max_walk
}

test "lifting two nodes leaves both near the apex, so that their trails fit" (a: u8, b: u8) {
  var forest = Forest<Int>.new(add)
  nodes = List.filled_by(256, _ => forest.add(1))
  for child in 1..256 {
    forest.link(nodes[child], nodes[parent_of(:caterpillar, child)])
  }

  forest.lift_both(a, b)
  expect forest.steps_to(nodes[a]) <= 4 and forest.steps_to(nodes[b]) == 0
}
