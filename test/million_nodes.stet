// Runs and times each call on trees of a million nodes. Calls that took linear time would need
// hours here, and a recursion would run out of stack.

import forest { Forest, Node }
import random
import ./helpers/timing { check, time }
import /proved  // This has the package's guards proved for this program's values.

const size = 1_000_000
const random_steps = 200_000

// Each job takes a few seconds at most, so this leaves room for a slow machine.
const job_limit = 2m

// What a fold saw of its path. The two ends show its direction.
data Span { first: u32, last: u32, count: Int }

fn join(a: Span, b: Span) -> Span {
  Span { first: a.first, last: b.last, count: a.count + b.count }
}

fn single(index: Int) -> Span { Span { first: u32(index), last: u32(index), count: 1 } }

fn run_chain() {
  var chain = Forest<Span>.new(join), nodes = List<Node<Span>>(), rng = random.new(1)
  time("chain: add and link", job_limit, size, index => {
    nodes.push(chain.add(single(index)))
    if index > 0 { chain.link(nodes[index], nodes[index - 1]) }
  })

  time("chain: fold between its ends, moving inward", job_limit, size, from => {
    to = size - 1 - from
    check(chain.fold(nodes[from], nodes[to]) == chain_span(from, to))
  })

  time(
    "chain: root, in order",
    job_limit,
    size,
    index => check(chain.root(nodes[index]) == nodes[0]),
  )
  time("chain: parent, in order", job_limit, size, index => {
    check(chain.parent(nodes[index]) == if index > 0 { some(nodes[index - 1]) } else { none })
  })

  time("chain: common_ancestor, at random", job_limit, random_steps, _ => {
    (a, b) = (rng.below(size), rng.below(size))
    check(chain.common_ancestor(nodes[a], nodes[b]) == nodes[min(a, b)])
  })

  time("chain: reroot, set_value and fold, at random", job_limit, random_steps, index => {
    (from, to) = (rng.below(size), rng.below(size))
    chain.reroot(nodes[rng.below(size)])
    chain.set_value(nodes[index], single(index))
    check(chain.fold(nodes[from], nodes[to]) == chain_span(from, to))
  })

  time("chain: cut_between, in order", job_limit, size, index => if index > 0 {
    chain.cut_between(nodes[index - 1], nodes[index])
    check(not chain.is_connected(nodes[index - 1], nodes[size - 1]))
  })
}

fn chain_span(from: Int, to: Int) -> Span {
  Span { first: u32(from), last: u32(to), count: (from - to).abs() + 1 }
}

// A node's parent is one of the `reach` nodes before it, so a small reach makes a deep tree.
fn run_tree(name: Str, reach: Int) {
  var tree = Forest<Span>.new(join), parents = List.filled(size, 0), rng = random.new(2)
  nodes = List.filled_by(size, index => tree.add(single(index)))
  time("{name}: link", job_limit, size, child => if child > 0 {
    parents[child] = child - 1 - rng.below(min(child, reach))
    tree.link(nodes[child], nodes[parents[child]])
  })

  time("{name}: cut and link, at random", job_limit, random_steps, _ => {
    child = rng.between(1, size - 1)
    check(tree.cut(nodes[child]) == nodes[parents[child]])
    parents[child] = child - 1 - rng.below(min(child, reach))
    tree.link(nodes[child], nodes[parents[child]])
  })

  time("{name}: fold, at random", job_limit, random_steps, step => {
    (from, to) = (rng.below(size), rng.below(size))
    span = tree.fold(nodes[from], nodes[to]) else panic("the tree came apart")
    check(span.first == from and span.last == to)
    if step % 1000 == 0 { check(span.count == walked_count(parents, from, to)) }
  })
}

// Counts a path's nodes by plain parent pointers. A parent's index is lower than its child's.
fn walked_count(parents: [Int], from: Int, to: Int) -> Int {
  var a = from, b = to, count = 1
  while a != b {
    if a > b { a = parents[a] } else { b = parents[b] }
    count += 1
  }

  count
}

fn main() {
  run_chain()
  run_tree("deep tree", 10)
  run_tree("bushy tree", size)
}
