// Makes one call again and again on a long chain. A call that doesn't shorten a long walk has to
// repeat it, and is then thousands of times too slow. Unlike the counts of steps in forest.tests,
// this assumes nothing about where a call spends its time.

import forest { Forest, Node }
import /proved  // This has the package's guards proved for this program's values.

const size = 200_000

// Each job takes well under a second, and one whose calls took linear time would need a minute.
const job_limit = 10s

type Call =
  | parent
  | root
  | is_connected
  | common_ancestor
  | fold
  | set_and_fold
  | short_runs_of_folds
  | long_runs_of_folds
  | add_and_fold
  | reroot_both
  | refused_link
  | refused_cut
  | cut_and_link
  | fold_links
  | refused_read
  | refused_set
  | set_and_fold_links
  | short_runs_of_link_folds
  | long_runs_of_link_folds
  | add_and_fold_links
  | cut_and_link_with_value
  | move_and_back
  | add_and_move

// Returns whether the answer suits two nodes that are connected, but aren't next to each other.
fn make(call: Call, count: Int, edit chain: Forest<Int>, a: Node<Int>, b: Node<Int>) -> Bool {
  length = (a.index() - b.index()).abs() + 1
  match call {
    :parent => chain.parent(a) != b
    :root => chain.root(a) == chain.root(b)
    :is_connected => chain.is_connected(a, b)
    :common_ancestor => chain.common_ancestor(a, b) is not none
    :fold => chain.fold(a, b) == length
    :set_and_fold => {
      chain.set_value(a, 1)
      chain.fold(a, b) == length
    }
    :short_runs_of_folds => fold_in_runs(6, count, edit chain, a, b) == length
    :long_runs_of_folds => fold_in_runs(70, count, edit chain, a, b) == length
    :add_and_fold => {
      leaf = chain.add(1)
      chain.link(leaf, b) catch _ { return false }
      chain.fold(a, leaf) == length + 1
    }
    :reroot_both => {
      chain.reroot(a)
      chain.reroot(b)
      chain.parent(b) is none
    }
    :refused_link => {
      chain.link(a, b) catch _ { return true }
      false
    }
    :refused_cut => {
      chain.cut_between(a, b) catch _ { return true }
      false
    }
    :cut_and_link => {
      parent = chain.cut(a) else return true
      chain.link(a, parent) catch _ { return false }
      true
    }
    :fold_links => chain.fold_links(a, b) is :no_value | :value(0)
    :refused_read => {
      _ = chain.link_value(a, b) catch _ { return true }
      false
    }
    :refused_set => {
      chain.set_link_value(a, b, 0) catch _ { return true }
      false
    }
    :set_and_fold_links => is_zero_in_runs(1, count, edit chain, a, b)
    :short_runs_of_link_folds => is_zero_in_runs(6, count, edit chain, a, b)
    :long_runs_of_link_folds => is_zero_in_runs(70, count, edit chain, a, b)
    :add_and_fold_links => {
      leaf = chain.add(1)
      chain.link_with_value(leaf, b, 7) catch _ { return false }
      chain.fold_links(a, leaf) == :value(7)
    }
    :cut_and_link_with_value => {
      parent = chain.cut(a) else return true
      chain.link_with_value(a, parent, 0) catch _ { return false }
      chain.fold_links(a, b) == :value(0)
    }
    :move_and_back => {
      // This is refused if `a` is the root.
      former = chain.move_under(a, b) catch _ { return true }
      (chain.move_under(a, former else return false) catch _ { return false }) == b
    }
    :add_and_move => {
      leaf = chain.add(1)
      _ = chain.move_under(leaf, a) catch _ { return false }
      (chain.move_under(leaf, b) catch _ { return false }) == a
    }
  }
}

// Setting a value ends a run of folds that share an end, so each run has to start a sweep again.
// The first run is long enough to make room for one.
fn fold_in_runs(run: Int, count: Int, edit chain: Forest<Int>, a: Node<Int>, b: Node<Int>) -> Int? {
  if count >= 10_000 and count % run == 0 { chain.set_value(a, 1) }
  chain.fold(a, b)
}

// The same for link folds. It sets the link above whichever end isn't the root.
fn is_zero_in_runs(
  run: Int,
  count: Int,
  edit chain: Forest<Int>,
  a: Node<Int>,
  b: Node<Int>,
) -> Bool {
  if count == 0 or (count >= 10_000 and count % run == 0) {
    child = if chain.parent(a) is none { b } else { a }
    chain.set_link_value(child, chain.parent(child) else return false, 0) catch _ { return false }
  }

  chain.fold_links(a, b) == :value(0)
}

fn add(a: Int, b: Int) -> Int { a + b }

// Each job gets a copy, so that none of them tidies the chain for the next.
fn repeat_call(call: Call, chain: Forest<Int>, a: Node<Int>, b: Node<Int>) {
  var fresh = copy chain
  start = Clock.monotonic()
  for count in 0..size {
    if not make(call, count, edit fresh, a, b) { panic("{call} gave a wrong answer") }
    if count % 1024 == 0 and Clock.monotonic() - start > job_limit {
      panic("{call} is too slow from node {a.index()} to node {b.index()}")
    }
  }
}

fn repeat_each_call(chain: Forest<Int>, a: Node<Int>, b: Node<Int>) {
  for call in Call.all { repeat_call(call, chain, a, b) }
}

fn run(has_link_values: Bool) {
  var chain = Forest<Int>.new(add)
  nodes = List.filled_by(size, _ => chain.add(1))
  for child in 1..size {
    chain.link(nodes[child], nodes[child - 1])
    if has_link_values { chain.set_link_value(nodes[child], nodes[child - 1], 0) }
  }

  (first, last) = (nodes[0], nodes[size - 1])

  // So far, each node is a path of its own.
  repeat_each_call(chain, first, last)
  repeat_each_call(chain, last, first)

  // This makes them one path, in a deep splay tree.
  chain.reroot(last)
  repeat_each_call(chain, first, last)
  repeat_each_call(chain, last, first)

  // Clearing a list is quick, so it takes more nodes to show that starting a sweep doesn't do that.
  for _ in 0..20 * size { _ = chain.add(1) }
  repeat_call(:short_runs_of_folds, chain, first, last)
  repeat_call(:short_runs_of_link_folds, chain, first, last)
}

fn main() {
  run(has_link_values: false)
  run(has_link_values: true)
}
