import ./node_values { NodeValues }

fn add(a: Int, b: Int) -> Int { a + b }

// A sweep over a chain of ones, with node 0 as its root.
type Chain { trees: Trees, values: NodeValues<Int>, sweep: Sweep<NodeValues<Int>> }

fn Chain.new(size: Size) -> Chain {
  var chain = Chain { trees: Trees.new(), values: NodeValues.new(add), sweep: Sweep.new() }
  for _ in 0..size {
    id = chain.trees.add()
    chain.values.add(1)
    if id > 0 { chain.trees.hang(id, id - 1) }
  }

  chain
}

fn Chain.fold(edit self, from: Int, to: Int) -> Int? {
  @sweep.step(@values, Id(from), Id(to), proof_only(@trees.shape()))
    else @sweep.search(edit @trees, @values, Id(from), Id(to))
}

// Folds between the root and each node in order, and returns how many the sweep answered.
fn Chain.fold_all(edit self, is_outward: Bool = true) -> Int {
  var answered = 0
  for id in 0..@trees.size() {
    total = (if is_outward { @fold(0, id) } else { @fold(id, 0) }) else continue
    expect total == id + @values.items[0]
    answered += 1
  }

  answered
}

test "a sweep answers all but the first few folds of a run, in either direction" {
  var chain = Chain.new(200)
  expect chain.fold_all(each(true, false)) >= 200 - (min_run + 1)
}

test "folds that share no end take no memory" {
  var chain = Chain.new(100)
  for id in 1..100 { expect chain.fold(id - 1, id) is none }
  expect chain.sweep.marks.is_empty() and chain.sweep.folds.is_empty()
}

test "a sweep leaves a node that's far below those it has reached, and recovers" {
  var chain = Chain.new(200)
  for _ in 0..20 { expect chain.fold(0, 199) is none }
  expect chain.sweep.pause > 1
  _ = chain.fold_all()
  expect chain.fold(0, 199) == 200 and chain.sweep.pause == 0
}

test "a long climb has to be earned each time, which the time bound depends on" {
  var chain = Chain.new(400)
  for id in [180, 360] {
    var misses = 0
    while misses < 100 and chain.fold(0, id) is none { misses += 1 }
    expect 180 / steps_per_miss <= misses < 100
  }
}

test "old folds aren't trusted when the count of rounds starts again" {
  var chain = Chain.new(20)
  _ = chain.fold_all()
  chain.sweep.round = u32.max_value() - each(u32(0), 1)
  for value in 2..5 {
    chain.values.set(0, value)
    chain.sweep.stop()
    expect chain.fold_all() > 0
  }
}
