// Times loads that a design for large random ones could be bad at.

import forest { Forest, Node }
import random
import /proved  // This has the package's guards proved for this program's values.

fn add(a: Int, b: Int) -> Int { a + b }
fn join(a: Text, b: Text) -> Text { (a + b).last_bytes(40) }

fn time<E>(job: Str, steps: Int, step: fn(Int) -> Int fails E) fails E {
  var digest = 0
  start = Clock.monotonic()
  for index in 0..steps { digest = digest *% 31 +% step(index) }
  nanoseconds = (Clock.monotonic() - start).micros() * 1000 / steps
  Console.print(
    "{job.pad_end(44)} {"{nanoseconds}".pad_start(6)} ns each, digest {u16.wrap(digest)}"
  )
}

// Adds a tree in which a node's parent is one of the `reach` nodes before it.
fn grow<T: Owned + Copy>(edit woods: Forest<T>, size: Size, reach: Int, value: T) -> List<Node<T>> {
  var rng = random.new(1)
  nodes = List.filled_by(size, _ => woods.add(value))
  for child in 1..size {
    woods.link(nodes[child], nodes[child - 1 - rng.below(min(child, reach))])
  }

  nodes
}

fn run_small() {
  time("make, link and fold a forest of 5", 1_000_000, index => {
    var tiny = Forest<Int>.new(add)
    nodes = grow(edit tiny, 5, 2, index)
    tiny.fold(nodes[4], nodes[1]) else 0
  })

  var woods = Forest<Int>.new(add), words = Forest<Text>.new(join), rng = random.new(2)
  nodes = grow(edit woods, 30, 3, 1)
  time("reroot, parent and fold among 30", 2_000_000, _ => {
    (a, b) = (nodes[rng.below(30)], nodes[rng.below(30)])
    woods.reroot(b)
    (woods.parent(a)?.index() else 0) + (woods.fold(a, b) else 0)
  })

  letters = grow(edit words, 1000, 3, "a")
  time("fold texts among 1,000", 300_000, _ => {
    words.fold(letters[rng.below(1000)], letters[rng.below(1000)])?.size else 0
  })
}

fn run_large(name: Str, reach: Int) {
  var woods = Forest<Int>.new(add), rng = random.new(3)
  nodes = grow(edit woods, 500_000, reach, 1)
  time("{name}: set and fold the same path", 1_000_000, index => {
    woods.set_value(nodes[400_000], index)
    woods.fold(nodes[400_000], nodes[300_000]) else 0
  })

  time("{name}: fold from one node to a few", 100_000, _ => {
    woods.fold(nodes[1234], nodes[rng.below(nodes.size)]) else 0
  })

  time("{name}: fold from every node to one", nodes.size, index => {
    woods.fold(nodes[nodes.size - 1 - index], nodes[0]) else 0
  })

  time("{name}: parent, in order", nodes.size, index => woods.parent(nodes[index])?.index() else 0)
}

fn main() {
  run_small()
  run_large("chain", 1)
  run_large("bushy", 500_000)
}
