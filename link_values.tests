const node_count = 5

type SmallId = Id where it < node_count
type Step = set(SmallId, SmallId) | remove(SmallId, SmallId)

fn add(a: Int, b: Int) -> Int { a + b }

// These needn't make a forest, so many of them find both of their nodes taken.
test "each link's values are kept just once, wherever there's room" (steps: List<Step>) {
  var values = LinkValues<Int>.new(Combiner.new(add)), expected = Map<(Id, Id), Int>()
  values.grow_to(node_count)
  for number, step in steps {
    match step {
      :set(a, b) => if a != b {
        values.set(a, b, number, -1 - number)
        (expected[(a, b)], expected[(b, a)]) = (number, -1 - number)
      }
      :remove(a, b) => {
        values.remove(a, b)
        for pair in [(a, b), (b, a)] { expected.swap_remove(pair) }
      }
    }

    for from in Id(0)..node_count {
      for to in Id(0)..node_count { expect values.get(from, to) == expected.get((from, to)) }
    }

    kept = values.held.count(pair => pair is not none) + values.spilled.size
    expect 2 * kept == expected.size
  }
}

test "a link goes to its child, or else its parent, or else the hash table" {
  var values = LinkValues<Int>.new(Combiner.new(add))
  values.grow_to(4)
  values.set(1, 0, 10, 1)
  values.set(1, 2, 12, 21)
  expect values.partners == [0, 0, 1, 3] and values.spilled.is_empty()
  values.set(3, 0, 30, 3)
  values.set(3, 2, 32, 23)
  expect values.spilled.size == 1 and values.get(3, 2) == 32 and values.get(2, 3) == 23
}
