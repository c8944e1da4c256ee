// Makes two million random calls on a million nodes in deep and bushy trees. They cut, link,
// re-root, set nodes' values, fold and ask about the shape. None moves a node or gives a link a
// value.

import forest { Forest }
import random
import /proved  // This has the package's guards proved for this program's values.

const tree_size = 250_000
const call_count = 2_000_000

// A node's first parent is one of the `reach` nodes before it. A node that's cut goes back to the
// same parent unless `is_restless`, so that half of the trees keep their shape.
data Tree { reach: Int, is_restless: Bool }

const trees = [
  Tree { reach: 3, is_restless: false },
  Tree { reach: 3, is_restless: true },
  Tree { reach: tree_size, is_restless: false },
  Tree { reach: tree_size, is_restless: true },
]

fn add(a: Int, b: Int) -> Int { a + b }

fn main() {
  var woods = Forest<Int>.new(add), rng = random.new(3), digest = 0
  nodes = List.filled_by(trees.size * tree_size, _ => woods.add(rng.below(1000)))
  for number, tree in trees {
    for offset in 1..tree_size {
      child = number * tree_size + offset
      woods.link(nodes[child], nodes[child - 1 - rng.below(min(offset, tree.reach))])
    }
  }

  for _ in 0..call_count {
    // The second node is usually in the same tree, since that's the harder case.
    number = rng.below(trees.size)
    a = nodes[number * tree_size + rng.below(tree_size)]
    b = nodes[number * tree_size + rng.below(tree_size)]
    other = if rng.below(4) == 0 { nodes[rng.below(nodes.size)] } else { b }
    var answer = -1
    match rng.below(8) {
      0 => if woods.cut(a) is some(parent) {
        woods.link(a, if trees[number].is_restless { b } else { parent }) catch _ {
          woods.link(a, parent)
        }
      }
      1 => woods.reroot(a)
      2 => woods.set_value(a, rng.below(1000))
      3 => answer = woods.parent(a)?.index() else -1
      4 => answer = woods.root(a).index()
      5 => answer = Int(woods.is_connected(a, other))
      6 => answer = woods.common_ancestor(a, other)?.index() else -1
      else => answer = woods.fold(a, other) else -1
    }

    digest = digest *% 31 +% answer
  }

  Console.print("{digest}")
}
