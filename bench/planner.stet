// Keeps the widest spanning tree of 200,000 sites while a million random cables are offered.

import forest { Forest, Node }
import random
import /proved  // This has the package's guards proved for this program's values.

// A cable's width, and the index of its node.
data Cable { width: Int, index: Int }

// A site never limits a route.
const site = Cable { width: Int.max_value(), index: -1 }

fn narrower(a: Cable, b: Cable) -> Cable {
  if b.width < a.width { b } else { a }
}

data Laid { node: Node<Cable>, from: Node<Cable>, to: Node<Cable> }

// Returns the total width of the tree.
fn plan(site_count: Size, offers: Int) -> Int {
  var network = Forest<Cable>.new(narrower), laid = List<Laid>(), rng = random.new(1), total = 0
  sites = List.filled_by(site_count, _ => network.add(site))
  for _ in 0..offers {
    (from, to) = (sites[rng.below(site_count)], sites[rng.below(site_count)])
    width = rng.below(1_000_000_000)
    var index = laid.size
    match network.fold(from, to) {
      none => laid.push(Laid { node: network.add(Cable { width, index }), from, to })
      some(narrowest) if narrowest.width < width => {
        index = narrowest.index
        cable = laid[index]
        network.cut_between(cable.node, cable.from)
        network.cut_between(cable.node, cable.to)
        network.set_value(cable.node, Cable { width, index })
        laid[index] = Laid { node: cable.node, from, to }
        total -= narrowest.width
      }
      some(_) => continue
    }

    network.link(from, laid[index].node)
    network.link(laid[index].node, to)
    total += width
  }

  total
}

fn main() { Console.print("{plan(200_000, 1_000_000)}") }
