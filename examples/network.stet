// Keeps the widest spanning tree of a network as cables are offered, and reports bottlenecks.
//
// Each site is a node, and each cable is the value of the link between the two sites that it joins.

import forest { Forest, Node }

data Cable { from: Text = "", to: Text = "", gigabits: Int = 0 }

fn narrower(a: Cable, b: Cable) -> Cable {
  if b.gigabits < a.gigabits { b } else { a }
}

type Network { cables: Forest<Cable>, sites: Map<Text, Node<Cable>> = Map() }

fn Network.site(edit self, name: Str) -> Node<Cable> {
  if @sites.get(name) is some(node) { return node }
  node = @cables.add(Cable {})  // Link folds never look at a node's value.
  @sites[name] = node
  node
}

// The narrowest cable between two sites, if there's a route that has any.
fn Network.bottleneck(edit self, from: Str, to: Str) -> Cable? {
  match @cables.fold_links(@site(from), @site(to)) {
    :value(narrowest) => narrowest
    :no_value | :not_connected => none
  }
}

// Uses a cable if it joins two networks, or if it's wider than one that it can replace.
fn Network.offer(edit self, cable: Cable) {
  if cable.from == cable.to { return }
  if @bottleneck(cable.from, cable.to) is some(narrowest) {
    if narrowest.gigabits >= cable.gigabits { return }
    @cables.cut_between(@site(narrowest.from), @site(narrowest.to))
  }

  @cables.link_with_value(@site(cable.from), @site(cable.to), cable)
}

const offers = [
  Cable { from: "Oslo", to: "Berlin", gigabits: 10 },
  Cable { from: "Paris", to: "Rome", gigabits: 40 },
  Cable { from: "Berlin", to: "Paris", gigabits: 100 },
  Cable { from: "Oslo", to: "Rome", gigabits: 5 },
  Cable { from: "Oslo", to: "Paris", gigabits: 80 },
]

fn main() {
  var network = Network { cables: Forest.new(narrower) }
  for cable in offers {
    network.offer(cable)
    route = match network.bottleneck("Oslo", "Rome") {
      some(limit) => "{limit.gigabits} Gb/s, limited by {limit.from}-{limit.to}"
      none => "no route"
    }

    Console.print("Offered {cable.from}-{cable.to} at {cable.gigabits}. Oslo to Rome: {route}")
  }
}
