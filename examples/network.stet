// Keeps the widest spanning tree of a network as cables are offered, and reports bottlenecks.
//
// Values are on nodes, so each cable is a node too, linked between the two sites that it joins.

import forest { Forest, Node }

data Cable { from: Text, to: Text, gigabits: Int }

// A site has no cable, so it never limits a route.
fn narrower(a: Cable?, b: Cable?) -> Cable? {
  first = a else return b
  second = b else return a
  if second.gigabits < first.gigabits { second } else { first }
}

type Network {
  parts: Forest<Cable?>,
  sites: Map<Text, Node<Cable?>> = Map(),
  cables: Map<Cable, Node<Cable?>> = Map(),
}

fn Network.site(edit self, name: Str) -> Node<Cable?> {
  if @sites.get(name) is some(node) { return node }
  node = @parts.add(none)
  @sites[name] = node
  node
}

// The narrowest cable between two sites, if there's a route that has any.
fn Network.bottleneck(edit self, from: Str, to: Str) -> Cable? {
  try @parts.fold(@site(from), @site(to))
}

// Uses a cable if it joins two networks, or if it's wider than one that it can replace.
fn Network.offer(edit self, cable: Cable) {
  if cable.from == cable.to { return }
  node = match @bottleneck(cable.from, cable.to) {
    none => @parts.add(cable)
    some(narrowest) if narrowest.gigabits < cable.gigabits => @remove(narrowest)
    some(_) => return
  }

  @parts.set_value(node, cable)
  @parts.link(@site(cable.from), node)
  @parts.link(node, @site(cable.to))
  @cables[cable] = node
}

// Takes a cable out, and returns its node so that it can be used again.
fn Network.remove(edit self, cable: Cable) -> Node<Cable?> {
  node = @cables.swap_remove(cable) else panic("every cable in the tree is listed")
  @parts.cut_between(node, @site(cable.from))
  @parts.cut_between(node, @site(cable.to))
  node
}

const offers = [
  Cable { from: "Oslo", to: "Berlin", gigabits: 10 },
  Cable { from: "Paris", to: "Rome", gigabits: 40 },
  Cable { from: "Berlin", to: "Paris", gigabits: 100 },
  Cable { from: "Oslo", to: "Rome", gigabits: 5 },
  Cable { from: "Oslo", to: "Paris", gigabits: 80 },
]

fn main() {
  var network = Network { parts: Forest.new(narrower) }
  for cable in offers {
    network.offer(cable)
    route = match network.bottleneck("Oslo", "Rome") {
      some(limit) => "{limit.gigabits} Gb/s, limited by {limit.from}-{limit.to}"
      none => "no route"
    }

    Console.print("Offered {cable.from}-{cable.to} at {cable.gigabits}. Oslo to Rome: {route}")
  }
}
