// Does the job of planner.stet, with each cable as the value of a link between two sites.

import forest { Forest, Node }
import random
import /proved  // This has the package's guards proved for this program's values.

// A cable's width, and the indexes of the sites that it joins.
data Cable { width: Int = 0, from: u32 = 0, to: u32 = 0 }

fn narrower(a: Cable, b: Cable) -> Cable {
  if b.width < a.width { b } else { a }
}

// Returns the total width of the tree.
pub fn plan(site_count: Size, offers: Int) -> Int {
  var network = Forest<Cable>.new(narrower), rng = random.new(1), total = 0
  sites = List.filled_by(site_count, _ => network.add(Cable {}))
  for _ in 0..offers {
    (from, to) = (rng.below(site_count), rng.below(site_count))
    cable = Cable { width: rng.below(1_000_000_000), from: u32(from), to: u32(to) }
    match network.fold_links(sites[from], sites[to]) {
      :not_connected => {}
      :value(narrowest) if narrowest.width < cable.width => {
        network.cut_between(sites[narrowest.from], sites[narrowest.to])
        total -= narrowest.width
      }
      :value(_) | :no_value => continue
    }

    network.link_with_value(sites[from], sites[to], cable)
    total += cable.width
  }

  total
}

fn main() { Console.print("{plan(200_000, 1_000_000)}") }
