// The random calls that random_runs.tests and random_links.tests are made of.

import random
import ./pair { Call, Pair, calls_on, link_calls_on }

// Whether a run may give links values. A forest that never has any takes its own route through
// many calls, so both need runs.
pub type Links = plain | valued

pub fn random_link(links: Links, child: Int, parent: Int, edit rng: random.Rng) -> Call {
  if links is :plain { return :link(child, parent) }
  match rng.below(4) {
    0 => :link(child, parent)
    1 => :link_with(child, parent, :one)
    else => :link_with(child, parent, :two)
  }
}

// Each node is linked to one of the `reach` nodes before it, so a small reach makes a deep tree.
pub fn grown_tree(links: Links, size: Size, reach: Int, edit rng: random.Rng) -> Pair {
  var pair = Pair.new(size)
  for child in 1..size {
    pair.check(random_link(links, child, child - 1 - rng.below(min(child, reach)), edit rng))
  }

  pair
}

pub fn check_random_call(edit pair: Pair, links: Links, edit rng: random.Rng) {
  var a = rng.below(pair.nodes.size), b = rng.below(pair.nodes.size)

  // Two random nodes are seldom linked, and reading or setting a link's values needs two that are.
  if links is :valued and rng.chance(0.4) { b = pair.model.parents[a] else b }
  if rng.chance(0.5) { swap(edit a, edit b) }
  calls = if links is :valued { calls_on(a, b) + link_calls_on(a, b) } else { calls_on(a, b) }
  call = calls[rng.below(calls.size)]
  pair.check(call)

  // Most cuts are followed by a link, or the trees would soon crumble into single nodes.
  if call is :cut(_) | :cut_between(_, _) and rng.chance(0.8) {
    pair.check(random_link(links, a, b, edit rng))
  }
}

// Folds between one node and many others, in order or not, and in one direction or the other. If
// links have values, these are link folds, sometimes with a run of the nodes' folds between them.
pub fn check_sweep(edit pair: Pair, links: Links, anchor: Int, edit rng: random.Rng) {
  var others = List.filled_by(pair.nodes.size, index => index)
  if rng.chance(0.5) { rng.shuffle(edit others) }
  (is_outward, has_node_folds) = (rng.chance(0.7), links is :plain or rng.chance(0.3))

  // Some runs are left to go further than others before a call that may end them.
  call_chance = if rng.chance(0.5) { 0.03 } else { 0.05 }
  for other in others {
    (from, to) = if is_outward { (anchor, other) } else { (other, anchor) }
    if links is :valued { pair.check(:fold_links(from, to)) }
    if has_node_folds { pair.check(:fold(from, to)) }
    if rng.chance(call_chance) { check_random_call(edit pair, links, edit rng) }

    // A new node may be left loose, or hang from the one that the run has just reached.
    if rng.chance(0.01) { pair.add() }
    if rng.chance(0.02) {
      pair.add()
      pair.check(random_link(links, pair.nodes.size - 1, other, edit rng))
    }
  }
}
