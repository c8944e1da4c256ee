// Finds where a cup is as a robot's arm picks it up, swings round and hands it to a trolley.
//
// Each joint holds its placement relative to its parent, so the fold from the floor to a joint is
// its placement in the room. Order matters: turning and then moving isn't moving and then turning.

import forest { Forest, Node }

// A move, followed by a number of quarter turns to the left.
data Placement { x: Int = 0, y: Int = 0, turns: Int = 0 }

fn compose(outer: Placement, inner: Placement) -> Placement {
  var x = inner.x, y = inner.y
  for _ in 0..outer.turns { (x, y) = (-y, x) }
  Placement { x: outer.x + x, y: outer.y + y, turns: (outer.turns + inner.turns) % 4 }
}

fn report(edit scene: Forest<Placement>, floor: Node<Placement>, cup: Node<Placement>, event: Str) {
  Console.print(match scene.fold(floor, cup) {
    some(place) => "{event}: the cup is at ({place.x}, {place.y})"
    none => "{event}: nothing holds the cup"
  })
}

fn main() {
  var scene = Forest<Placement>.new(compose)
  floor = scene.add(Placement {})
  shoulder = scene.add(Placement { x: 1 })
  elbow = scene.add(Placement { x: 4, turns: 1 })
  hand = scene.add(Placement { x: 3 })
  trolley = scene.add(Placement { x: -4, y: 4 })
  cup = scene.add(Placement { x: 1 })
  for (child, parent) in [(shoulder, floor), (elbow, shoulder), (hand, elbow), (trolley, floor)] {
    scene.link(child, parent)
  }

  report(edit scene, floor, cup, "At first")
  scene.link(cup, hand)
  report(edit scene, floor, cup, "Picked up")
  scene.set_value(shoulder, Placement { x: 1, turns: 1 })
  report(edit scene, floor, cup, "Swung round")

  // Without the cut, the cup would still be connected to the trolley, and the link would be
  // refused.
  _ = scene.cut(cup)
  scene.link(cup, trolley)
  report(edit scene, floor, cup, "Handed over")
}
