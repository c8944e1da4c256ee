// Finds where a cup is as a robot's arm picks it up, swings round and hands it to a trolley.
//
// Going down a link gives a joint's placement relative to its parent, and going up gives the
// inverse. So the link fold from one joint to another is the second's placement as the first sees
// it. Order matters: turning and then shifting isn't shifting and then turning.

import forest { Forest, Node }

// A shift, followed by a number of quarter turns to the left.
data Placement { x: Int = 0, y: Int = 0, turns: Int = 0 }

fn compose(outer: Placement, inner: Placement) -> Placement {
  var x = inner.x, y = inner.y
  for _ in 0..outer.turns { (x, y) = (-y, x) }
  Placement { x: outer.x + x, y: outer.y + y, turns: (outer.turns + inner.turns) % 4 }
}

// Undoes the turn, and then the shift.
fn inverse(place: Placement) -> Placement {
  compose(Placement { turns: (4 - place.turns) % 4 }, Placement { x: -place.x, y: -place.y })
}

type Joint = Node<Placement>
type Scene { joints: Forest<Placement>, floor: Joint, hand: Joint, cup: Joint }

fn Scene.attach(edit self, child: Joint, parent: Joint, place: Placement) {
  @joints.link_with_values(child, parent, up: inverse(place), down: place)
}

fn Scene.set_placement(edit self, child: Joint, parent: Joint, place: Placement) {
  @joints.set_link_values(parent, child, place, inverse(place))
}

fn Scene.report(edit self, event: Str) {
  Console.print(match (@joints.fold_links(@floor, @cup), @joints.fold_links(@hand, @cup)) {
    (:value(room), :value(seen)) => {
      "{event}: the cup is at ({room.x}, {room.y}), and the hand sees it at ({seen.x}, {seen.y})"
    }
    else => "{event}: nothing holds the cup"
  })
}

fn main() {
  // Link folds never look at a node's value.
  var joints = Forest<Placement>.new(compose)
  [floor, shoulder, elbow, hand, trolley, cup] =
    List.filled_by(6, _ => joints.add(Placement {})) else never
  var scene = Scene { joints, floor, hand, cup }
  scene.attach(shoulder, floor, Placement { x: 1 })
  scene.attach(elbow, shoulder, Placement { x: 4, turns: 1 })
  scene.attach(hand, elbow, Placement { x: 3 })
  scene.attach(trolley, floor, Placement { x: -4, y: 4 })

  scene.report("At first")
  scene.attach(cup, hand, Placement { x: 1 })
  scene.report("Picked up")
  scene.set_placement(shoulder, floor, Placement { x: 1, turns: 1 })
  scene.report("Swung round")

  // The cup's placement goes with it, so it sits on the trolley as it sat in the hand.
  _ = scene.joints.move_under(cup, trolley)
  scene.report("Handed over")
  scene.set_placement(shoulder, floor, Placement { x: 1 })
  scene.report("Swung back")
}
