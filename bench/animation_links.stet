// Does the job of animation.stet, with each joint's transform on the link to its parent, and the
// inverse for going back up.

import forest { Forest, Node }
import random
import ./animation { Transform, compose, random_pose }
import ./animation { frame_count, limb_size, limbs_per_rig, moves_per_frame, rig_count }
import /proved  // This has the package's guards proved for this program's values.

// A rotation's inverse is its transpose.
fn inverse(pose: Transform) -> Transform {
  [x, y, z] = pose.rows
  var rows = [[0.0; 4]; 3]
  for row in 0..3 {
    rows[row] = [x[row], y[row], z[row], -(x[row] * x[3] + y[row] * y[3] + z[row] * z[3])]
  }

  Transform { rows }
}

fn main() {
  var scene = Forest<Transform>.new(compose), joints = List<Node<Transform>>(), rng = random.new(2)
  unused = random_pose(edit rng)
  floor = scene.add(unused)

  // A rig's first limb is its spine, and the others start from the spine's lowest few joints.
  rig_size = limbs_per_rig * limb_size
  for index in 0..rig_count * rig_size {
    joints.push(scene.add(unused))
    pose = random_pose(edit rng)
    parent = if index % rig_size == 0 {
      floor
    } else if index % limb_size == 0 {
      joints[index - index % rig_size + rng.below(4)]
    } else {
      joints[index - 1]
    }

    scene.link_with_values(joints[index], parent, up: inverse(pose), down: pose)
  }

  var total = 0.0
  for _ in 0..frame_count {
    for _ in 0..joints.size / 10 {
      joint = joints[rng.below(joints.size)]
      pose = random_pose(edit rng)
      parent = scene.parent(joint) else panic("every joint has a parent")
      scene.set_link_values(parent, joint, pose, inverse(pose))
    }

    for _ in 0..moves_per_frame {
      limb = joints[rng.below(rig_count) * rig_size + rng.between(1, limbs_per_rig - 1) * limb_size]
      spine = joints[rng.below(rig_count) * rig_size + rng.below(4)]
      _ = scene.move_under(limb, spine)
    }

    for joint in joints {
      :value(place) = scene.fold_links(floor, joint) else panic("every joint is on the floor")
      total += place.rows[0][3] + place.rows[1][3] + place.rows[2][3] + place.rows[1][1]
    }
  }

  Console.print("{total}")
}
