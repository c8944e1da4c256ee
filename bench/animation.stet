// Animates 200 rigs of 100 joints for 1,000 frames, and finds where every joint is in each frame.

import forest { Forest, Node }
import random
import /proved  // This has the package's guards proved for this program's values.

pub const rig_count = 200
pub const limbs_per_rig = 5
pub const limb_size = 20
pub const frame_count = 1000
pub const moves_per_frame = 36

// Three rows, each with a rotation's three columns and then a translation.
pub data Transform { rows: [[F64; 4]; 3] }

pub fn compose(outer: Transform, inner: Transform) -> Transform {
  var rows = [[0.0; 4]; 3]
  for row in 0..3 {
    [x, y, z, shift] = outer.rows[row]
    for column in 0..4 {
      rows[row][column] =
        x * inner.rows[0][column] + y * inner.rows[1][column] + z * inner.rows[2][column]
    }

    rows[row][3] += shift
  }

  Transform { rows }
}

// Quarter turns and whole steps keep every product exact, so that two builds print the same.
pub fn random_pose(edit rng: random.Rng) -> Transform {
  step = F64(rng.below(8))
  Transform {
    rows: match rng.below(3) {
      0 => [[1.0, 0.0, 0.0, step], [0.0, 0.0, -1.0, 1.0], [0.0, 1.0, 0.0, 0.0]]
      1 => [[0.0, 0.0, 1.0, 0.0], [0.0, 1.0, 0.0, step], [-1.0, 0.0, 0.0, 1.0]]
      else => [[0.0, -1.0, 0.0, 1.0], [1.0, 0.0, 0.0, 0.0], [0.0, 0.0, 1.0, step]]
    },
  }
}

fn main() {
  var scene = Forest<Transform>.new(compose), joints = List<Node<Transform>>(), rng = random.new(2)
  floor = scene.add(random_pose(edit rng))

  // A rig's first limb is its spine, and the others start from the spine's lowest few joints.
  rig_size = limbs_per_rig * limb_size
  for index in 0..rig_count * rig_size {
    joints.push(scene.add(random_pose(edit rng)))
    parent = if index % rig_size == 0 {
      floor
    } else if index % limb_size == 0 {
      joints[index - index % rig_size + rng.below(4)]
    } else {
      joints[index - 1]
    }

    scene.link(joints[index], parent)
  }

  var total = 0.0
  for _ in 0..frame_count {
    for _ in 0..joints.size / 10 {
      scene.set_value(joints[rng.below(joints.size)], random_pose(edit rng))
    }

    for _ in 0..moves_per_frame {
      limb = joints[rng.below(rig_count) * rig_size + rng.between(1, limbs_per_rig - 1) * limb_size]
      _ = scene.cut(limb)
      scene.link(limb, joints[rng.below(rig_count) * rig_size + rng.below(4)])
    }

    for joint in joints {
      place = scene.fold(floor, joint) else panic("every joint is on the floor")
      total += place.rows[0][3] + place.rows[1][3] + place.rows[2][3] + place.rows[1][1]
    }
  }

  Console.print("{total}")
}
