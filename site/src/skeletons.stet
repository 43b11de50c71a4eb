// The animals that a block can hold. They're invented, and only loosely like real ones. Each bone
// is a few rods that melt into each other, measured in cells from the middle of the block.
import ./vector { Vector }

pub data Joint { at: Vector, radius: F64 }

// A rod swells and narrows from one joint to the next.
pub data Rod { joints: List<Joint> }

pub data Bone { name: Text, rods: List<Rod>, can_crack: Bool = false }
pub data Skeleton { name: Text, bones: List<Bone> }

// Each joint is written as x, y, z and radius.
fn rod(joints: [(F64, F64, F64, F64)]) -> List<Rod> {
  [Rod { joints: joints.map(((x, y, z, radius)) => Joint { at: Vector(x, y, z), radius }) }]
}

// A rod and its mirror image, for the animal's left and right.
fn pair(joints: [(F64, F64, F64, F64)]) -> List<Rod> {
  rod(joints) + rod(joints.map(((x, y, z, radius)) => (x, y, -z, radius)))
}

pub fn all() -> List<Skeleton> { [skull(), forelimb(), backbone()] }

fn skull() -> Skeleton {
  roof = rod([
    (-38, -7, 0, 4), (-30, -14, 0, 4), (-10, -18, 0, 4.2), (8, -22, 0, 5.2), (21, -17, 0, 7.5),
  ])
  lip = pair([
    (-38, -4, 2, 3.4), (-26, -2, 6, 3.4), (-4, -2, 9, 3.2), (12, -2, 11, 2.8), (22, 2, 11, 3.2),
  ])
  struts = pair([(-25, -3, 6, 3.2), (-26, -13, 2, 3)])
    + pair([(-3, -3, 9, 2.6), (-5, -11, 8, 2.2), (-3, -19, 5, 3)])
    + pair([(12, -3, 11, 2.4), (13, -13, 10, 2.2), (10, -21, 6, 3)])
    + pair([(22, 1, 11, 2.6), (24, -14, 6, 3)])
  horns = pair([(-3, -19, 5, 3), (0, -27, 8, 1.4)])
  jaw = pair([(22, 8, 11, 3.4), (8, 13, 10, 4.6), (-10, 18, 7, 3.4), (-31, 24, 2, 3)])
    + pair([(-27, 22, 3, 2.2), (-28, 15, 3.5, 1.1)])
    + pair([(-18, 20, 5, 2.2), (-19, 13, 5.5, 1.1)])
    + pair([(-9, 17, 7, 2.2), (-10, 10, 7.5, 1.1)])
  neck = rod([(32, -14, 0, 5.5), (36, -11, 0, 4), (40, -8, 0, 5.5)])
    + rod([(36, -13, 0, 3), (40, -23, 0, 1.8)])
    + pair([(36, -11, 2, 2.6), (38, -7, 11, 1.6)])

  Skeleton {
    name: "the skull of a small hunter",
    bones: [
      Bone { name: "skull", rods: roof + lip + struts + horns },
      Bone { name: "lower jaw", rods: jaw, can_crack: true },
      Bone { name: "neck vertebra", rods: neck },
      Bone {
        name: "upper fang",
        rods: rod([(-33, 1, -5, 3.2), (-34, 7, -6, 2.6), (-32, 14, -7, 1.2)]),
      },
      Bone {
        name: "shed tooth",
        rods: rod([(20, 25, -3, 3.8), (29, 23, -1, 3.2), (37, 16, 1, 1.2)]),
      },
    ],
  }
}

fn forelimb() -> Skeleton {
  humerus = rod([(-37, -20, -3, 7), (-31, -9, -2, 4.4), (-25, 5, 0, 3.8), (-20, 16, 0, 5)])
    + rod([(-34, -15, -2, 4), (-26, -14, -6, 2.6), (-28, -4, -2, 2.6)])
    + pair([(-19, 18, 3.5, 4.6)])
  radius = rod([(-11, 13, -4, 4.2), (-5, 8, -5, 2.6), (6, -3, -6, 2.6), (12, -10, -5, 4.2)])
  ulna = rod([(-18, 26, 3, 3), (-10, 22, 3, 4.8), (1, 14, 5, 3), (11, 4, 5, 2.8), (17, -4, 2, 4.4)])
  finger =
    rod([(19, -13, -1, 5), (24, -17, 0, 3.2), (29, -20, 0, 3.6)]) + pair([(30, -20, 2.2, 3.6)])
  claw =
    rod([(36, -16, 0, 5.2), (40, -7, 1, 4.4), (40, 3, 2, 3.2), (37, 12, 3, 2.2), (31, 19, 4, 1.1)])

  Skeleton {
    name: "the arm of a clawed dinosaur",
    bones: [
      Bone { name: "humerus", rods: humerus, can_crack: true },
      Bone { name: "radius", rods: radius },
      Bone { name: "ulna", rods: ulna, can_crack: true },
      Bone { name: "finger bone", rods: finger },
      Bone { name: "claw", rods: claw },
    ],
  }
}

fn vertebra(x: F64, y: F64) -> List<Rod> {
  body = rod([(x - 5, y, 0, 6.4), (x, y, 0, 4.4), (x + 5, y, 0, 6.4)])
  arch = pair([(x, y - 4, 3, 2.2), (x, y - 9, 4.5, 2), (x + 1, y - 13, 0, 2.4)])
  spine = rod([
    (x, y - 13, 0, 2.6),
    (x + 3, y - 24, 0, 2.2),
    (x + 7, y - 23, 0, 2.2),
    (x + 3, y - 13, 0, 2.4),
  ])
  wings = pair([(x, y - 6, 4, 2.6), (x + 1, y - 6, 13, 2)])
  body + arch + spine + wings
}

fn rib(x: F64, y: F64, side: F64) -> List<Rod> {
  rod([
    (x + 1, y - 2, 13 * side, 3),
    (x + 3, y + 8, 15 * side, 2.5),
    (x + 9, y + 19, 13 * side, 2.6),
    (x + 19, y + 27, 7 * side, 2.4),
    (x + 29, y + 29, 0, 1.6),
  ])
}

fn backbone() -> Skeleton {
  Skeleton {
    name: "the back of a sail-finned reptile",
    bones: [
      Bone { name: "first vertebra", rods: vertebra(-27, 0) },
      Bone { name: "second vertebra", rods: vertebra(-5, -3) },
      Bone { name: "third vertebra", rods: vertebra(17, -1) },
      Bone { name: "near rib", rods: rib(-27, 0, -1), can_crack: true },
      Bone { name: "far rib", rods: rib(-5, -3, 1), can_crack: true },
    ],
  }
}
