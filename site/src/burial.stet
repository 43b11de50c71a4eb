// Lays a skeleton in the block, a little differently for each seed, and cracks some of its bones.
import ./block { Shape, Spot }
import ./noise
import ./skeletons { Bone, Joint, Rod, Skeleton }
import ./vector { Turn, Vector }

// Distances are only worked out this far from a rod.
const margin = 3.0
const crack_width = 2.2
const crack_radius = 8.0

// How far each cell is outside each of the skeleton's bones. It's negative inside.
pub fn distances(shape: Shape, skeleton: Skeleton, seed: Int) -> List<List<F64>> {
  turn = Turn(0.22 * noise.at(seed, 1), 0.3 * noise.at(seed, 2))
  middle = Vector.of(shape.middle())
  List.filled_by(skeleton.bones.size, index => {
    var bone = copy skeleton.bones[index]
    for edit rod in bone.rods {
      for edit joint in rod.joints { joint.at = turn.apply(joint.at).plus(middle) }
    }

    var field = distances_to(shape, bone.rods)
    if bone.can_crack { crack(shape, edit field, bone, seed + index) }
    field
  })
}

pub fn distances_to(shape: Shape, rods: [Rod]) -> List<F64> {
  var field = List.filled(shape.cell_count(), margin)
  for rod in rods {
    for i, to in rod.joints {
      if i == 0 and rod.joints.size > 1 { continue }
      from = rod.joints[max(i - 1, 0)]
      reach = to.at.minus(from.at).length() / 2.0 + max(from.radius, to.radius) + margin
      for spot in spots_near(shape, from.at.plus(to.at).times(0.5), reach) {
        cell = shape.cell_at(spot)
        field[cell] = melt(field[cell], distance_to_segment(Vector.of(spot), from, to))
      }
    }
  }

  field
}

fn distance_to_segment(place: Vector, from: Joint, to: Joint) -> F64 {
  (line, offset) = (to.at.minus(from.at), place.minus(from.at))
  share = (offset.dot(line) / max(line.dot(line), 0.001)).clamp(0.0, 1.0)
  offset.minus(line.times(share)).length() - (from.radius + share * (to.radius - from.radius))
}

// The lesser of two distances, with the crease between them filled in.
fn melt(a: F64, b: F64) -> F64 {
  overlap = max(1.5 - (a - b).abs(), 0.0)
  min(a, b) - overlap * overlap / 6.0
}

// Cuts a thin, slanting gap across the middle of the bone's first rod.
fn crack(shape: Shape, edit field: [F64], bone: Bone, seed: Int) {
  joints = bone.rods[0].joints
  (from, to) = (joints[joints.size / 2 - 1].at, joints[joints.size / 2].at)
  center = from.plus(to.minus(from).times(0.5 + 0.3 * noise.at(seed, 3)))
  facing = to.minus(from).unit().plus(noise.vector(seed, 4).times(0.35)).unit()
  for spot in spots_near(shape, center, crack_radius) {
    cell = shape.cell_at(spot)
    field[cell] =
      max(field[cell], crack_width / 2.0 - Vector.of(spot).minus(center).dot(facing).abs())
  }
}

// The block's spots in a cube round `center`.
fn spots_near(shape: Shape, center: Vector, reach: F64) -> List<Spot> {
  var spots = List<Spot>()
  (left, right) = span(center.x, reach, shape.width)
  (back, front) = span(center.y, reach, shape.depth)
  (top, bottom) = span(center.z, reach, shape.height)
  for z in top..bottom {
    for y in back..front {
      for x in left..right { spots.push(Spot { x, y, z }) }
    }
  }

  spots
}

fn span(center: F64, reach: F64, count: Int) -> (Int, Int) {
  ((center - reach).to_int_clamped(0, count), (center + reach + 1.0).to_int_clamped(0, count))
}
