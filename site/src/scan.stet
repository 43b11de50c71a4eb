// Makes up a CT scan of a block of rock with five bones in it.
import ./block { Shape }
import ./burial
import ./denoise
import ./labels { Label }
import ./noise { Clouds }
import ./skeletons { Joint, Rod }
import ./vector { Vector }

pub const shape = Shape { width: 96, depth: 72, height: 48 }

pub type Specimen = Int where 1 <= it <= 999

const rock_shade = 120.0
const bone_contrast = 15.0
const grain = 5.0
const pebble_count = 9

pub data Scan {
  specimen: Specimen,
  // What the scanner saw, and the same with its grain smoothed away for the labels to grow on.
  brightness: List<u8>,
  shades: List<u8>,
  // What's really in each cell. The bones are numbered as in `bone_names`.
  truth: List<Label>,
  find: Text,
  bone_names: List<Text>,
}

pub fn Scan.of(specimen: Specimen) -> Scan {
  choices = skeletons.all()
  skeleton = choices[(specimen - 1) % choices.size]
  seed = specimen * 100
  bones = burial.distances(shape, skeleton, seed)
  truth = List.filled_by(shape.cell_count(), cell => nearest_bone(bones, cell).label())
  brightness = expose(bones, seed)
  Scan {
    specimen,
    brightness,
    shades: denoise.smooth(shape, brightness),
    truth,
    find: skeleton.name,
    bone_names: skeleton.bones.map(bone => bone.name),
  }
}

// How far a cell is outside the nearest bone, and outside the one after that.
data Nearest { index: Size, distance: F64, next_distance: F64 }

fn nearest_bone(bones: [List<F64>], cell: Size) -> Nearest {
  var nearest = Nearest { index: 0, distance: 99.0, next_distance: 99.0 }
  for index, field in bones {
    if field[cell] < nearest.distance {
      nearest = Nearest { index, distance: field[cell], next_distance: nearest.distance }
    } else {
      nearest.next_distance = min(nearest.next_distance, field[cell])
    }
  }

  nearest
}

fn Nearest.label(self) -> Label {
  if @distance < 0.0 { labels.bones[@index] } else { :rock }
}

// How much brighter than rock the cell is, from 0 to 1. Where two bones meet there's a faint seam.
fn Nearest.boniness(self) -> F64 {
  seam = (1.0 - (@next_distance - @distance) / 2.0).clamp(0.0, 1.0)
  filled(@distance) * (1.0 - 0.8 * seam)
}

// How much of a cell is inside a surface that's this far from its middle.
fn filled(distance: F64) -> F64 { (0.5 - 1.5 * distance).clamp(0.0, 1.0) }

// The rock is mottled, the bone fades into it in patches, and pebbles look just like bone.
fn expose(bones: [List<F64>], seed: Int) -> List<u8> {
  (mottling, fading) = (Clouds(seed + 10, 14.0), Clouds(seed + 11, 16.0))
  pebbles = burial.distances_to(shape, List.filled_by(pebble_count, i => pebble(seed + 20 + i)))
  List.filled_by(shape.cell_count(), cell => {
    spot = shape.spot_of(cell)
    nearest = nearest_bone(bones, cell)
    density = if nearest.distance < 2.5 { nearest.boniness() } else { 0.8 * filled(pebbles[cell]) }
    contrast = if density == 0.0 {
      0.0
    } else {
      bone_contrast * (1.0 - 0.5 * fading.at(Vector.of(spot)).clamp(0.0, 1.0))
    }

    speckle = grain * noise.at(seed, spot.x, y: spot.y, z: spot.z)
    shade = rock_shade + 3.0 * mottling.at(Vector.of(spot)) + contrast * density + speckle
    u8(shade.round().to_int_clamped(0, 255))
  })
}

fn pebble(seed: Int) -> Rod {
  offset = noise.vector(seed, 1)
  at = Vector.of(shape.middle()).plus(Vector(44.0 * offset.x, 32.0 * offset.y, 20.0 * offset.z))
  radius = 2.8 + noise.at(seed, 2)
  Rod {
    joints: [Joint { at, radius }, Joint { at: at.plus(noise.vector(seed, 3).times(3.0)), radius }],
  }
}
