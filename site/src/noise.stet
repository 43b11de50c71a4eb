// Random-looking numbers that depend only on a seed and a place, so a specimen is the same on
// every visit.
import ./vector { Vector }

// A number from -1 to 1.
pub fn at(seed: Int, x: Int, y: Int = 0, z: Int = 0) -> F64 {
  hash = mix(mix(u32.wrap(seed) ^ (u32.wrap(x) *% 0x9e3779b1)) ^ u32.wrap(y * 1024 + z))
  F64(hash) / 2147483648.0 - 1.0
}

fn mix(bits: u32) -> u32 {
  first = (bits ^ (bits >> 16)) *% 0x7feb352d
  second = (first ^ (first >> 15)) *% 0x846ca68b
  second ^ (second >> 16)
}

pub fn vector(seed: Int, index: Int) -> Vector {
  Vector(at(seed, index, y: 1), at(seed, index, y: 2), at(seed, index, y: 3))
}

// Smooth blotches from about -1 to 1, each about `size` cells across.
pub data Clouds { waves: List<Wave> }
data Wave { direction: Vector, phase: F64 }

pub fn Clouds.new(seed: Int, size: F64) -> Clouds {
  Clouds {
    waves: List.filled_by(5, i => Wave {
      direction: vector(seed, i).unit().times((3.0 + at(seed, i)) / size),
      phase: 3.0 * at(seed, i, y: 4),
    }),
  }
}

pub fn Clouds.at(self, place: Vector) -> F64 {
  @waves.sum(wave => (wave.direction.dot(place) + wave.phase).sin()) / 3.0
}

test "noise is spread evenly round 0" {
  values = List.filled_by(4000, i => at(7, i % 20, y: i / 20))
  expect values.all(value => -1.0 <= value <= 1.0)
  expect 900 < values.count(value => value > 0.5) < 1100
}
