// Smooths the grain out of a scan and leaves its edges sharp, by Perona and Malik's diffusion.
// Without this every speck would slow a label down as much as the edge of a bone does.
import ./block { Direction, Shape }

// On each pass, a difference much greater than this is taken for an edge and left alone.
const edge_heights = [12.0, 6.0, 4.0, 3.0, 2.5, 2.0, 2.0, 2.0]

pub fn smooth(shape: Shape, brightness: [u8]) -> List<u8> {
  var levels = brightness.map(level => F64(level))
  for edge_height in edge_heights { levels = diffuse(shape, levels, edge_height) }
  levels.map(level => u8(level.round().to_int_clamped(0, 255)))
}

// Lets some brightness flow between each two cells that touch.
fn diffuse(shape: Shape, levels: List<F64>, edge_height: F64) -> List<F64> {
  var next = copy levels
  for cell, level in levels {
    spot = shape.spot_of(cell)
    for direction in [Direction.right, Direction.front, Direction.down] {
      other = shape.beside(spot, direction) else continue
      steepness = (levels[other] - level) / edge_height
      resistance = 1.0 + steepness * steepness / 2.0
      flow = (levels[other] - level) / (7.0 * resistance * resistance)
      next[cell] += flow
      next[other] -= flow
    }
  }

  next
}

test "grain goes and an edge stays" {
  shape = Shape { width: 8, depth: 4, height: 4 }
  grainy = List.filled_by(128, cell => u8((if cell % 8 < 4 { 98 } else { 128 }) + cell * 7 % 5))
  for cell, level in smooth(shape, grainy) {
    expect (Int(level) - if cell % 8 < 4 { 100 } else { 130 }).abs() <= 1
  }
}
