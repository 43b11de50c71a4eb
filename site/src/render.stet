// Draws a mesh without perspective, one triangle at a time, keeping whatever is nearest.
import ./block { Spot }
import ./colors { Color, color_of }
import ./mesh { Mesh }
import ./vector { Turn, Vector }

// How many cells wide and high the picture is. Its middle is the middle of the block.
pub const field_of_view = 108.0

// Toward the lamp, which is above and to the left of the viewer.
const lamp = Vector(-0.4, -0.6, -0.7).unit()

// A vertex as it's seen. x and y are in pixels, and z grows with distance.
data Dot { x: F64, y: F64, z: F64, light: F64 }

type Picture { size: Int, pixels: List<u8>, depths: List<F64> }

// Red, green, blue and opacity for each pixel of a square that's `size` across.
pub fn render(mesh: Mesh, turn: Turn, size: Int) -> List<u8> {
  var picture = Picture {
    size,
    pixels: List.filled(size * size * 4, u8(0)),
    depths: List.filled(size * size, field_of_view),
  }

  (scale, middle) = (F64(size) / field_of_view, F64(size) / 2.0)
  dots = mesh.vertices.map(vertex => {
    seen = turn.apply(vertex.at)
    Dot {
      x: middle + seen.x * scale,
      y: middle + seen.y * scale,
      z: seen.z,
      light: light_on(turn.apply(vertex.normal), seen.z),
    }
  })

  for face in mesh.faces {
    [a, b, c, d] = face.corners
    color = color_of(mesh.vertices[a].bone)
    picture.fill(dots[a], dots[b], dots[c], color)
    picture.fill(dots[a], dots[c], dots[d], color)
  }

  picture.pixels
}

// The far side of the block is dimmer, which helps the eye to tell near from far.
fn light_on(normal: Vector, distance: F64) -> F64 {
  (0.2 + 0.62 * max(normal.dot(lamp), 0.0) + 0.24 * max(-normal.z, 0.0)) * (0.95 - distance / 130.0)
}

// Twice a triangle's area, which is negative if it faces away.
fn area(a: Dot, b: Dot, x: F64, y: F64) -> F64 { (x - a.x) * (b.y - a.y) - (y - a.y) * (b.x - a.x) }

fn Picture.fill(edit self, a: Dot, b: Dot, c: Dot, color: Color) {
  whole = area(a, b, c.x, c.y)
  if whole <= 0.0 { return }
  (top, bottom) = @span(a.y, b.y, c.y)
  (left, right) = @span(a.x, b.x, c.x)
  for row in top..bottom {
    for column in left..right {
      (x, y) = (F64(column), F64(row))
      (of_a, of_b, of_c) = (area(b, c, x, y), area(c, a, x, y), area(a, b, x, y))
      if of_a < 0.0 or of_b < 0.0 or of_c < 0.0 { continue }
      depth = (of_a * a.z + of_b * b.z + of_c * c.z) / whole
      light = (of_a * a.light + of_b * b.light + of_c * c.light) / whole
      @plot(row * @size + column, depth, color.lit(light))
    }
  }
}

fn Picture.span(self, a: F64, b: F64, c: F64) -> (Int, Int) {
  (
    min(a, min(b, c)).ceil().to_int_clamped(0, @size),
    (max(a, max(b, c)) + 1.0).to_int_clamped(0, @size),
  )
}

fn Picture.plot(edit self, at: Int, depth: F64, color: Color) {
  if depth >= @depths[at] { return }
  @depths[at] = depth
  for i, part in color.pixel() { @pixels[at * 4 + i] = part }
}

// The nearest bone cell that's drawn at `x` and `y`, which are cells from the picture's middle.
pub fn pick(mesh: Mesh, turn: Turn, x: F64, y: F64) -> Spot? {
  under_pointer = mesh.vertices.filter(vertex => {
    seen = turn.apply(vertex.at)
    (seen.x - x).hypot(seen.y - y) < 1.0
  })

  under_pointer.min_by(vertex => turn.apply(vertex.at).z)?.spot
}
