// What one slice looks like. Every list here has an item for each of its cells, in reading order.
import ./scan { Scan, shape }
import ./slices { Slice }

// The scan's brightness that's drawn as a middling gray.
const middle_shade = 128.0

pub type Contrast = Int where 1 <= it <= 10

pub data Section { columns: Int, rows: Int, brightness: List<u8> }

pub fn Section.of(scan: Scan, slice: Slice) -> Section {
  cells = slice.cells(shape)
  Section {
    columns: slice.plane.columns(shape),
    rows: slice.plane.rows(shape),
    brightness: cells.map(cell => scan.brightness[cell]),
  }
}

// Red, green, blue and opacity for each cell.
pub fn Section.pixels(self, contrast: Contrast) -> List<u8> {
  var pixels = List<u8>()
  for level in @brightness {
    gray = u8((96.0 + (F64(level) - middle_shade) * F64(contrast)).to_int_clamped(0, 255))
    pixels.extend([gray, gray, gray, 255])
  }

  pixels
}
