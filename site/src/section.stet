// What one slice looks like. Every list here has an item for each of its cells, in reading order.
import ./colors { Color, color_of }
import ./labels { Label }
import ./scan { Scan, shape }
import ./slices { Slice }
import ./strokes { Stroke }

// The scan's brightness that's drawn as a middling gray.
const middle_shade = 128.0

pub type Contrast = Int where 1 <= it <= 10

pub data Section { columns: Int, rows: Int, brightness: List<u8>, painted: List<Label> }

pub fn Section.of(scan: Scan, slice: Slice, painted: [Label], draft: Stroke?) -> Section {
  cells = slice.cells(shape)
  drafted = Set.of(draft?.mark(shape).cells else [])
  Section {
    columns: slice.plane.columns(shape),
    rows: slice.plane.rows(shape),
    brightness: cells.map(cell => scan.brightness[cell]),
    painted: cells.map(cell => if draft is some(stroke) and drafted.has(cell) {
      stroke.label
    } else {
      painted[cell]
    }),
  }
}

// Red, green, blue and opacity for each cell.
pub fn Section.pixels(self, contrast: Contrast) -> List<u8> {
  var pixels = List<u8>()
  for i, level in @brightness {
    gray = 96.0 + (F64(level) - middle_shade) * F64(contrast)
    color = if @painted[i] == :unlabeled { Color(gray, gray, gray) } else { color_of(@painted[i]) }
    pixels.extend(color.pixel())
  }

  pixels
}
