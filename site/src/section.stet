// What one slice looks like.
import ./colors { Color, color_of }
import ./labels { Label }

// The scan's brightness that's drawn as a middling gray.
const middle_shade = 128.0

pub type Contrast = Int where 1 <= it <= 10

// One cell, as it's to be drawn. A flagged one is hatched, and a locked one is dotted.
pub data Tile {
  brightness: u8,
  label: Label,
  is_painted: Bool = false,
  is_flagged: Bool = false,
  is_locked: Bool = false,
  is_wrong: Bool = false,
}

// The tiles are in reading order.
pub data Section { columns: Int, rows: Int, tiles: List<Tile> }

// Red, green, blue and opacity for each cell.
pub fn Section.pixels(self, contrast: Contrast) -> List<u8> {
  var pixels = List<u8>()
  for tile in @tiles { pixels.extend(tile.color(contrast).pixel()) }
  pixels
}

// Paint is solid, and a grown label only tints the scan, so that its edges can still be judged.
fn Tile.color(self, contrast: Contrast) -> Color {
  if @is_wrong {
    return Color(255, 255, 255).mixed(color_of(@label), if @is_painted { 0.5 } else { 0.1 })
  }

  if @is_painted { return color_of(@label) }
  gray = 96.0 + (F64(@brightness) - middle_shade) * F64(contrast)
  tint = match @label {
    :unlabeled => 0.0
    :rock => 0.12
    else => 0.3
  }

  Color(gray, gray, gray).mixed(color_of(@label), tint)
}

// An SVG path along every edge between a cell that has the label and one that hasn't.
pub fn Section.outline(self, label: Label) -> Text {
  var path = ""
  for i, tile in @tiles {
    (column, row) = (i % @columns, i / @columns)
    is_inside = tile.label == label
    if column > 0 and is_inside != (@tiles[i - 1].label == label) { path.add("M{column} {row}v1") }
    if row > 0 and is_inside != (@tiles[i - @columns].label == label) {
      path.add("M{column} {row}h1")
    }
  }

  path
}

pub fn Section.flagged_area(self) -> Text { @area_where(tile => tile.is_flagged) }
pub fn Section.locked_area(self) -> Text { @area_where(tile => tile.is_locked) }

// An SVG path that covers some of the cells, with a rectangle for each run of them.
fn Section.area_where(self, is_covered: fn(Tile) -> Bool) -> Text {
  var path = ""
  for row in 0..@rows {
    var run = 0
    for column in 0..=@columns {
      if column < @columns and is_covered(@tiles[row * @columns + column]) {
        run += 1
      } else if run > 0 {
        path.add("M{column - run} {row}h{run}v1h-{run}z")
        run = 0
      }
    }
  }

  path
}
