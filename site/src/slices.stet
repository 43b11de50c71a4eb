// A slice is one flat layer of the block's cells.
import json { Json }
import ./block { Axis, Shape, Spot }

// The three ways to cut the block: the axis that a plane's slices are stacked along, and the ones
// that run across and down its picture.
pub table Plane | title: Str | through: Axis | across: Axis | down: Axis {
  top           | "Top"      | :z            | :x           | :y
  front         | "Front"    | :y            | :x           | :z
  side          | "Side"     | :x            | :y           | :z
}

pub Plane is Json

pub data Slice is Json { plane: Plane, index: Int }

// A cell's place in the picture of a slice.
pub data Point is Json { column: Int, row: Int }

pub fn Plane.columns(self, shape: Shape) -> Int { shape.side(@across) }
pub fn Plane.rows(self, shape: Shape) -> Int { shape.side(@down) }
pub fn Plane.slice_count(self, shape: Shape) -> Int { shape.side(@through) }

pub fn Plane.slice_at(self, spot: Spot) -> Slice {
  Slice { plane: self, index: spot.along(@through) }
}

pub fn Plane.point_at(self, spot: Spot) -> Point {
  Point { column: spot.along(@across), row: spot.along(@down) }
}

pub fn Slice.spot_at(self, point: Point) -> Spot {
  claim @plane.slice_at(result) == self and @plane.point_at(result) == point

  match @plane {
    :top => Spot { x: point.column, y: point.row, z: @index }
    :front => Spot { x: point.column, y: @index, z: point.row }
    :side => Spot { x: @index, y: point.column, z: point.row }
  }
}

// The slice's cells in reading order.
pub fn Slice.cells(self, shape: Shape) -> List<Size> {
  claim every cell in result {
    cell < shape.cell_count() and @plane.slice_at(shape.spot_of(cell)) == self
  }

  spec columns = @plane.columns(shape)
  claim result.size == @plane.rows(shape) * columns
  claim every at, cell in result {
    point = @plane.point_at(shape.spot_of(cell))
    point.row * columns + point.column == at
  }

  var cells = List<Size>()
  for row in 0..@plane.rows(shape) {
    for column in 0..@plane.columns(shape) {
      cells.push(shape.cell_at(@spot_at(Point { column, row })))
    }
  }

  cells
}

// People count slices from 1.
pub fn Slice.title(self) -> Text { "{@plane.title} slice {@index + 1}" }
