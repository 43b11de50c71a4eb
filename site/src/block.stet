// The block is a box of cells. Each cell has a number, which is its place in every list that has
// one item for each cell.

pub type Side = Int where 1 <= it <= 256
pub type Axis = x | y | z

pub data Shape { width: Side, depth: Side, height: Side }
pub data Spot { x: Int, y: Int, z: Int }

// The six ways out of a cell, one through each face.
pub table Direction | x: Int | y: Int | z: Int {
  left              | -1     | 0      | 0
  right             | 1      | 0      | 0
  back              | 0      | -1     | 0
  front             | 0      | 1      | 0
  up                | 0      | 0      | -1
  down              | 0      | 0      | 1
}

pub fn Shape.cell_count(self) -> Size { @width * @depth * @height }

pub fn Shape.side(self, axis: Axis) -> Side {
  match axis {
    :x => @width
    :y => @depth
    :z => @height
  }
}

pub fn Shape.contains(self, spot: Spot) -> Bool {
  0 <= spot.x < @width and 0 <= spot.y < @depth and 0 <= spot.z < @height
}

pub fn Shape.middle(self) -> Spot { Spot { x: @width / 2, y: @depth / 2, z: @height / 2 } }

pub fn Shape.nearest(self, spot: Spot) -> Spot {
  claim @contains(result) and if @contains(spot) { result == spot }

  Spot {
    x: spot.x.clamp(0, @width - 1),
    y: spot.y.clamp(0, @depth - 1),
    z: spot.z.clamp(0, @height - 1),
  }
}

pub fn Shape.cell_at(self, spot: Spot) -> Size {
  require @contains(spot)
  claim result < @cell_count() and @spot_of(result) == spot

  (spot.z * @depth + spot.y) * @width + spot.x
}

pub fn Shape.spot_of(self, cell: Size) -> Spot {
  row = cell / @width
  Spot { x: cell % @width, y: row % @depth, z: row / @depth }
}

// The cell that's one step from `spot`, or none if that would be outside the block.
pub fn Shape.beside(self, spot: Spot, direction: Direction) -> Size? {
  next = Spot { x: spot.x + direction.x, y: spot.y + direction.y, z: spot.z + direction.z }
  if @contains(next) { @cell_at(next) } else { none }
}

// Two cells touch if they share a face. An edge or a corner isn't enough.
pub spec fn touches(shape: Shape, a: Size, b: Size) -> Bool {
  (p, q) = (shape.spot_of(a), shape.spot_of(b))
  a < shape.cell_count()
    and b < shape.cell_count()
    and (p.x - q.x).abs() + (p.y - q.y).abs() + (p.z - q.z).abs() == 1
}

pub fn Spot.along(self, axis: Axis) -> Int {
  match axis {
    :x => @x
    :y => @y
    :z => @z
  }
}

pub fn Spot.moved_to(self, axis: Axis, position: Int) -> Spot {
  match axis {
    :x => Spot { ..self, x: position }
    :y => Spot { ..self, y: position }
    :z => Spot { ..self, z: position }
  }
}

// These two say that `beside` finds the cells that touch a cell, and no others.
pub proof fn beside_touches(shape: Shape, cell: Size, direction: Direction) {
  require cell < shape.cell_count()
  claim if shape.beside(shape.spot_of(cell), direction) is some(other) {
    touches(shape, cell, other)
  }
}

pub proof fn touching_is_beside(shape: Shape, cell: Size, other: Size) {
  require touches(shape, cell, other)
  claim any at in 0..6 {
    shape.beside(shape.spot_of(cell), Direction.all[at]) == other
  }
}
