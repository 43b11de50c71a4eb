// Finds a place that's well inside a bone, to show her one that she has missed.
import ./block { Direction, Shape, Spot }
import ./labels { Label }
import ./report { heart_of }

// Peels the bone a layer at a time, and gives the middle cell of the last layer.
pub fn core_of(shape: Shape, truth: [Label], bone: Label) -> Spot? {
  require truth.size == shape.cell_count()
  claim (result is none) == not truth.has(bone)
  claim if result is some(spot) { shape.contains(spot) and truth[shape.cell_at(spot)] == bone }

  // It's only on the rim of a bone that's all rim.
  claim every cell in 0..truth.size {
    if is_inside(shape, truth, bone, cell) and result is some(spot) {
      is_inside(shape, truth, bone, shape.cell_at(spot))
    }
  }

  var layer = List<Size>()
  for cell, real in truth {
    invariant every other: Size { layer.has(other) == (other < cell and truth[other] == bone) }

    if real == bone { layer.push(cell) }
  }

  if layer.is_empty() { return none }
  spec whole = layer
  loop {
    invariant not layer.is_empty() and every cell in layer { truth.get(cell) == bone }
    invariant layer == whole or every cell in layer { is_inside(shape, truth, bone, cell) }

    inner = without_rim(shape, layer)
    if inner.is_empty() { return heart_of(shape, layer) }
    layer = inner
  }
}

// Whether a cell and the six that touch it are all this bone.
spec fn is_inside(shape: Shape, truth: [Label], bone: Label, cell: Size) -> Bool {
  truth.get(cell) == bone and every direction: Direction {
    shape.beside(shape.spot_of(cell), direction) is some(next) and truth.get(next) == bone
  }
}

// A cell at the block's edge is on the rim too.
fn without_rim(shape: Shape, cells: [Size]) -> List<Size> {
  members = Set.of(cells)
  cells.filter(
    cell => Direction.all.all(
      direction => shape.beside(shape.spot_of(cell), direction) is some(next) and members.has(next)
    )
  )
}
