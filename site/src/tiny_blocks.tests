// Small blocks for generated tests, and slow, plain models to compare the real code with.
import random
import ./block { Shape }
import ./growth { grow }
import ./labels { Label }
import ./locks { Lock, Locks }
import ./strokes { Mark }

// The first three have cells with all six neighbors, and each has a different longest side. The
// rest are flat or thin, so that a cell has an edge of the block on both sides.
pub const shapes: List<Shape> = [
  Shape { width: 5, depth: 4, height: 3 },
  Shape { width: 3, depth: 5, height: 4 },
  Shape { width: 4, depth: 4, height: 6 },
  Shape { width: 4, depth: 3, height: 2 },
  Shape { width: 1, depth: 6, height: 5 },
  Shape { width: 9, depth: 1, height: 1 },
  Shape { width: 1, depth: 1, height: 1 },
]

// A cell of the largest block. In a smaller one it wraps round.
pub type Cell = Int where 0 <= it < 96

// Few different shades make for many dead heats.
pub fn shades_from(shape: Shape, seed: u16) -> List<u8> {
  var rng = random.new(seed)
  List.filled_by(shape.cell_count(), _ => u8(100 + rng.below(1 + Int(seed) % 14)))
}

pub fn painted_from(shape: Shape, dabs: [(Cell, Label)]) -> List<Label> {
  var painted = List.filled(shape.cell_count(), Label.unlabeled)
  for (cell, label) in dabs[..min(dabs.size, 6)] { painted[cell % painted.size] = label }
  painted
}

pub fn marks_from(shape: Shape, dabs: [(Cell, Label)]) -> List<Mark> {
  dabs.map(((cell, label)) => Mark { label, cells: [cell % shape.cell_count()] })
}

// Some bones are locked at one reach, and then there are more dabs wherever those locks allow.
pub data Past {
  dabs: List<(Cell, Label)>,
  locked: Set<Label>,
  reach: u8?,
  later: List<(Cell, Label)>,
}

pub fn Past.on(self, shape: Shape, shades: [u8]) -> (List<Label>, List<Lock>) {
  var painted = painted_from(shape, @dabs)
  grown = grow(shape, shades, painted, Locks(shape, []), reach: @reach.map(it => Size(it))).labels
  locked = labels.bones.filter(bone => @locked.has(bone) and grown.has(bone))
  for (cell, label) in @later[..min(@later.size, 4)] {
    at = cell % painted.size
    if not locked.has(label) and not locked.has(grown[at]) { painted[at] = label }
  }

  (painted, locked.filter_map(bone => Lock.of(bone, grown)))
}

pub fn marks_of(painted: [Label]) -> List<Mark> {
  Label.all.map(label => Mark {
    label,
    cells: List.filled_by(painted.size, cell => Size(cell)).filter(cell => painted[cell] == label),
  })
}

// This shares no code with `Shape.beside`, which it helps to check.
pub fn neighbors(shape: Shape, cell: Int) -> List<Int> {
  (row, layer) = (shape.width, shape.width * shape.depth)
  var found = List<Int>()
  for (stride, side) in [(1, shape.width), (row, shape.depth), (layer, shape.height)] {
    position = cell / stride % side
    if position > 0 { found.push(cell - stride) }
    if position < side - 1 { found.push(cell + stride) }
  }

  found
}

expect neighbors(shapes[0], 27) == [26, 28, 22, 32, 7, 47]
expect neighbors(shapes[0], 4) == [3, 9, 24]

pub const too_late = 1_000_000

// When one label would reach each cell if it had the block to itself, apart from the painted cells
// and the locked ones. A locked bone has its own cells from the start, and gets no others.
pub fn solo_times(
  shape: Shape,
  shades: [u8],
  painted: [Label],
  locked: [Label],
  label: Label,
) -> List<Int> {
  if locked.has(label) {
    return locked.map(bone => if bone == label { 0 } else { too_late })
  }

  var times = painted.map(paint => if paint == label { 0 } else { too_late })
  loop {
    before = copy times
    for from in 0..times.size {
      if times[from] == too_late { continue }
      for to in neighbors(shape, from) {
        if painted[to] != :unlabeled or locked[to] != :unlabeled { continue }
        change = (Int(shades[from]) - Int(shades[to])).abs()
        times[to] = min(times[to], times[from] + min(1 + 20 * change.pow(2), 2000))
      }
    }

    if times == before { return times }
  }
}
