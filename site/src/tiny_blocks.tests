// Small blocks for generated tests, and slow, plain models to compare the real code with.
import random
import ./block { Shape }
import ./labels { Label }

pub const shape = Shape { width: 4, depth: 3, height: 2 }

pub type Cell = Int where 0 <= it < 24

// Few different shades make for many dead heats.
pub fn shades_from(seed: u16) -> List<u8> {
  var rng = random.new(seed)
  List.filled_by(24, _ => u8(100 + rng.below(1 + Int(seed) % 14)))
}

pub fn painted_from(dabs: [(Cell, Label)]) -> List<Label> {
  var painted = List.filled(24, Label.unlabeled)
  for (cell, label) in dabs[..min(dabs.size, 6)] { painted[cell] = label }
  painted
}

pub fn are_neighbors(a: Int, b: Int) -> Bool {
  (a % 4 - b % 4).abs() + (a / 4 % 3 - b / 4 % 3).abs() + (a / 12 - b / 12).abs() == 1
}

pub const too_late = 1_000_000

// When one label would reach each cell if it had the block to itself, apart from the painted cells.
pub fn solo_times(shades: [u8], painted: [Label], label: Label) -> List<Int> {
  var times = painted.map(paint => if paint == label { 0 } else { too_late })
  for _ in 0..24 {
    for to in 0..24 {
      for from in 0..24 {
        if painted[to] != :unlabeled or not are_neighbors(from, to) { continue }
        change = (Int(shades[from]) - Int(shades[to])).abs()
        times[to] = min(times[to], times[from] + min(1 + 20 * change.pow(2), 2000))
      }
    }
  }

  times
}
