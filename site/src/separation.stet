// Everything that follows from the strokes and the locks on a scan.
import ./advice { Advice, Doubts, Outcome }
import ./block { Shape }
import ./growth { Growth, grow }
import ./labels { Label }
import ./locks { Lock, Locks, one_more_lock }
import ./race_rules { Course, are_earned, are_near_ties, are_unbeaten }
import ./report { Report }
import ./report_rules { contacts_are_mutual, describes_the_bones }
import ./slices { Plane }
import ./strokes { Mark, latest_label }
import ./ties

pub data Separation {
  growth: Growth,
  // The label that nearly won each cell, or `unlabeled` where none did.
  rivals: List<Label>,
  report: Report,
  doubts: Doubts,
  advice: Advice?,
}

pub fn separate(
  shape: Shape,
  shades: [u8],
  marks: [Mark],
  reach: Size?,
  locks: [Lock] = [],
) -> Separation {
  require shades.size == shape.cell_count()
  spec course = Course { shape, shades, painted: result.growth.painted, locks: result.growth.locks }
  spec grown = result.growth.labels
  spec outcome = Outcome { shape, labels: grown, rivals: result.rivals }
  spec tally = result.report.tally

  // The strokes that growth has to keep, and to connect to, are the ones that were made.
  claim result.growth.shape == shape
  claim every cell in 0..shape.cell_count() {
    result.growth.painted[cell] == latest_label(marks, cell)
  }

  // A locked bone has just the cells of its lock. They're never in doubt, and it's nobody's rival.
  claim result.growth.locks.lays_out(shape, locks)
  claim every lock in locks {
    every cell in 0..shape.cell_count() {
      (grown[cell] == lock.bone) == lock.holds(cell)
        and not (lock.holds(cell) and outcome.is_in_doubt(cell))
        and result.rivals[cell] != lock.bone
    }
  }

  // Each cell goes to the first label that could get there on this scan, within this reach.
  claim are_earned(course, reach, grown, result.growth.arrivals)
  claim are_unbeaten(course, reach, grown, result.growth.arrivals)
  claim result.growth.reach == reach

  // The near ties follow one rule, whatever the reach.
  claim are_near_ties(course, grown, result.growth.arrivals, result.rivals)

  // A hand-painted cell keeps its label, and is never in doubt.
  claim every cell in 0..shape.cell_count() {
    if latest_label(marks, cell) != :unlabeled {
      grown[cell] == latest_label(marks, cell) and not outcome.is_in_doubt(cell)
    }
  }

  // The two ends of the slider: "strokes only" and "whole block".
  claim every cell in 0..shape.cell_count() {
    if reach == 0 and not result.growth.locks.has_cell(cell) {
      grown[cell] == result.growth.painted[cell]
    }
  }

  claim if reach is none
      and locks.is_empty()
      and result.growth.painted.any(label => label != :unlabeled) {
    not grown.has(:unlabeled)
  }

  // The counts are those of the grown labels, and add up to the block.
  claim every label: Label { tally.count(label) == grown.count(other => other == label) }
  claim Label.all.sum(label => tally.count(label)) == shape.width * shape.depth * shape.height

  // So are each bone's volume, fragments and contacts.
  claim describes_the_bones(shape, grown, result.report.bones)
  claim contacts_are_mutual(result.report.bones)
  claim every row in result.report.bones {
    row.fragments.sum(fragment => fragment.volume) == row.volume
  }

  // The chart counts each slice's doubtful cells, and no slice has more than the recommended one.
  claim every plane: Plane {
    result.doubts.along(plane).size == plane.slice_count(shape)
      and every index in 0..plane.slice_count(shape) {
        result.doubts.along(plane)[index] == outcome.doubt_on(plane, index)
          and outcome.doubt_on(plane, index) <= (result.advice?.doubtful else 0)
      }
  }

  claim if result.advice is some(advice) {
    advice.doubtful == outcome.doubt_on(advice.slice.plane, advice.slice.index)
      and shape.contains(advice.spot)
      and outcome.has_dispute(advice.slice, shape.cell_at(advice.spot), advice.dispute)
  }

  // She's never told that nothing is in doubt while something is, nor the other way round.
  claim (result.advice is none) == every cell in 0..grown.size { not outcome.is_in_doubt(cell) }

  ahead = grow(
    shape,
    shades,
    strokes.paint(shape, marks),
    Locks(shape, locks),
    reach: ties.lookahead(reach),
  )
  rivals = ties.near_ties(ahead, shades, reach)
  growth = ahead.held_back(reach)
  doubts = Doubts.of(shape, advice.doubtful_spots(shape, growth.labels, rivals))
  proof advice.every_doubt_is_counted(Outcome { shape, labels: growth.labels, rivals })
  Separation {
    report: Report.of(shape, growth.labels),
    advice: advice.advise(shape, doubts, growth.labels, rivals),
    growth,
    rivals,
    doubts,
  }
}

// Unless two strokes give one cell different labels, their order changes nothing that's shown.
pub proof fn order_changes_nothing(
  shape: Shape,
  shades: [u8],
  marks: [Mark],
  shuffled: [Mark],
  reach: Size?,
  locks: [Lock],
) {
  require shades.size == shape.cell_count() and is_permutation(marks, shuffled)
  require marks.all(mark => mark.cells.all(cell => cell < shape.cell_count()))
  require every a in marks {
    every b in marks {
      every cell in a.cells {
        if b.cells.has(cell) { a.label == b.label }
      }
    }
  }

  claim if separate(shape, shades, marks, reach, locks) returns one
      and separate(shape, shades, shuffled, reach, locks) returns other {
    identical(one, other)
  }

  prove every cell in 0..shape.cell_count() {
    latest_label(marks, cell) == latest_label(shuffled, cell)
  } by {
    strokes.order_is_ignored(marks, shuffled, cell)
  }

  prove if strokes.paint(shape, marks) returns one
      and strokes.paint(shape, shuffled) returns other {
    identical(one, other)
  }
}

// Locking a bone changes no cell's label, whatever else is locked already.
pub proof fn locking_changes_no_label(
  shape: Shape,
  shades: [u8],
  marks: [Mark],
  reach: Size?,
  locks: [Lock],
  more: [Lock],
  added: Lock,
) {
  require shades.size == shape.cell_count() and more == locks + [added]
  require marks.all(mark => mark.cells.all(cell => cell < shape.cell_count()))
  claim if separate(shape, shades, marks, reach, locks) returns before
      and Lock.of(added.bone, before.growth.labels) == added
      and separate(shape, shades, marks, reach, more) returns after {
    after.growth.labels == before.growth.labels
  }

  if separate(shape, shades, marks, reach, locks) returns before
      and Lock.of(added.bone, before.growth.labels) == added
      and separate(shape, shades, marks, reach, more) returns after {
    prove after.growth.painted == before.growth.painted
    prove after.growth.locks.bones == before.growth.locks.bones + [added.bone]
    prove every cell in 0..shape.cell_count() {
      after.growth.locks.cells[cell]
        == if before.growth.labels[cell] == added.bone {
          added.bone
        } else {
          before.growth.locks.cells[cell]
        }
    } by {
      one_more_lock(shape, locks, added, before.growth.locks, after.growth.locks, cell)
    }

    prove growth.adds_a_lock(before.growth, after.growth, added.bone)
    prove every cell in 0..shape.cell_count() {
      after.growth.labels[cell] == before.growth.labels[cell]
    } by {
      growth.a_lock_moves_no_border(before.growth, after.growth, added.bone, cell)
    }
  }
}
