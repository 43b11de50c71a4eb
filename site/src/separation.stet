// Everything that follows from the strokes on a scan.
import ./advice { Advice, Doubts }
import ./block { Shape }
import ./growth { Growth, grow }
import ./labels { Label }
import ./race_rules { Course, are_earned, are_near_ties, are_unbeaten }
import ./report { Report }
import ./strokes { Mark, latest_label }
import ./ties

pub data Separation {
  growth: Growth,
  // The label that nearly won each cell, or `unlabeled` where none did.
  rivals: List<Label>,
  report: Report,
  doubts: Doubts,
  advice: Advice?,
}

pub fn separate(shape: Shape, shades: [u8], marks: [Mark], reach: Size?) -> Separation {
  require shades.size == shape.cell_count()
  spec course = Course { shape, shades, painted: result.growth.painted }
  spec grown = result.growth.labels
  spec tally = result.report.tally

  // The strokes that growth has to keep, and to connect to, are the ones that were made.
  claim result.growth.shape == shape
  claim every cell in 0..shape.cell_count() {
    result.growth.painted[cell] == latest_label(marks, cell)
  }

  // Each cell goes to the first label that could get there on this scan, within this reach.
  claim are_earned(course, reach, grown, result.growth.arrivals)
  claim are_unbeaten(course, reach, grown, result.growth.arrivals)
  claim result.growth.reach == reach

  // The near ties follow one rule, whatever the reach.
  claim are_near_ties(course, grown, result.growth.arrivals, result.rivals)

  // A hand-painted cell is never in doubt.
  claim every cell in 0..shape.cell_count() {
    if latest_label(marks, cell) != :unlabeled { result.rivals[cell] == :unlabeled }
  }

  // The two ends of the slider: "strokes only" and "whole block".
  claim if reach == 0 { grown == result.growth.painted }
  claim if reach is none and result.growth.painted.any(label => label != :unlabeled) {
    not grown.has(:unlabeled)
  }

  // The counts are those of the grown labels, and add up to the block.
  claim every label: Label { tally.count(label) == grown.count(other => other == label) }
  claim Label.all.sum(label => tally.count(label)) == shape.width * shape.depth * shape.height

  ahead = grow(shape, shades, strokes.paint(shape, marks), reach: ties.lookahead(reach))
  rivals = ties.near_ties(ahead, shades, reach)
  growth = ahead.held_back(reach)
  doubts = Doubts.of(shape, advice.doubtful_spots(shape, growth.labels, rivals))
  Separation {
    report: Report.of(shape, growth.labels),
    advice: advice.advise(shape, doubts, growth.labels, rivals),
    growth,
    rivals,
    doubts,
  }
}
