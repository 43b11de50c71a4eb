// Compares the preparator's labels with what's really in the block.
import ./labels { Label }

part proofs/marking

// She numbers the bones as she likes. This has her label for each true one.
pub data Naming { labels: [Label; 7] }

// The true bone and the label that share the most painted cells are paired first, and so on down.
// A bone that she hasn't painted gets a label that she hasn't used, if there is one.
pub fn Naming.of(truth: [Label], painted: [Label]) -> Naming {
  require painted.size == truth.size
  claim result.label_for(:rock) == :rock and result.label_for(:unlabeled) == :unlabeled
  claim every real in labels.bones { result.label_for(real).is_bone() }
  claim every real in labels.bones {
    every other in labels.bones {
      real == other or result.label_for(real) != result.label_for(other)
    }
  }

  // This leaves just one way to pair them all.
  claim every real in labels.bones {
    every given in labels.bones { result.had_its_turn(truth, painted, real, given) }
  }

  shared = overlaps(truth, painted)
  var pairs = labels.bones.flat_map(real => labels.bones.map(given => (real, given)))
  pairs.sort_by(
    ((real, given)) => (
      -shared[Int(real)][Int(given)],
      shared.sum(row => row[Int(given)]),
      Int(real),
      Int(given),
    )
  )

  naming = Naming.first_come(pairs)
  proof no_bone_is_left(naming, pairs)
  proof pairs_take_turns(naming, pairs, truth, painted)
  naming
}

// Takes each pair whose bone and label are both still free.
fn Naming.first_come(pairs: [(Label, Label)]) -> Naming {
  proved require every pair in pairs { pair.0.is_bone() and pair.1.is_bone() }
  claim result.is_one_to_one() and every i in 0..pairs.size { result.settles(pairs, i) }

  var naming = Naming { labels: [Label.unlabeled; 7] }
  naming.labels[Int(Label.rock)] = :rock
  for at, (real, given) in pairs {
    // A label is never taken back, so a pair that's settled stays so.
    invariant naming.is_one_to_one() and every i in 0..at { naming.settles(pairs, i) }
    invariant every bone in labels.bones {
      naming.label_for(bone) == :unlabeled or pairs[..at].has((bone, naming.label_for(bone)))
    }

    if naming.label_for(real) == :unlabeled and not naming.labels.has(given) {
      naming.labels[Int(real)] = given
    }
  }

  naming
}

// Whether a bone and a label are paired, or were kept apart by an earlier pair that took one of
// them.
spec fn Naming.had_its_turn(
  self,
  truth: [Label],
  painted: [Label],
  real: Label,
  given: Label,
) -> Bool {
  require painted.size == truth.size

  any other in labels.bones {
    (other == real or @label_for(other) == given)
      and turn(truth, painted, other, @label_for(other)) <= turn(truth, painted, real, given)
  }
}

// Pairs go by the most painted cells shared, then by the label that's least used, and then by
// number.
spec fn turn(truth: [Label], painted: [Label], real: Label, given: Label) -> (Int, Int, Int, Int) {
  require painted.size == truth.size

  (
    -overlap(truth, painted, real, given, truth.size),
    painted.count(it => it == given),
    Int(real),
    Int(given),
  )
}

pub fn Naming.label_for(self, real: Label) -> Label { @labels[Int(real)] }

// How many cells have each true label, and then each given one.
fn overlaps(truth: [Label], given: [Label]) -> [[Int; 7]; 7] {
  require given.size == truth.size
  claim every real: Label {
    every label: Label {
      result[Int(real)][Int(label)] == overlap(truth, given, real, label, truth.size)
    }
  }

  claim every label: Label {
    result[Int(label)].sum() == truth.count(it => it == label)
      and result.sum(row => row[Int(label)]) == given.count(it => it == label)
  }

  var shared = [[0; 7]; 7]
  for cell, real in truth { shared[Int(real)][Int(given[cell])] += 1 }
  shared
}

// `percent` is the Dice score, rounded down: the cells that the bone and its label share, as a part
// of their average size. Both missed bone and rock that's taken for bone lower it.
pub data Score { key real: Label, given: Label, percent: Int }

// A bone counts as freed from this score up. A small one is mostly edge, and seldom gets far
// past 90.
pub const pass_mark = 85

pub fn Score.is_freed(self) -> Bool { @percent >= pass_mark }

// How many of the first `count` cells are really one thing and were given a certain label.
spec fn overlap(truth: [Label], given: [Label], real: Label, label: Label, count: Int) -> Int {
  require 0 <= count <= min(truth.size, given.size)
  claim 0 <= result <= truth[..count].count(it => it == real)
  claim result <= given[..count].count(it => it == label)

  if count == 0 { return 0 }
  overlap(truth, given, real, label, count - 1)
    + Int(truth[count - 1] == real and given[count - 1] == label)
}

pub fn scores(naming: Naming, truth: [Label], grown: [Label]) -> List<Score> {
  require grown.size == truth.size
  claim result.map(score => score.real) == labels.bones
  claim every score in result {
    sizes = truth.count(it => it == score.real) + grown.count(it => it == score.given)
    score.given == naming.label_for(score.real)
      and score.percent
        == 200 * overlap(truth, grown, score.real, score.given, truth.size) / max(sizes, 1)
  }

  claim every score in result { 0 <= score.percent <= 100 }

  shared = overlaps(truth, grown)
  labels.bones.map(real => {
    given = naming.label_for(real)
    sizes = shared[Int(real)].sum() + shared.sum(row => row[Int(given)])
    Score { real, given, percent: 200 * shared[Int(real)][Int(given)] / max(sizes, 1) }
  })
}
