// Compares the preparator's labels with what's really in the block.
import ./labels { Label }

// She numbers the bones as she likes. This has her label for each true one.
pub data Naming { labels: [Label; 7] }

// The true bone and the label that share the most painted cells are paired first, and so on down.
// A bone that she hasn't painted gets a label that she hasn't used, if there is one.
pub fn Naming.of(truth: [Label], painted: [Label]) -> Naming {
  shared = overlaps(truth, painted)
  var pairs = labels.bones.flat_map(real => labels.bones.map(given => (real, given)))
  pairs.sort_by(
    ((real, given)) => (-shared[Int(real)][Int(given)], shared.sum(row => row[Int(given)]))
  )

  var naming = Naming { labels: [Label.unlabeled; 7] }
  naming.labels[Int(Label.rock)] = :rock
  for (real, given) in pairs {
    if naming.label_for(real) == :unlabeled and not naming.labels.has(given) {
      naming.labels[Int(real)] = given
    }
  }

  naming
}

pub fn Naming.label_for(self, real: Label) -> Label { @labels[Int(real)] }

// How many cells have each true label, and then each given one.
fn overlaps(truth: [Label], given: [Label]) -> [[Int; 7]; 7] {
  var shared = [[0; 7]; 7]
  for cell, real in truth { shared[Int(real)][Int(given[cell])] += 1 }
  shared
}

// `percent` is the Dice score, rounded down: the cells that the bone and its label share, as a part
// of their average size. Both missed bone and rock that's taken for bone lower it.
pub data Score { key real: Label, given: Label, percent: Int }

pub fn scores(naming: Naming, truth: [Label], grown: [Label]) -> List<Score> {
  shared = overlaps(truth, grown)
  labels.bones.map(real => {
    given = naming.label_for(real)
    sizes = shared[Int(real)].sum() + shared.sum(row => row[Int(given)])
    Score { real, given, percent: 200 * shared[Int(real)][Int(given)] / max(sizes, 1) }
  })
}
