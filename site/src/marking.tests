import random
import ./sketches { cells }

test "bones are matched by where they were painted, and scored by what grew" {
  truth = cells("1111rr2222r33rr")
  naming = Naming.of(truth, cells(".4..r..11.....2"))
  expect labels.bones.map(real => naming.label_for(real)) == cells("41352")
  expect scores(naming, truth, cells("444rrr111111rr2")).map(score => score.percent)
    == [85, 80, 0, 0, 0]
}

test "one label on two bones stands for the one that has more of it" {
  naming = Naming.of(cells("1112222"), cells("1..11.."))
  expect naming.label_for(:bone_2) == :bone_1 and naming.label_for(:bone_1) == :bone_2
}

test "a bone goes with the label that has most of it, even if that label strayed onto rock" {
  expect Naming.of(cells("111111111r"), cells("1111122221")).label_for(:bone_1) == :bone_1
}

// Looks through the bones and labels that are left for the best pair, five times over.
fn slow_naming(truth: [Label], painted: [Label]) -> List<Label> {
  var chosen = List.filled(5, Label.unlabeled)
  for _ in 0..5 {
    var best = (0, Label.unlabeled), most_shared = -1, least_used = 0
    for at, real in labels.bones {
      for given in labels.bones {
        if chosen[at] != :unlabeled or chosen.has(given) { continue }
        shared =
          List.filled_by(truth.size, i => truth[i] == real and painted[i] == given).count(it => it)
        used = painted.count(it => it == given)
        if shared > most_shared or (shared == most_shared and used < least_used) {
          (best, most_shared, least_used) = ((at, given), shared, used)
        }
      }
    }

    chosen[best.0] = best.1
  }

  chosen
}

test "the pairs that share the most painted cells go first" (
  truth: [Label; 40],
  painted: [Label; 40],
) {
  naming = Naming.of(truth, painted)
  expect labels.bones.map(real => naming.label_for(real)) == slow_naming(truth, painted)
}

test "each bone gets a label of its own" (truth: [Label; 12], painted: [Label; 12]) {
  naming = Naming.of(truth, painted)
  expect labels.bones.map(real => Int(naming.label_for(real))).sorted() == [2, 3, 4, 5, 6]
}

// Of 20 true cells and 20 labeled ones, sharing 17 scores exactly 85.
test "a bone is freed at 85%, and not just under it" {
  truth = cells("1".repeat(20) + "rrrr")
  naming = Naming.of(truth, truth)
  just = scores(naming, truth, cells("rrr" + "1".repeat(20) + "r"))[0]
  expect just.percent == 85 and just.is_freed()
  short = scores(naming, truth, cells("rrr" + "1".repeat(16) + "rrr11"))[0]
  expect short.percent == 84 and not short.is_freed()
}

test "however she numbers the bones, perfect work scores 100" (truth: [Label; 24], seed: u16) {
  var numbers = copy labels.bones, rng = random.new(seed)
  rng.shuffle(edit numbers)
  given = truth.map(real => if labels.bones.find(real) is some(at) { numbers[at] } else { real })
  for score in scores(Naming.of(truth, given), truth, given) {
    expect score.percent == if truth.has(score.real) { 100 } else { 0 }
  }
}
