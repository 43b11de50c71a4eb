// This file only serves the proofs in marking.stet.
part of marking

spec fn Naming.is_one_to_one(self) -> Bool {
  @label_for(:rock) == :rock
    and @label_for(:unlabeled) == :unlabeled
    and every real in labels.bones {
      @label_for(real) == :unlabeled
        or every other: Label { real == other or @label_for(real) != @label_for(other) }
    }
}

// Whether a pair was taken, or lost its bone or its label to one before it.
spec fn Naming.settles(self, pairs: [(Label, Label)], at: Int) -> Bool {
  require 0 <= at < pairs.size

  any real in labels.bones {
    (real == pairs[at].0 or @label_for(real) == pairs[at].1)
      and pairs[..at + 1].has((real, @label_for(real)))
  }
}

spec fn has_every_pair(pairs: [(Label, Label)]) -> Bool {
  every real in labels.bones {
    every given in labels.bones { pairs.has((real, given)) }
  }
}

// A bone with no label would have lost all five to the other four bones.
proof fn no_bone_is_left(naming: Naming, pairs: [(Label, Label)]) {
  require has_every_pair(pairs) and naming.is_one_to_one()
  require every pair in pairs { pair.0.is_bone() and pair.1.is_bone() }
  require every i in 0..pairs.size { naming.settles(pairs, i) }
  claim every real in labels.bones { naming.label_for(real).is_bone() }

  prove every real in labels.bones {
    every given in labels.bones { naming.label_for(real).is_bone() or naming.uses(given) }
  } by {
    one_is_taken(naming, pairs, real, given)
  }
}

spec fn Naming.uses(self, given: Label) -> Bool {
  labels.bones.any(real => @label_for(real) == given)
}

proof fn one_is_taken(naming: Naming, pairs: [(Label, Label)], real: Label, given: Label) {
  require pairs.has((real, given))
  require every pair in pairs { pair.0.is_bone() and pair.1.is_bone() }
  require every i in 0..pairs.size { naming.settles(pairs, i) }
  claim naming.label_for(real).is_bone() or naming.uses(given)
}

proof fn pairs_take_turns(
  naming: Naming,
  pairs: [(Label, Label)],
  truth: [Label],
  painted: [Label],
) {
  require painted.size == truth.size and has_every_pair(pairs)
  require every i in 0..pairs.size { naming.settles(pairs, i) }
  require every i in 0..pairs.size {
    every j in 0..=i {
      turn(truth, painted, pairs[j].0, pairs[j].1) <= turn(truth, painted, pairs[i].0, pairs[i].1)
    }
  }

  claim every real in labels.bones {
    every given in labels.bones { naming.had_its_turn(truth, painted, real, given) }
  }
}
