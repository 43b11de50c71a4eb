// Tells the preparator where to paint next.
import ./advice { Advice }
import ./growing
import ./viewer

pub view NextStep() {
  <section class="next-step" aria-label="Next step">
    <div class="words" role="status">
      if not growing.has_bone {
        <h2>"Start with a bone"</h2>
        <p>"The paler shapes are bone. Pick Bone 1, and drag a short stroke inside one of them."</p>
      } else if not growing.has_rock {
        <h2>"Now mark some rock"</h2>
        <p>"Nothing is holding the bone back yet. Pick Rock, and drag across the darker ground."</p>
      } else if growing.advice is some(advice) {
        <h2>"Paint next: {advice.slice.title()}"</h2>
        <p>{reason(advice)}</p>
      } else {
        <h2>"Nothing is in doubt"</h2>
        <p>"Every cell has a clear winner."</p>
      }
    </div>
    <div class="row">
      if growing.advice is some(advice) {
        <button class="primary" on.click={viewer.look_at(advice.spot)}>"Go to that slice"</button>
      }
    </div>
  </section>
}

fn reason(advice: Advice) -> Text {
  cause = match advice.dispute {
    :unreached => "where no label has reached"
    :between(one, other) => "where {one.title} and {other.title} nearly tied"
  }

  "It has {advice.doubtful.with_noun("cell", "cells")} in doubt, most often {cause}."
}
