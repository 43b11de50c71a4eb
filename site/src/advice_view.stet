// Tells the preparator where to paint next.
import ./advice { Advice }
import ./bench
import ./examples { example_strokes }
import ./growing
import ./labels { Label }
import ./scan { shape }
import ./slices { Slice }
import ./tutoring { TutorButton }
import ./viewer

data Wording { heading: Text, paragraphs: List<Text> }

table Prompt | heading: Str                | detail: Str {
  scanning   | "Scanning the block…"       | ""
  no_bone    | "Start with a bone"         | "The paler shapes are bone. Pick Bone 1, and drag a short stroke inside one of them."
  no_rock    | "Now mark some rock"        | "Nothing is holding the bone back yet. Pick Rock, and drag across the darker ground."
  all_locked | "Now mark some rock"        | "Every cell is locked. Unlock a bone, pick Rock, and drag across the darker ground."
  finished   | "This specimen is finished" | "Nothing is in doubt, and all five bones are locked."
}

// What to do on the recommended slice.
table Hint    | words: Str {
  walled_off  | "Locked bones wall these cells off. Brush them with what they really are."
  short_reach | "Brush the bare cells with what they really are, or raise Reach."
  examples    | "Two example strokes grew all this. Now brush over the pink hatching, and give each new bone a number of its own."
  hatching    | "Brush over the pink hatching with what it really is."
}

fn prompting(prompt: Prompt) -> Wording {
  Wording {
    heading: prompt.heading,
    paragraphs: if prompt.detail.is_empty() { [] } else { [prompt.detail] },
  }
}

fn recommending(advice: Advice, hint: Hint) -> Wording {
  Wording {
    heading: "Paint next: {advice.slice.title()}",
    paragraphs: [reason(advice), hint.words],
  }
}

fn asking_to_lock(unlocked: [Label]) -> Wording {
  Wording {
    heading: "Nothing is in doubt",
    paragraphs: [
      "Every cell has a clear winner.",
      "Still to be locked: {labels.listed(unlocked)}.",
    ],
  }
}

fn current_wording() -> Wording {
  latest = growing.separation else return prompting(:scanning)
  if not growing.has_bone { return prompting(:no_bone) }
  if not growing.has_rock {
    return prompting(if bench.locked.cells.has(:unlabeled) { :no_rock } else { :all_locked })
  }

  if growing.advice is some(advice) {
    hint: Hint = if advice.dispute == :unreached {
      if latest.growth.reach is none { :walled_off } else { :short_reach }
    } else if bench.strokes == example_strokes {
      :examples
    } else {
      :hatching
    }

    return recommending(advice, hint)
  }

  unlocked = labels.bones.filter(bone => not latest.growth.locks.bones.has(bone))
  if unlocked.is_empty() { prompting(:finished) } else { asking_to_lock(unlocked) }
}

const longest_advice = Advice {
  slice: Slice { plane: :front, index: shape.depth - 1 },
  spot: shape.middle(),
  doubtful: Size(shape.width * shape.depth),
  dispute: :between(:bone_1, :bone_2),
}

const longest_wordings: List<Wording> = Prompt.all.map(prompting)
  + Hint.all.map(hint => recommending(longest_advice, hint))
  + [asking_to_lock(labels.bones)]

// Everything that this can say is laid out unseen behind it, with both buttons. So it has one
// height at each width and in each font, and the views never move when its words change.
pub view NextStep() {
  is_scanning = growing.separation is none
  is_settled = growing.has_bone and growing.has_rock and growing.advice is none

  <section class="next-step" aria-label="Next step">
    <div class="words" role="status"><Words wording={current_wording()}/></div>
    <div class="row">
      if growing.advice is not none { <GoButton/> }
      if not is_scanning and not is_settled { <TutorButton/> }
    </div>
    for i, wording in longest_wordings key i {
      <div class="words unseen"><Words wording={wording}/></div>
    }
    <div class="row unseen"><GoButton/><TutorButton/></div>
  </section>
}

view Words(wording: Wording) {
  <h2>{wording.heading}</h2>
  for i, paragraph in wording.paragraphs key i { <p>{paragraph}</p> }
}

view GoButton() {
  <button class="primary" on.click={viewer.follow_advice()}>"Go to that slice"</button>
}

fn reason(advice: Advice) -> Text {
  cause = match advice.dispute {
    :unreached => "where no label has reached"
    :between(one, other) => "where {one.title} and {other.title} nearly tied"
  }

  "It has {advice.doubtful.with_noun("cell", "cells")} in doubt, most often {cause}."
}
