// Tells the preparator where to paint next.
import ./advice { Advice }
import ./bench
import ./examples { example_strokes }
import ./growing
import ./labels { Label }
import ./scan { shape }
import ./slices { Slice }
import ./tutoring { TutorButton }
import ./viewer

// The words and the buttons both go by this. Once it's `settled`, nothing is in doubt.
type State = scanning | lacking(Lack) | recommending(Advice, Hint) | settled(unlocked: List<Label>)

// What has to be painted before a slice can be recommended.
table Lack   | heading: Str         | detail: Str {
  no_bone    | "Start with a bone"  | "The paler shapes are bone. Pick Bone 1, and drag a short stroke inside one of them."
  no_rock    | "Now mark some rock" | "Nothing is holding the bone back yet. Pick Rock, and drag across the darker ground."
  all_locked | "Now mark some rock" | "Every cell is locked. Unlock a bone, pick Rock, and drag across the darker ground."
}

// What to do on the recommended slice.
table Hint    | words: Str {
  walled_off  | "Locked bones wall these cells off. Brush them with what they really are."
  short_reach | "Brush the bare cells with what they really are, or raise Reach."
  examples    | "Two example strokes grew all this. Now brush over the pink hatching, and give each new bone a number of its own."
  hatching    | "Brush over the pink hatching with what it really is."
}

fn current_state() -> State {
  latest = growing.separation else return :scanning
  if not growing.has_bone { return :lacking(:no_bone) }
  if not growing.has_rock {
    return :lacking(if bench.locked.cells.has(:unlabeled) { :no_rock } else { :all_locked })
  }

  if growing.advice is some(advice) {
    hint: Hint = if advice.dispute == :unreached {
      if latest.growth.reach is none { :walled_off } else { :short_reach }
    } else if bench.strokes == example_strokes {
      :examples
    } else {
      :hatching
    }

    return :recommending(advice, hint)
  }

  :settled(labels.bones.filter(bone => not latest.growth.locks.bones.has(bone)))
}

data Wording { heading: Text, paragraphs: List<Text> = [] }

fn State.wording(self) -> Wording {
  match self {
    :scanning => Wording { heading: "Scanning the block…" }
    :lacking(lack) => Wording { heading: lack.heading, paragraphs: [lack.detail] }
    :recommending(advice, hint) => Wording {
      heading: "Paint next: {advice.slice.title()}",
      paragraphs: [reason(advice), hint.words],
    }
    :settled(unlocked) if unlocked.is_empty() => Wording {
      heading: "This specimen is finished",
      paragraphs: ["Nothing is in doubt, and all five bones are locked."],
    }
    :settled(unlocked) => Wording {
      heading: "Nothing is in doubt",
      paragraphs: [
        "Every cell has a clear winner.",
        "Still to be locked: {labels.listed(unlocked)}.",
      ],
    }
  }
}

const longest_advice = Advice {
  slice: Slice { plane: :front, index: shape.depth - 1 },
  spot: shape.middle(),
  doubtful: Size(shape.width * shape.depth),
  dispute: :between(:bone_1, :bone_2),
}

const wordiest_states: List<State> = [State.scanning, :settled([]), :settled(labels.bones)]
  + Lack.all.map(lack => State.lacking(lack))
  + Hint.all.map(hint => State.recommending(longest_advice, hint))

const longest_wordings: List<Wording> = wordiest_states.map(state => state.wording())

// Everything that this can say is laid out unseen behind it, with both buttons. So it has one
// height at each width and in each font, and the views never move when its words change.
pub view NextStep() {
  live state = current_state()

  <section class="next-step" aria-label="Next step">
    <div class="words" role="status"><Words wording={@state.wording()}/></div>
    <div class="row">
      if @state is :recommending(_, _) { <GoButton/> }
      if @state is :lacking(_) | :recommending(_, _) { <TutorButton/> }
    </div>
    for i, wording in longest_wordings key i {
      <div class="words unseen"><Words wording={wording}/></div>
    }
    <div class="row unseen"><GoButton/><TutorButton/></div>
  </section>
}

view Words(wording: Wording) {
  <h2>{wording.heading}</h2>
  for i, paragraph in wording.paragraphs key i { <p>{paragraph}</p> }
}

view GoButton() {
  <button class="primary" on.click={viewer.follow_advice()}>"Go to that slice"</button>
}

fn reason(advice: Advice) -> Text {
  cause = match advice.dispute {
    :unreached => "where no label has reached"
    :between(one, other) => "where {one.title} and {other.title} nearly tied"
  }

  "It has {advice.doubtful.with_noun("cell", "cells")} in doubt, most often {cause}."
}
