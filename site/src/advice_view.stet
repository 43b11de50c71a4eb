// Tells the preparator where to paint next.
import widgets/toasts
import ./advice { Advice }
import ./bench
import ./growing
import ./labels
import ./locks { are_locked }
import ./notebook
import ./scan { shape }
import ./slices { Plane }
import ./tutor
import ./viewer

// This is drawn even before there's a result, since on a narrow screen it would push the views down
// as it came in.
pub view NextStep() {
  is_scanning = growing.separation is none
  is_settled = growing.has_bone and growing.has_rock and growing.advice is none
  unlocked = labels.bones.filter(bone => growing.separation?.growth.locks.bones.has(bone) != true)

  <section class="next-step" aria-label="Next step">
    <div class="words" role="status">
      if is_scanning {
        <h2>"Scanning the block…"</h2>
      } else if not growing.has_bone {
        <h2>"Start with a bone"</h2>
        <p>"The paler shapes are bone. Pick Bone 1, and drag a short stroke inside one of them."</p>
      } else if not growing.has_rock {
        <h2>"Now mark some rock"</h2>
        if bench.locked.cells.has(:unlabeled) {
          <p>
            "Nothing is holding the bone back yet. Pick Rock, and drag across the darker ground."
          </p>
        } else {
          <p>
            "Every cell is locked. Unlock a bone, pick Rock, and drag across the darker ground."
          </p>
        }
      } else if growing.advice is some(advice) {
        <h2>"Paint next: {advice.slice.title()}"</h2>
        <p>{reason(advice)}</p>
        <p>
          if advice.dispute == :unreached {
            if growing.separation?.growth.reach is none {
              "Locked bones wall these cells off. Brush them with what they really are."
            } else {
              "Brush the bare cells with what they really are, or raise Reach."
            }
          } else if bench.strokes == notebook.example_strokes {
            "Two example strokes grew all this. Now brush over the pink hatching, and give each new bone a number of its own."
          } else {
            "Brush over the pink hatching with what it really is."
          }
        </p>
      } else if unlocked.is_empty() {
        <h2>"This specimen is finished"</h2>
        <p>"Nothing is in doubt, and all five bones are locked."</p>
      } else {
        <h2>"Nothing is in doubt"</h2>
        <p>"Every cell has a clear winner."</p>
        <p>"Still to be locked: {labels.listed(unlocked)}."</p>
      }
    </div>
    <div class="row">
      if growing.advice is not none {
        <button class="primary" on.click={viewer.follow_advice()}>"Go to that slice"</button>
      }
      if not is_scanning and not is_settled {
        <button aria-disabled={growing.is_busy} on.click={ask_tutor()}>"Paint it for me"</button>
      }
    </div>
  </section>
}

// The tutor paints the recommended slice, or the middle one if there's no advice yet. A press while
// the labels are growing is ignored, since the advice is then out of date.
fn ask_tutor() {
  if growing.is_busy { return }
  (some(scan), some(separation)) = (bench.scan, growing.separation) else return
  spot = growing.advice?.spot else shape.middle()
  plane = growing.advice?.slice.plane else Plane.top
  viewer.go_to(plane, spot)
  strokes = tutor.lesson(scan.truth, separation, plane.slice_at(spot))
  if strokes.is_empty() {
    match tutor.locks_in_the_way(scan.truth, separation, plane.slice_at(spot)) {
      [] => toasts.show("The tutor won't paint over your strokes on this slice.")
      bones =>
        toasts.show("The tutor has nothing to paint on this slice while {are_locked(bones)}.")
    }
  }

  bench.add_lesson(strokes)
}

fn reason(advice: Advice) -> Text {
  cause = match advice.dispute {
    :unreached => "where no label has reached"
    :between(one, other) => "where {one.title} and {other.title} nearly tied"
  }

  "It has {advice.doubtful.with_noun("cell", "cells")} in doubt, most often {cause}."
}
