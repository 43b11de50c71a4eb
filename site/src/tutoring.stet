// Has the tutor paint a slice of the block that's on the bench.
import widgets/toasts
import ./bench
import ./growing
import ./labels { Label }
import ./locks { are_locked }
import ./scan { shape }
import ./slices { Plane }
import ./tutor
import ./viewer

pub view TutorButton() {
  <button aria-disabled={growing.is_busy} on.click={ask_tutor()}>"Paint it for me"</button>
}

// The tutor paints the recommended slice, or the middle one if there's no advice yet. A press while
// the labels are growing is ignored, since the advice is then out of date.
fn ask_tutor() {
  if growing.is_busy { return }
  (some(scan), some(separation)) = (bench.scan, growing.separation) else return
  spot = growing.advice?.spot else shape.middle()
  plane = growing.advice?.slice.plane else Plane.top
  viewer.go_to(plane, spot)
  slice = plane.slice_at(spot)
  lesson = tutor.lesson(scan.truth, separation, slice)
  if lesson.is_empty() {
    toasts.show(why_nothing(tutor.locks_in_the_way(scan.truth, separation, slice)))
  } else {
    bench.add_lesson(lesson)
  }
}

fn why_nothing(locked: [Label]) -> Text {
  if locked.is_empty() {
    return "The tutor won't paint over your strokes on this slice."
  }

  "The tutor has nothing to paint on this slice while {are_locked(locked)}."
}
