// How much her latest step changed each volume, so that she sees what it did out of sight.
import ./labels { Label }
import ./report { Tally }

// Whether the latest change was a step of hers, and the counts that were shown before its result.
var is_after_step = false
var before: Tally? = none

pub fn note_step() { @is_after_step = true }

pub fn forget() { (@is_after_step, @before) = (false, none) }

// Call this when new counts take the place of those that were `shown`.
pub fn note_result(shown: Tally?) {
  if @is_after_step { @before = shown }
}

pub view Difference(bone: Label, volume: Size) {
  change = volume - (@before?.count(bone) else volume)

  if change != 0 {
    <span class="difference">
      "{if change > 0 { "+" } else { "−" }}{change.abs().with_commas()}"
    </span>
  }
}
