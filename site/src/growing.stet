// Keeps the grown labels up to date with the strokes and the locks.
import browser
import worker
import ./bench
import ./differences
import ./labels { Label }
import ./locks { Lock }
import ./mesh { Mesh }
import ./scan { shape }
import ./separation { Separation, separate }
import ./strokes { Mark }

// The times at which growth can be stopped. The slider's last step has no limit.
const reaches: List<Size> = [0, 4, 8, 16, 32, 64, 128, 256, 512]
const wave_ms = 600.0
const wave_end = 1500.0

// The latest result, which is behind the strokes while `is_busy`.
pub var separation: Separation? = none
pub var mesh = Mesh {}
pub var is_busy = true
var reach_step: Int = reaches.size

pub live has_bone = @separation is some(latest) and latest.report.tally.bone_count() > 0
pub live has_rock = @separation is some(latest) and latest.report.tally.count(:rock) > 0

// Advice means little until there's both bone and rock to tell apart.
pub live advice = if @has_bone and @has_rock { @separation?.advice } else { none }

// For a moment after each result, the views replay the race. Cells that it reaches after
// `wave_time` still show the labels that they had before.
var wave_time: F64? = none
var labels_before = List<Label>()

task keep_growing {
  restart on bench.scan?.specimen, bench.marks, bench.locks, @reach_step

  (@is_busy, @wave_time) = (true, none)
  shades = bench.scan?.shades else {
    (@separation, @mesh) = (none, Mesh {})
    return
  }

  (marks, locks, reach) = (bench.marks, bench.locks, reaches.get(@reach_step))
  (fresh, surface) = await worker.run(() => work_out(shades, marks, locks, reach))
    else work_out(shades, marks, locks, reach)
  differences.note_result(@separation?.report.tally)
  @labels_before = @separation?.growth.labels else []
  (@separation, @mesh, @is_busy) = (fresh, surface, false)
  if not window.match_media("(prefers-reduced-motion: reduce)").matches { await play_wave() }
}

task forget_differences {
  restart on @reach_step

  differences.forget()
}

fn work_out(shades: [u8], marks: [Mark], locks: [Lock], reach: Size?) -> (Separation, Mesh) {
  fresh = separate(shape, shades, marks, reach, locks: locks)
  (fresh, Mesh.of(shape, fresh.growth.labels))
}

fn play_wave() {
  @wave_time = 0.0
  start = await Window.next_frame()
  loop {
    progress = (await Window.next_frame() - start) / wave_ms
    if progress >= 1.0 { break }
    @wave_time = wave_end.pow(progress)
  }

  @wave_time = none
}

pub fn shown_label(cell: Size) -> Label {
  latest = @separation else return :unlabeled
  if @wave_time is some(time) and F64(latest.growth.arrivals[cell]) > time {
    return @labels_before.get(cell) else :unlabeled
  }

  latest.growth.labels[cell]
}

pub fn is_nearly_tied(cell: Size) -> Bool {
  @wave_time is none and @separation is some(separation) and separation.rivals[cell] != :unlabeled
}

pub view ReachSlider() {
  live description = match reaches.get(@reach_step) {
    none => "whole block"
    some(0) => "strokes only"
    some(time) => "grow for {time} ticks"
  }

  <label class="slider">
    "Reach"
    <input
      type="range"
      aria-label="Reach"
      aria-valuetext={@description}
      data-tip="How long the labels may grow. They cross a cell of even ground in one tick. Stop them early to see where they spread first."
      min="0"
      max={reaches.size}
      value={edit @reach_step}
    />
    <span class="reach muted">{@description}</span>
  </label>
}
