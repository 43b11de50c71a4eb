// The slider under a view. It's drawn over a chart of how much doubt each slice has, and marks the
// slices that have strokes.
import ./bench
import ./growing
import ./scan { shape }
import ./slices { Plane }
import ./viewer

const chart_height = 20

pub view Scrubber(plane: Plane) {
  live count = plane.slice_count(shape)
  live doubts = growing.separation?.doubts.along(plane).list() else []
  live painted = painted_slices(plane)

  <div class="scrubber">
    <svg viewBox="0 0 {@count} {chart_height + 4}" preserveAspectRatio="none" aria-hidden="true">
      if growing.advice is some(worst) {
        <path class="doubts" d={bars(@doubts, worst.doubtful)}/>
        if worst.slice.plane == plane {
          <rect class="advised" x={worst.slice.index} width="1" height={chart_height}/>
        }
      }
      <path
        class="painted"
        d={@painted.map(index => "M{index} {chart_height + 1}h1v3h-1z").join("")}
      />
    </svg>
    <input
      type="range"
      aria-label="{plane.title} slice"
      min="1"
      max={@count}
      value={plane.slice_at(viewer.crosshair).index + 1}
      on.input={viewer.show_slice(plane, value - 1)}
    />
  </div>
}

// A stroke that has been wholly erased doesn't count.
fn painted_slices(plane: Plane) -> List<Int> {
  var indexes = List<Int>()
  for i, stroke in bench.strokes {
    if stroke.slice.plane != plane
        or stroke.label == :unlabeled
        or indexes.has(stroke.slice.index) {
      continue
    }

    if bench.marks[i].cells.any(cell => bench.painted[cell] == stroke.label) {
      indexes.push(stroke.slice.index)
    }
  }

  indexes
}

// All three charts have one scale, on which `highest` is the full height. Any doubt at all shows.
fn bars(counts: [Size], highest: Size) -> Text {
  var path = ""
  for index, count in counts {
    height = (count * chart_height).ceil_div(highest)
    if height > 0 { path.add("M{index} {chart_height}h1v-{height}h-1z") }
  }

  path
}

expect bars([50, 0, 1], 100) == "M0 20h1v-10h-1zM2 20h1v-1h-1z"
