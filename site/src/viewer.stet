// Where the three views cross, and what they show.
import icons { Icon }
import ./bench
import ./block { Spot }
import ./growing { ReachSlider }
import ./scan { shape }
import ./section { Contrast }
import ./slices { Plane }

pub type Pane = slices(Plane) | model

pub var enlarged: Pane? = none
pub var crosshair = shape.middle()
pub var contrast: Contrast = 3
pub var shows_labels = true
pub var shows_ties = true

task start_in_the_middle {
  restart on bench.specimen

  @crosshair = shape.middle()
}

// A spot that's outside the block counts as the nearest one inside it.
pub fn look_at(spot: Spot) { @crosshair = shape.nearest(spot) }

pub fn show_slice(plane: Plane, index: Int) { look_at(@crosshair.moved_to(plane.through, index)) }

pub fn step_slice(plane: Plane, steps: Int) {
  show_slice(plane, plane.slice_at(@crosshair).index + steps)
}

// If a pane is enlarged, it gives way to this plane's.
pub fn go_to(plane: Plane, spot: Spot) {
  look_at(spot)
  if @enlarged is not none { @enlarged = :slices(plane) }
}

pub fn follow_advice() {
  if growing.advice is some(advice) { go_to(advice.slice.plane, advice.spot) }
}

pub fn toggle_labels() { @shows_labels = not @shows_labels }
pub fn toggle_ties() { @shows_ties = not @shows_ties }

pub view EnlargeButton(pane: Pane, name: Str) {
  live is_enlarged = @enlarged == pane
  live label = if @is_enlarged { "Show all four views" } else { "Enlarge {name}" }

  <button
    class="ghost icon small enlarge"
    aria-label={@label}
    data-tip={@label}
    on.click={@enlarged = if @is_enlarged { none } else { pane }}
  >
    <Icon name={if @is_enlarged { icons.minimize_2 } else { icons.maximize_2 }}/>
  </button>
}

pub view ViewOptions() {
  <div class="options" role="group" aria-label="View">
    <label><input type="checkbox" checked={edit @shows_labels}/>"Grown labels"</label>
    <label>
      <input type="checkbox" checked={edit @shows_ties}/>"Near ties"<span class="key-ties"></span>
    </label>
    <label class="slider">
      "Contrast" <input type="range" min="1" max="10" value={edit @contrast}/>
    </label>
    <ReachSlider/>
  </div>
}
