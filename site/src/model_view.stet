// The bones with the rock taken away, to turn round and look at.
import ./block { Spot }
import ./canvas { show_pixels }
import ./growing
import ./mesh { from_middle }
import ./render { field_of_view, pick }
import ./scan { shape }
import ./slices { Plane, Point, Slice }
import ./vector { Turn, Vector }
import ./viewer { EnlargeButton, Pane }

const picture_size = 720
const radians_per_pixel = 0.01
const pixels_per_key = 15.0

// A press that moves fewer pixels than this is a click.
const click_slack = 4.0

var yaw = -0.35
var pitch = 0.25

live turn = Turn(@yaw, @pitch)

data Drag { pointer: Int, travel: F64 = 0.0 }

pub view ModelView() {
  task draw {
    restart on growing.mesh, @turn

    await next_draw()
    show_pixels("model", render.render(growing.mesh, @turn, picture_size))
  }

  <section class="pane model" class.enlarged={viewer.enlarged == Pane.model} aria-label="Model">
    <header>
      <h2>"Rock removed"</h2>
      <span class="hint">"drag to turn"</span>
      <EnlargeButton pane={:model} name="the model"/>
    </header>
    <div class="stage">
      <canvas id="model" width={picture_size} height={picture_size}></canvas>
      <Turntable/>
      if not growing.has_bone {
        <p class="placeholder">"The bones will appear here as you paint them."</p>
      }
    </div>
  </section>
}

view Turntable() {
  var drag: Drag? = none

  fn move(event: PointerEvent) {
    if edit @drag is some(drag) and drag.pointer == event.id {
      drag.travel += event.dx.hypot(event.dy)
      spin(event.dx, event.dy)
    }
  }

  fn release(event: PointerEvent) {
    if @drag?.pointer != event.id { return }
    if @drag.take() is some(drag) and drag.travel < click_slack { look_where_clicked(event) }
  }

  <svg
    viewBox="{-field_of_view / 2.0} {-field_of_view / 2.0} {field_of_view} {field_of_view}"
    role="application"
    tabindex="0"
    aria-label="The labeled bones in three dimensions"
    on.keydown.left.prevent={spin(-pixels_per_key, 0.0)}
    on.keydown.right.prevent={spin(pixels_per_key, 0.0)}
    on.keydown.up.prevent={spin(0.0, -pixels_per_key)}
    on.keydown.down.prevent={spin(0.0, pixels_per_key)}
    on.pointerdown={@drag = Drag { pointer: event.id }}
    on.pointermove={move(event)}
    on.pointerup={release(event)}
    on.pointercancel={@drag = none}
    on.contextmenu={if not event.touch { @drag = none }}
  >
    for plane in Plane.all {
      <polygon
        class="cut axis-{plane.through.name}"
        points={rim(plane.slice_at(viewer.crosshair))}
      />
    }
    <circle
      class="crossing"
      cx={seen_at(viewer.crosshair).x}
      cy={seen_at(viewer.crosshair).y}
      r="0.9"
    />
  </svg>
}

fn spin(right: F64, down: F64) {
  @yaw -= right * radians_per_pixel
  @pitch = (@pitch + down * radians_per_pixel).clamp(-1.5, 1.5)
}

fn look_where_clicked(event: PointerEvent) {
  x = (event.x / event.width - 0.5) * field_of_view
  y = (event.y / event.height - 0.5) * field_of_view
  if pick(growing.mesh, @turn, x, y) is some(spot) { viewer.look_at(spot) }
}

// Where the middle of a cell is drawn.
fn seen_at(spot: Spot) -> Vector {
  @turn.apply(from_middle(shape, spot).plus(Vector(0.5, 0.5, 0.5)))
}

// The four corners of a slice, as an SVG polygon's points.
fn rim(slice: Slice) -> Text {
  (right, bottom) = (slice.plane.columns(shape) - 1, slice.plane.rows(shape) - 1)
  corners = [(0, 0), (right, 0), (right, bottom), (0, bottom)].map(
    ((column, row)) => seen_at(slice.spot_at(Point { column, row }))
  )
  corners.map(corner => "{corner.x.to_fixed(1)},{corner.y.to_fixed(1)}").join(" ")
}
