// The lines over a slice, which also take the pointer. One unit is one cell.
import ./bench
import ./brush
import ./colors { color_of }
import ./labels
import ./scan { shape }
import ./section { Section }
import ./slices { Plane, Point, Slice }
import ./strokes { farthest }
import ./viewer

// A notch of a mouse's wheel is at least this many pixels. A trackpad sends many smaller moves.
const wheel_notch = 40.0

// A pointer that's down on a view, and whether it's moving the crosshair or painting.
data Drag { pointer: Int, plane: Plane, is_looking: Bool }

// The views share one brush and one crosshair, so between them they follow one pointer.
var drag: Drag? = none

pub view Overlay(slice: Slice, section: Section) {
  var hover: Point? = none
  var wheel_travel = 0.0

  fn press(event: PointerEvent) {
    if @drag is some(drag) and drag.pointer != event.id { return }
    point = point_under(event, slice.plane)
    is_looking = brush.tool == :look or event.button != 0 or event.shift
    @drag = Drag { pointer: event.id, plane: slice.plane, is_looking }
    if is_looking { viewer.look_at(slice.spot_at(point)) } else { brush.begin(slice, point) }
  }

  fn move(event: PointerEvent) {
    // A view that's hidden during a drag still hears the pointer, but has no cells under it.
    if event.width == 0.0 { return }
    point = point_under(event, slice.plane)
    @hover = if event.touch { none } else { point }
    if @drag is some(drag) and drag.pointer == event.id and drag.plane == slice.plane {
      if drag.is_looking {
        viewer.look_at(slice.spot_at(point))
      } else {
        brush.extend(slice, point)
      }
    }
  }

  fn release(event: PointerEvent, keeps_stroke: Bool) {
    if @drag?.pointer != event.id { return }
    @drag = none
    if keeps_stroke { brush.finish() } else { brush.cancel() }
  }

  fn turn_wheel(event: PointerEvent) {
    @wheel_travel += event.dy
    if @wheel_travel.abs() < wheel_notch { return }
    viewer.step_slice(slice.plane, if @wheel_travel > 0.0 { 1 } else { -1 })
    @wheel_travel = 0.0
  }

  <svg
    id="stage-{slice.plane.name}"
    viewBox="0 0 {slice.plane.columns(shape)} {slice.plane.rows(shape)}"
    role="application"
    tabindex="0"
    aria-label={slice.title()}
    on.keydown={press_key(event, slice)}
    on.pointerdown={press(event)}
    on.pointermove={move(event)}
    on.pointerup={release(event, true)}
    on.pointercancel={release(event, false)}
    on.pointerleave={@hover = none}
    on.wheel.prevent={turn_wheel(event)}
    on.contextmenu={event.prevent_default()}
  >
    <Markings section={section}/>
    <Crosshair plane={slice.plane}/>
    if @hover is some(point) and brush.tool is :paint(_) {
      <circle
        class="brush"
        cx={F64(point.column) + 0.5}
        cy={F64(point.row) + 0.5}
        r={F64(brush.size) / 2.0}
      />
    }
  </svg>
}

pub fn focus(plane: Plane) { Window.focus("stage-{plane.name}") }

fn press_key(event: KeyEvent, slice: Slice) {
  Point { column, row } = slice.plane.point_at(viewer.crosshair)
  match event.key {
    "ArrowLeft" => viewer.look_at(slice.spot_at(Point { column: column - 1, row }))
    "ArrowRight" => viewer.look_at(slice.spot_at(Point { column: column + 1, row }))
    "ArrowUp" => viewer.look_at(slice.spot_at(Point { column, row: row - 1 }))
    "ArrowDown" => viewer.look_at(slice.spot_at(Point { column, row: row + 1 }))
    "PageUp" => viewer.step_slice(slice.plane, -1)
    "PageDown" => viewer.step_slice(slice.plane, 1)
    "Enter" => if not event.repeat { brush.dab(slice, Point { column, row }) }
    else => return
  }

  event.prevent_default()
}

fn point_under(event: PointerEvent, plane: Plane) -> Point {
  cells_per_pixel = F64(plane.columns(shape)) / event.width
  Point {
    column: (event.x * cells_per_pixel).floor().to_int_clamped(-farthest, farthest),
    row: (event.y * cells_per_pixel).floor().to_int_clamped(-farthest, farthest),
  }
}

// The hatching and the dots that every view shares. The page draws this once.
pub view Patterns() {
  <svg class="sr-only" aria-hidden="true">
    <pattern
      id="hatch"
      width="1.2"
      height="1.2"
      patternUnits="userSpaceOnUse"
      patternTransform="rotate(45)"
    >
      <rect class="hatch" width="0.35" height="1.2"/>
    </pattern>
    <pattern id="dots" width="2" height="2" patternUnits="userSpaceOnUse">
      <circle class="dot" cx="0.5" cy="0.5" r="0.42"/>
    </pattern>
  </svg>
}

view Markings(section: Section) {
  <path class="flagged" fill="url(#hatch)" d={section.flagged_area()}/>
  <path class="locked" fill="url(#dots)" d={section.locked_area()}/>
  for bone in labels.bones {
    color = color_of(bone)
    <path
      class="outline {bone.name}"
      class.thick={bench.locked.bones.has(bone)}
      stroke="rgb({color.red} {color.green} {color.blue})"
      d={section.outline(bone)}
    />
  }
}

// Each line is another view's slice seen edge on, and has that view's color.
view Crosshair(plane: Plane) {
  live point = plane.point_at(viewer.crosshair)
  live x = F64(@point.column) + 0.5
  live y = F64(@point.row) + 0.5

  <path
    class="crosshair axis-{plane.across.name}"
    d="M {@x} 0 V {@y - 2.0} m 0 4 V {plane.rows(shape)}"
  />
  <path
    class="crosshair axis-{plane.down.name}"
    d="M 0 {@y} H {@x - 2.0} m 4 0 H {plane.columns(shape)}"
  />
}
