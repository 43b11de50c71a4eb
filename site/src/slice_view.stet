// One of the three crossing views.
import browser
import ./bench
import ./scan { shape }
import ./section { Section }
import ./slices { Plane, Point, Slice }
import ./viewer

// A notch of a mouse's wheel is about this many pixels. A trackpad sends many smaller moves.
const wheel_notch = 50.0

pub view SliceView(plane: Plane) {
  live slice = plane.slice_at(viewer.crosshair)
  live section = bench.scan.map(scan => Section.of(scan, @slice))

  task draw {
    restart on @section, viewer.contrast

    await next_draw()
    if @section is some(section) { draw_section(plane, section) }
  }

  <section class="pane plane-{plane.name}" aria-label="{plane.title} view">
    <header>
      <h2>{plane.title}</h2>
      <span class="position">"slice {@slice.index + 1} of {plane.slice_count(shape)}"</span>
    </header>
    <div class="stage">
      <canvas
        id="scan-{plane.name}"
        width={plane.columns(shape)}
        height={plane.rows(shape)}
      ></canvas>
      <Overlay slice={@slice}/>
    </div>
    <input
      type="range"
      aria-label="{plane.title} slice"
      min="1"
      max={plane.slice_count(shape)}
      value={@slice.index + 1}
      on.input={viewer.show_slice(plane, value - 1)}
    />
  </section>
}

fn draw_section(plane: Plane, section: Section) {
  canvas = document.get_element_by_id("scan-{plane.name}")?.as<HTMLCanvasElement>() else return
  pen = canvas.get_context("2d") else return
  pixels = Uint8ClampedArray(section.pixels(viewer.contrast))
  pen.put_image_data(ImageData(pixels, section.columns, sh: section.rows), 0, 0)
}

// The lines over the scan, which also take the pointer. One unit is one cell.
view Overlay(slice: Slice) {
  var is_dragging = false
  var wheel_travel = 0.0

  fn turn_wheel(event: PointerEvent) {
    @wheel_travel += event.dy
    if @wheel_travel.abs() < wheel_notch { return }
    viewer.step_slice(slice.plane, if @wheel_travel > 0.0 { 1 } else { -1 })
    @wheel_travel = 0.0
  }

  <svg
    viewBox="0 0 {slice.plane.columns(shape)} {slice.plane.rows(shape)}"
    role="img"
    aria-label={slice.title()}
    on.pointerdown={
      @is_dragging = true
      viewer.look_at(slice.spot_at(point_under(event, slice.plane)))
    }
    on.pointermove={
      if @is_dragging {
        viewer.look_at(slice.spot_at(point_under(event, slice.plane)))
      }
    }
    on.pointerup={@is_dragging = false}
    on.pointercancel={@is_dragging = false}
    on.wheel.prevent={turn_wheel(event)}
  >
    <Crosshair plane={slice.plane}/>
  </svg>
}

fn point_under(event: PointerEvent, plane: Plane) -> Point {
  cells_per_pixel = F64(plane.columns(shape)) / event.width
  Point {
    column: (event.x * cells_per_pixel).floor().to_int_clamped(-999, 999),
    row: (event.y * cells_per_pixel).floor().to_int_clamped(-999, 999),
  }
}

// Each line is another view's slice seen edge on, and has that view's color.
view Crosshair(plane: Plane) {
  live point = plane.point_at(viewer.crosshair)
  live x = F64(@point.column) + 0.5
  live y = F64(@point.row) + 0.5

  <path
    class="crosshair axis-{plane.across.name}"
    d="M {@x} 0 V {@y - 2.0} m 0 4 V {plane.rows(shape)}"
  />
  <path
    class="crosshair axis-{plane.down.name}"
    d="M 0 {@y} H {@x - 2.0} m 4 0 H {plane.columns(shape)}"
  />
}
