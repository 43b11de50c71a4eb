// One of the three crossing views.
import browser
import ./bench
import ./brush
import ./overlay { Overlay }
import ./scan { shape }
import ./section { Section }
import ./slices { Plane }
import ./viewer

pub view SliceView(plane: Plane) {
  live slice = plane.slice_at(viewer.crosshair)
  live section = bench.scan.map(scan => Section.of(scan, @slice, bench.painted, brush.draft))

  task draw {
    restart on @section, viewer.contrast

    await next_draw()
    if @section is some(section) { draw_section(plane, section) }
  }

  <section class="pane plane-{plane.name}" aria-label="{plane.title} view">
    <header>
      <h2>{plane.title}</h2>
      <span class="position">"slice {@slice.index + 1} of {plane.slice_count(shape)}"</span>
    </header>
    <div class="stage">
      <canvas
        id="scan-{plane.name}"
        width={plane.columns(shape)}
        height={plane.rows(shape)}
      ></canvas>
      <Overlay slice={@slice}/>
    </div>
    <input
      type="range"
      aria-label="{plane.title} slice"
      min="1"
      max={plane.slice_count(shape)}
      value={@slice.index + 1}
      on.input={viewer.show_slice(plane, value - 1)}
    />
  </section>
}

fn draw_section(plane: Plane, section: Section) {
  canvas = document.get_element_by_id("scan-{plane.name}")?.as<HTMLCanvasElement>() else return
  pen = canvas.get_context("2d") else return
  pixels = Uint8ClampedArray(section.pixels(viewer.contrast))
  pen.put_image_data(ImageData(pixels, section.columns, sh: section.rows), 0, 0)
}
