// One of the three crossing views.
import ./answers
import ./bench
import ./brush
import ./canvas { show_pixels }
import ./growing
import ./labels { Label }
import ./overlay { Overlay }
import ./scan { shape }
import ./scrubber { Scrubber }
import ./section { Section, Tile }
import ./slices { Plane, Slice }
import ./viewer { EnlargeButton, Pane }

pub view SliceView(plane: Plane) {
  live slice = plane.slice_at(viewer.crosshair)
  live is_advised = growing.advice?.slice == @slice
  live section = section_of(@slice)

  task draw {
    restart on @section, viewer.contrast

    await next_draw()
    show_pixels("scan-{plane.name}", @section.pixels(viewer.contrast))
  }

  <section
    class="pane plane-{plane.name}"
    class.enlarged={viewer.enlarged == Pane.slices(plane)}
    aria-label="{plane.title} view"
  >
    <header>
      <h2>{plane.title}</h2>
      <span class="position">
        <span class="noun">"slice "</span>"{@slice.index + 1} of {plane.slice_count(shape)}"
      </span>
      if @is_advised { <span class="badge primary">"Paint here next"</span> }
      <EnlargeButton pane={:slices(plane)} name="the {plane.name} view"/>
    </header>
    <div class="stage">
      <canvas
        id="scan-{plane.name}"
        width={plane.columns(shape)}
        height={plane.rows(shape)}
      ></canvas>
      <Overlay slice={@slice} section={@section}/>
    </div>
    <Scrubber plane={plane}/>
  </section>
}

fn section_of(slice: Slice) -> Section {
  allowed = if brush.draft is some(draft) { bench.locked.admit(shape, draft).rest } else { none }
  mark = allowed.map(stroke => stroke.mark(shape))
  drafted = Set.of(mark?.cells else [])
  tiles = slice.cells(shape).map(cell => {
    tile_at(
      cell,
      if mark is some(fresh) and drafted.has(cell) { fresh.label } else { bench.painted[cell] },
    )
  })

  Section { columns: slice.plane.columns(shape), rows: slice.plane.rows(shape), tiles }
}

// Paint and locks show at once, without waiting for the labels to grow again.
fn tile_at(cell: Size, paint: Label) -> Tile {
  brightness = if bench.scan is some(scan) { scan.brightness[cell] } else { 0 }
  is_painted = paint != :unlabeled
  is_locked = bench.locked.has_cell(cell)
  label = if is_painted or not viewer.shows_labels {
    paint
  } else if is_locked {
    bench.locked.cells[cell]
  } else {
    growing.shown_label(cell)
  }

  Tile {
    brightness,
    label,
    is_painted,
    is_flagged: viewer.shows_ties
      and not is_painted
      and not is_locked
      and growing.is_nearly_tied(cell),
    is_locked: is_locked and label != :unlabeled,
    is_wrong: answers.is_mistake(cell, label),
  }
}
