import icons { Icon }
import site
import widgets/dialog { ConfirmDialog }
import widgets/toasts { ToastList }
import widgets/tooltips { Tooltips }
import ./bench
import ./brush { Toolbar }
import ./commands { Help }
import ./drawer { BrowserDrawer, Drawer }
import ./findings { Findings }
import ./model_view { ModelView }
import ./overlay { Patterns }
import ./scan { Specimen }
import ./slice_view { SliceView }
import ./slices { Plane }
import ./viewer { ViewOptions }

const config = site.Config { base: "./" }

with Drawer = BrowserDrawer {}

view Page() {
  <div class="lab dark" on.keydown={commands.press(event)}>
    <header class="masthead">
      <h1>"Fossil Slice Separator"</h1>
      <p>
        "Five bones lie in this block. Brush a little bone and rock onto a slice, and watch your labels grow through the rest."
      </p>
      <div class="row"><SpecimenPicker/><HistoryButtons/><Help/></div>
    </header>
    <main class="bench">
      <Toolbar/>
      <div class="views">
        for plane in Plane.all { <SliceView plane={plane}/> }
        <ModelView/>
      </div>
      <ViewOptions/>
    </main>
    <Findings/>
    <Patterns/>
    <ConfirmDialog/>
    <ToastList/>
    <Tooltips/>
  </div>
}

view SpecimenPicker() {
  <div class="tools specimen">
    <button
      class="ghost icon"
      aria-label="Previous specimen"
      data-tip="Previous specimen"
      disabled={Specimen.of(bench.specimen - 1) is none}
      on.click={bench.open(bench.specimen - 1)}
    >
      <Icon name={icons.chevron_left}/>
    </button>
    <strong>"Specimen {bench.specimen}"</strong>
    <button
      class="ghost icon"
      aria-label="Next specimen"
      data-tip="Next specimen. Your strokes on this one are kept."
      disabled={Specimen.of(bench.specimen + 1) is none}
      on.click={bench.open(bench.specimen + 1)}
    >
      <Icon name={icons.chevron_right}/>
    </button>
  </div>
}

view HistoryButtons() {
  <div class="tools end">
    <button
      class="ghost icon"
      aria-label="Undo"
      data-tip="Undo"
      disabled={not bench.history.can_undo()}
      on.click={brush.undo()}
    >
      <Icon name={icons.undo_2}/>
    </button>
    <button
      class="ghost icon"
      aria-label="Redo"
      data-tip="Redo"
      disabled={not bench.history.can_redo()}
      on.click={bench.redo()}
    >
      <Icon name={icons.redo_2}/>
    </button>
    <button
      class="ghost icon"
      aria-label="Clear all strokes"
      data-tip="Clear all strokes"
      disabled={bench.strokes.is_empty()}
      on.click={bench.ask_to_clear()}
    >
      <Icon name={icons.trash_2}/>
    </button>
  </div>
}
