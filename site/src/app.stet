import site
import ./slice_view { SliceView }
import ./slices { Plane }
import ./viewer { ViewOptions }

const config = site.Config { base: "./" }

view Page() {
  <div class="lab dark">
    <header class="masthead">
      <h1>"Fossil Slice Separator"</h1>
      <p>
        "Five bones lie in this block. Brush a little bone and rock onto a slice, and watch your labels grow through the rest."
      </p>
    </header>
    <main class="bench">
      <div class="views">
        for plane in Plane.all { <SliceView plane={plane}/> }
      </div>
      <ViewOptions/>
    </main>
  </div>
}
