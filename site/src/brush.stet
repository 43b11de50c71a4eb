// The tool in hand, and the stroke that's being made with it.
import icons { Icon }
import ./bench
import ./block { Spot }
import ./colors { Swatch }
import ./labels { Label }
import ./slices { Point, Slice }
import ./strokes { BrushSize, Stroke }

// The eraser paints `unlabeled`, `remove` takes out a whole stroke, and `look` moves the crosshair.
pub type Tool = paint(Label) | remove | look

pub var tool = Tool.paint(:bone_1)
pub var size: BrushSize = 3
pub var draft: Stroke? = none

// Where a press of the `remove` tool began. Like a draft, it can be dropped until she lets go.
var target: Spot? = none

// A stroke that was begun on one specimen mustn't land on the next.
task drop_draft {
  restart on bench.specimen

  cancel()
}

pub fn pick(tool: Tool) { @tool = tool }

pub fn resize(change: Int) { @size = BrushSize.of(@size + change) else @size }

fn stroke_at(slice: Slice, point: Point) -> Stroke? {
  :paint(label) = @tool else return none
  Stroke { label, slice, size: @size, path: [point] }
}

// This leaves alone any stroke that's being made.
pub fn dab(slice: Slice, point: Point) {
  if @tool == :remove { bench.remove_stroke(slice.spot_at(point)) }
  if stroke_at(slice, point) is some(stroke) { bench.add_stroke(stroke) }
}

pub fn begin(slice: Slice, point: Point) {
  finish()
  @draft = stroke_at(slice, point)
  if @tool == :remove { @target = slice.spot_at(point) }
}

// A stroke stays on one slice, so it ends if the view has moved on to another. No point comes twice
// running, since that marks a stroke as the tutor's.
pub fn extend(slice: Slice, point: Point) {
  if @draft is none { return }
  if @draft?.slice != slice { return finish() }
  if edit @draft is some(stroke) and stroke.path.last() != point { stroke.path.push(point) }
}

pub fn finish() {
  if @draft.take() is some(stroke) { bench.add_stroke(stroke) }
  if @target.take() is some(spot) { bench.remove_stroke(spot) }
}

pub fn cancel() { (@draft, @target) = (none, none) }

// The stroke that's being made is the latest, so that's the one to take back.
pub fn undo() {
  if @draft is none and @target is none { bench.undo() } else { cancel() }
}

pub view Toolbar() {
  <div class="toolbar" role="group" aria-label="Tools">
    <div class="tools">
      for label in [Label.rock] + labels.bones {
        is_locked = bench.locked.bones.has(label)
        <ToolButton
          tool={:paint(label)}
          aria-description={if is_locked { some("Locked") } else { none }}
        >
          <Swatch label={label} is_locked={is_locked}/>{label.title}
        </ToolButton>
      }
    </div>
    <div class="tools">
      <ToolButton tool={:paint(:unlabeled)} aria-label="Eraser" data-tip="Eraser">
        <Icon name={icons.eraser}/>
      </ToolButton>
      <ToolButton tool={:remove} aria-label="Remove a stroke" data-tip="Remove a stroke">
        <Icon name={icons.pen_off}/>
      </ToolButton>
      <ToolButton
        tool={:look}
        aria-label="Move the crosshair"
        data-tip="Move the crosshair, or drag with the right button"
      >
        <Icon name={icons.crosshair}/>
      </ToolButton>
    </div>
    <label class="slider">"Brush" <input type="range" min="1" max="9" value={edit @size}/></label>
  </div>
}

view ToolButton(tool: Tool, children: view(), ...button) {
  <button class="ghost" aria-pressed={tool == @tool} on.click={pick(tool)} ...>children()</button>
}
