// The block that's on the bench, and the strokes that have been made on it. The heavy work is done
// in a worker, so that the page stays lively.
import worker
import extra/undo { History }
import ./scan { Scan, shape }
import ./strokes { Stroke, paint }

pub var scan: Scan? = none
pub var strokes: List<Stroke> = []
pub var history = History<List<Stroke>>.new(max_steps: 200)

pub live marks = @strokes.map(stroke => stroke.mark(shape))
pub live painted = paint(shape, @marks)

task load_scan { @scan = await worker.run(() => Scan.of(1)) else Scan.of(1) }

// The strokes are one step to undo.
pub fn add_strokes(added: [Stroke]) { @history.change(edit @strokes, all => all.extend(added)) }

pub fn clear() { @history.change(edit @strokes, all => all.clear()) }
pub fn undo() { @history.undo(edit @strokes) }
pub fn redo() { @history.redo(edit @strokes) }
