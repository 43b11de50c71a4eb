// A lock fixes the cells that a bone has, so that later strokes can't spoil it.
import json { Json }
import ./block { Shape }
import ./labels { Label }
import ./strokes { Stroke }

// A run is the cells from its first number up to, but not including, its second. Runs keep a lock
// small enough to save at every stroke, and to copy into every step of Undo.
pub data Lock is Json { bone: Label, runs: List<(Size, Size)> }

pub spec fn Lock.holds(self, cell: Int) -> Bool {
  any run in @runs { run.0 <= cell < run.1 }
}

// Gives none for rock, and for a bone that has no cells.
pub fn Lock.of(bone: Label, cells: [Label]) -> Lock? {
  claim (result is not none) == (bone.is_bone() and cells.has(bone))
  claim if result is some(lock) {
    lock.bone == bone and every cell: Int {
      lock.holds(cell) == (0 <= cell < cells.size and cells[cell] == bone)
    }
  }

  if not bone.is_bone() or not cells.has(bone) { return none }
  var runs = List<(Size, Size)>(), from: Size = 0
  for cell, label in cells {
    if label == bone { continue }
    if from < cell { runs.push((from, cell)) }
    from = cell + 1
  }

  if from < cells.size { runs.push((from, cells.size)) }
  Lock { bone, runs }
}

// A block's locks, laid out to be looked up. `cells` has the bone that each cell is locked to, or
// `unlabeled` where it's free.
pub type Locks { pub readonly bones: List<Label>, pub readonly cells: List<Label> }
  claim every bone in @bones { bone.is_bone() }
  claim every bone in @cells { bone == :unlabeled or @bones.has(bone) }

// Gives none unless each lock is on a bone of its own, and has cells of its own inside the block.
pub fn Locks.of(shape: Shape, locks: [Lock]) -> Locks? {
  claim if result is some(laid) { laid.lays_out(shape, locks) }

  var bones = List<Label>(), cells = List.filled(shape.cell_count(), Label.unlabeled)
  for lock in locks {
    invariant every bone in bones { bone.is_bone() }
    invariant every bone in cells { bone == :unlabeled or bones.has(bone) }

    if not lock.bone.is_bone() or bones.has(lock.bone) or not lock.apply(edit cells) { return none }
    bones.push(lock.bone)
  }

  Locks { bones, cells }
}

pub fn Locks.new(shape: Shape, locks: [Lock]) -> Locks {
  claim result.lays_out(shape, locks)

  Locks.of(shape, locks) else panic("locks are checked when they're read")
}

pub spec fn Locks.lays_out(self, shape: Shape, locks: [Lock]) -> Bool {
  @bones == locks.map(lock => lock.bone)
    and @cells.size == shape.cell_count()
    and every lock in locks {
      every cell in 0..@cells.size { (@cells[cell] == lock.bone) == lock.holds(cell) }
    }
}

// One more lock takes its own cells, and leaves every other as it was.
pub proof fn one_more_lock(
  shape: Shape,
  locks: [Lock],
  added: Lock,
  before: Locks,
  after: Locks,
  cell: Size,
) {
  require before.lays_out(shape, locks) and after.lays_out(shape, locks + [added])
  require cell < shape.cell_count()
  claim after.cells[cell] == if added.holds(cell) { added.bone } else { before.cells[cell] }
}

// Whether a lock keeps a label from being painted on a cell, or from growing into it.
pub spec fn Locks.stop(self, label: Label, cell: Size) -> Bool {
  require cell < @cells.size

  @cells[cell] != :unlabeled or @bones.has(label)
}

pub fn Locks.has_cell(self, cell: Size) -> Bool {
  require cell < @cells.size

  @cells[cell] != :unlabeled
}

// Returns whether it found all its cells free.
fn Lock.apply(self, edit cells: [Label]) -> Bool {
  claim if result {
    every cell in 0..cells.size {
      if @holds(cell) {
        cells[cell] == @bone and (old cells)[cell] == :unlabeled
      } else {
        cells[cell] == (old cells)[cell]
      }
    }
  }

  for (from, to) in @runs {
    if not (from < to <= cells.size) or cells[from..to].any(it => it != :unlabeled) { return false }
    cells[from..to].fill(@bone)
  }

  not @runs.is_empty()
}

// A locked bone keeps its cells, and a painted cell its label, so the two have to agree. Paint
// spoils a bone's lock if it's the bone's own and lies outside it, or is any other and lies inside.
pub fn Locks.is_spoiled(self, bone: Label, cell: Size, paint: Label) -> Bool {
  require cell < @cells.size

  paint != :unlabeled and (paint == bone) != (@cells[cell] == bone)
}

// The locked bones that a block's paint spoils.
pub fn Locks.spoiled_by(self, painted: [Label]) -> Set<Label> {
  require painted.size == @cells.size
  claim every bone: Label {
    result.has(bone)
      == (@bones.has(bone) and any cell in 0..painted.size {
        painted[cell] != :unlabeled and (painted[cell] == bone) != (@cells[cell] == bone)
      })
  }

  var spoiled = Set<Label>()
  for cell, paint in painted {
    // Most cells are bare, so this saves asking about each bone.
    if paint == :unlabeled { continue }
    for bone in @bones {
      if @is_spoiled(bone, cell, paint) { spoiled.add(bone) }
    }
  }

  spoiled
}

pub fn Locks.fit(self, painted: [Label]) -> Bool {
  claim result == @agree_with(painted)

  painted.size == @cells.size and @spoiled_by(painted).is_empty()
}

pub spec fn Locks.agree_with(self, painted: [Label]) -> Bool {
  painted.size == @cells.size and every cell in 0..painted.size {
    if painted[cell] != :unlabeled and @stop(painted[cell], cell) { @cells[cell] == painted[cell] }
  }
}

// What the locks leave of a stroke, if anything, and what was in its way, if anything was.
pub data Admission { rest: Stroke?, obstacle: Obstacle? = none }

// The stroke is a locked bone's, or it crosses the cells of these locked bones.
pub type Obstacle = locked_brush(Label) | locked_cells(List<Label>)

pub fn Locks.admit(self, shape: Shape, stroke: Stroke) -> Admission {
  require @cells.size == shape.cell_count()
  claim (result.rest is none) == @leave_nothing_of(shape, stroke)
  claim if result.rest is some(rest) { @leave(shape, stroke, rest) }
  claim if not @are_in_the_way_of(shape, stroke) { identical(result.rest, some(stroke)) }
  claim (result.obstacle is not none) == @are_in_the_way_of(shape, stroke)

  if @bones.has(stroke.label) {
    return Admission { rest: none, obstacle: :locked_brush(stroke.label) }
  }

  cells = stroke.mark(shape).cells
  locked = cells.filter(cell => @has_cell(cell))
  if locked.is_empty() { return Admission { rest: stroke } }
  Admission {
    rest: if cells.all(cell => @has_cell(cell)) { none } else { stroke.skipping(locked) },
    obstacle: :locked_cells(labels.bones.filter(bone => locked.any(cell => @cells[cell] == bone))),
  }
}

pub spec fn Locks.are_in_the_way_of(self, shape: Shape, stroke: Stroke) -> Bool {
  @bones.has(stroke.label)
    or any cell in 0..@cells.size { stroke.covers(shape, cell) and @has_cell(cell) }
}

pub spec fn Locks.leave_nothing_of(self, shape: Shape, stroke: Stroke) -> Bool {
  @bones.has(stroke.label)
    or ((any cell in 0..@cells.size { stroke.covers(shape, cell) })
      and every cell in 0..@cells.size {
        if stroke.covers(shape, cell) { @has_cell(cell) }
      })
}

// Whether `rest` paints just the cells of a stroke that no lock keeps it from.
pub spec fn Locks.leave(self, shape: Shape, stroke: Stroke, rest: Stroke) -> Bool {
  rest.label == stroke.label and every cell in 0..@cells.size {
    rest.covers(shape, cell) == (stroke.covers(shape, cell) and not @stop(stroke.label, cell))
  }
}

pub fn Locks.admit_all(self, shape: Shape, made: [Stroke]) -> List<Stroke> {
  require @cells.size == shape.cell_count()
  claim @let_through(shape, made, result)
  claim if @bones.is_empty() { result == made }

  made.filter_map(stroke => @admit(shape, stroke).rest)
}

// Whether `kept` is what the locks leave of some strokes, in their order.
pub spec fn Locks.let_through(self, shape: Shape, made: [Stroke], kept: [Stroke]) -> Bool {
  stroke = made.last() else return kept.is_empty()
  if @leave_nothing_of(shape, stroke) { return @let_through(shape, made[..made.size - 1], kept) }
  rest = kept.last() else return false
  @leave(shape, stroke, rest) and @let_through(shape, made[..made.size - 1], kept[..kept.size - 1])
}

pub fn Obstacle.notice(self) -> Text {
  match self {
    :locked_brush(bone) => "{are_locked([bone])}, so its brush paints nothing."
    :locked_cells(bones) => "{are_locked(bones)}, so those cells were skipped."
  }
}

pub fn are_locked(bones: [Label]) -> Text {
  "{labels.listed(bones)} {if bones.size == 1 { "is" } else { "are" }} locked"
}
