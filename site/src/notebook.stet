// What this tab knows of each specimen's strokes, and which of them it has yet to save.
import ./labels { Label }
import ./scan { Specimen }
import ./slices { Point, Slice }
import ./strokes { Stroke }

// `saved` is what storage had when it was last looked at, and `strokes` is what she sees. If
// another tab turns out to have changed the specimen, only those in `carried` go after its strokes.
data Sheet { saved: List<Stroke> = [], strokes: List<Stroke> = [], carried: List<Stroke> = [] }

// Storage may have more in it than a tab has seen. So the notebook can only be changed by the
// methods here, none of which drops a stroke unseen or touches another specimen.
pub type Notebook { sheets: Map<Specimen, Sheet> = Map() }

pub fn Notebook.new() -> Notebook { Notebook {} }

fn Notebook.sheet(self, specimen: Specimen) -> Sheet { @sheets.get(specimen) else Sheet {} }

pub fn Notebook.strokes_on(self, specimen: Specimen) -> List<Stroke> { @sheet(specimen).strokes }

pub fn Notebook.unsaved(self) -> List<Specimen> {
  claim every specimen: Specimen {
    result.has(specimen) == (@strokes_on(specimen) != @sheet(specimen).saved)
  }

  @sheets.keys().filter(specimen => @strokes_on(specimen) != @sheet(specimen).saved)
}

spec fn differs_only_on(one: Notebook, other: Notebook, specimen: Specimen) -> Bool {
  every number: Specimen {
    number == specimen or one.sheet(number) == other.sheet(number)
  }
}

// Returns the strokes that the specimen had before.
pub fn Notebook.add(edit self, specimen: Specimen, stroke: Stroke) -> List<Stroke> {
  spec was = (old self).sheet(specimen)
  claim result == was.strokes and @strokes_on(specimen) == result + [stroke]
  claim @sheet(specimen).carried == was.carried + [stroke] and @sheet(specimen).saved == was.saved
  claim differs_only_on(self, old self, specimen)

  Sheet { saved, strokes, carried } = @sheet(specimen)
  @sheets[specimen] = Sheet { saved, strokes: strokes + [stroke], carried: carried + [stroke] }
  strokes
}

// Returns false, and changes nothing, if the specimen's strokes are no longer those that were seen.
// Nothing that this adds is carried until `settle`, since it may not suit another tab's strokes.
pub fn Notebook.replace(
  edit self,
  specimen: Specimen,
  seen: List<Stroke>,
  next: List<Stroke>,
) -> Bool {
  spec was = (old self).sheet(specimen)
  claim every stroke in was.strokes { seen.has(stroke) or @strokes_on(specimen).has(stroke) }
  claim result == (was.strokes == seen)
  claim if result { @strokes_on(specimen) == next } else { identical(self, old self) }
  claim if result {
    @sheet(specimen).carried == was.carried.filter(stroke => next.has(stroke))
  }

  claim @sheet(specimen).saved == was.saved and differs_only_on(self, old self, specimen)

  Sheet { saved, strokes, carried } = @sheet(specimen)
  if strokes != seen { return false }
  @sheets[specimen] = Sheet {
    saved,
    strokes: next,
    carried: carried.filter(stroke => next.has(stroke)),
  }

  true
}

// Takes in what storage has now, and returns whether that's news.
pub fn Notebook.take_in(edit self, specimen: Specimen, newest: List<Stroke>) -> Bool {
  spec was = (old self).sheet(specimen)
  claim result == (newest != was.saved)
  claim if result {
    @strokes_on(specimen) == newest + was.carried
  } else {
    identical(self, old self)
  }

  claim @sheet(specimen).saved == newest and @sheet(specimen).carried == was.carried
  claim differs_only_on(self, old self, specimen)

  // So a save that follows drops nothing that this tab hadn't seen.
  claim every stroke in newest { was.saved.has(stroke) or @strokes_on(specimen).has(stroke) }

  Sheet { saved, carried, .. } = @sheet(specimen)
  if newest == saved { return false }
  @sheets[specimen] = Sheet { saved: newest, strokes: newest + copy carried, carried }
  true
}

// Ends a try at saving. `written` is what it wrote, if it succeeded. All that storage still lacks
// is carried from now on.
pub fn Notebook.settle(edit self, specimen: Specimen, written: List<Stroke>?) {
  spec was = (old self).sheet(specimen)
  spec stored = written else was.saved
  claim @strokes_on(specimen) == was.strokes and @sheet(specimen).saved == stored
  claim is_rest(@sheet(specimen).carried, was.strokes, stored)
  claim every stroke in was.strokes { stored.has(stroke) or @sheet(specimen).carried.has(stroke) }
  claim differs_only_on(self, old self, specimen)

  strokes = @strokes_on(specimen)
  saved = written else @sheet(specimen).saved
  var shared = 0
  while shared < min(saved.size, strokes.size) and saved[shared] == strokes[shared] { shared += 1 }

  @sheets[specimen] = Sheet { carried: strokes[shared..], saved, strokes }
}

// Whether `rest` is the strokes from the first place where they differ from those that are saved.
spec fn is_rest(rest: [Stroke], strokes: [Stroke], saved: [Stroke]) -> Bool {
  spec shared = strokes.size - rest.size
  0 <= shared <= saved.size
    and strokes == saved[..shared] + rest
    and (rest.is_empty() or shared == saved.size or saved[shared] != rest[0])
}

// A newcomer finds two strokes on the first specimen, so that there's something to see at once.
pub const example_strokes: List<Stroke> = [
  example(:bone_1, [(44, 18), (52, 16), (61, 17), (68, 20)]),
  example(:rock, [(34, 47), (48, 42), (66, 42), (84, 47)]),
]

fn example(label: Label, path: [(Int, Int)]) -> Stroke {
  Stroke {
    label,
    slice: Slice { plane: :top, index: 24 },
    size: 3,
    path: path.map(((column, row)) => Point { column, row }),
  }
}
