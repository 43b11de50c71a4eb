// What's saved in the browser: the strokes on each specimen that has been worked on.
import json { Json }
import ./labels { Label }
import ./scan { Specimen }
import ./slices { Point, Slice }
import ./strokes { Stroke }

// Every tab shares one notebook, which may have more in it than a tab has seen. So it can only be
// changed by the methods here, none of which drops a stroke unseen.
pub type Notebook { strokes: Map<Specimen, List<Stroke>> = Map() }

pub Notebook is Json

pub fn Notebook.strokes_on(self, specimen: Specimen) -> List<Stroke> {
  @strokes.get(specimen) else []
}

// Returns the strokes that the specimen had before.
pub fn Notebook.add(edit self, specimen: Specimen, stroke: Stroke) -> List<Stroke> {
  claim result == (old self).strokes_on(specimen) and @strokes_on(specimen) == result + [stroke]
  claim every other: Specimen {
    if other != specimen { @strokes_on(other) == (old self).strokes_on(other) }
  }

  before = copy @strokes_on(specimen)
  @strokes[specimen] = before + [stroke]
  before
}

// Returns false, and changes nothing, if the specimen's strokes are no longer those that were seen.
pub fn Notebook.replace(
  edit self,
  specimen: Specimen,
  seen: List<Stroke>,
  next: List<Stroke>,
) -> Bool {
  claim every stroke in (old self).strokes_on(specimen) {
    seen.has(stroke) or @strokes_on(specimen).has(stroke)
  }

  claim result == ((old self).strokes_on(specimen) == seen)
  claim if result { @strokes_on(specimen) == next } else { identical(self, old self) }
  claim every other: Specimen {
    if other != specimen { @strokes_on(other) == (old self).strokes_on(other) }
  }

  if @strokes_on(specimen) != seen { return false }
  @strokes[specimen] = next
  true
}

// A newcomer finds two strokes on the first specimen, so that there's something to see at once.
pub const example_strokes: List<Stroke> = [
  example(:bone_1, [(44, 18), (52, 16), (61, 17), (68, 20)]),
  example(:rock, [(34, 47), (48, 42), (66, 42), (84, 47)]),
]

pub fn Notebook.first() -> Notebook {
  var notebook = Notebook {}
  notebook.strokes[1] = example_strokes
  notebook
}

fn example(label: Label, path: [(Int, Int)]) -> Stroke {
  Stroke {
    label,
    slice: Slice { plane: :top, index: 24 },
    size: 3,
    path: path.map(((column, row)) => Point { column, row }),
  }
}
