// A newcomer finds two strokes on the first specimen, so that there's something to see at once.
import ./labels { Label }
import ./slices { Point, Slice }
import ./strokes { Stroke }

pub const example_strokes: List<Stroke> = [
  example(:bone_1, [(44, 18), (52, 16), (61, 17), (68, 20)]),
  example(:rock, [(34, 47), (48, 42), (66, 42), (84, 47)]),
]

fn example(label: Label, path: [(Int, Int)]) -> Stroke {
  Stroke {
    label,
    slice: Slice { plane: :top, index: 24 },
    size: 3,
    path: path.map(((column, row)) => Point { column, row }),
  }
}
