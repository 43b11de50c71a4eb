import json

type Few = Int where 0 <= it <= 3
type Sound = List<List<Stroke>> where it.size == 3

const numbers: List<Specimen> = [1, 2, 999]

const junk = [
  "",
  "0",
  "30",
  "[",
  "]",
  "]]",
  "}",
  "\{",
  `"`,
  ",",
  " ",
  "null",
  "é",
  "[1,",
  "[2,[]],",
]

fn opened(text: Str, specimen: Specimen) -> List<Stroke> {
  (json.try_decode<Notebook>(text) else Notebook.first()).strokes_on(specimen)
}

fn written(lists: [Text]) -> Text {
  entries = List.filled_by(lists.size, i => "[{numbers[i]},{lists[i]}]")
  `{"strokes":[` + entries.join(",") + "]}"
}

test "no damage to one specimen's strokes changes another's" (
  sound: Sound,
  which: u8,
  at: u16,
  cut: Few,
  added: u8,
) {
  var lists = sound.map(strokes => json.encode(strokes))
  hit = Int(which) % 3
  whole = copy lists[hit]
  from = Int(at) % whole.size
  lists[hit] = whole[..from] + junk[Int(added) % junk.size] + whole[min(from + cut, whole.size)..]
  for i, specimen in numbers {
    if i != hit { expect opened(written(lists), specimen) == sound[i] }
  }
}
