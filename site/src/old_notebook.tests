import ./labels { Label }
import ./slices { Point, Slice }
import ./strokes { BrushSize }

type Few = Int where 0 <= it <= 3
type Sound = List<List<OldStroke>> where it.size == 3

// The pages that wrote this text had no locks, so their strokes had nothing to skip.
data OldStroke is Json { label: Label, slice: Slice, size: BrushSize, path: List<Point> }

fn as_read(saved: [OldStroke]) -> Found {
  :sound(saved.map(it => Stroke { label: it.label, slice: it.slice, size: it.size, path: it.path }))
}

const numbers: List<Specimen> = [1, 2, 999]

const junk = [
  "",
  "0",
  "30",
  "[",
  "]",
  "]]",
  "}",
  "\{",
  `"`,
  ",",
  " ",
  "null",
  "é",
  "[1,",
  "[2,[]],",
]

fn opened(text: Str, specimen: Specimen) -> Found { strokes_on(specimen, text, none) }

fn written(lists: [Text]) -> Text {
  entries = List.filled_by(lists.size, i => "[{numbers[i]},{lists[i]}]")
  `{"strokes":[` + entries.join(",") + "]}"
}

test "no damage to one specimen's strokes changes another's" (
  sound: Sound,
  which: u8,
  at: u16,
  cut: Few,
  added: u8,
) {
  var lists = sound.map(strokes => json.encode(strokes))
  hit = Int(which) % 3
  whole = copy lists[hit]
  from = Int(at) % whole.size
  lists[hit] = whole[..from] + junk[Int(added) % junk.size] + whole[min(from + cut, whole.size)..]
  for i, specimen in numbers {
    if i != hit { expect opened(written(lists), specimen) == as_read(sound[i]) }
  }
}

const one = json.encode(example_strokes[..1])
const other = json.encode(example_strokes[1..])

test "sound strokes open as they were saved, with or without spaces" (sound: Sound) {
  packed_text = written(sound.map(strokes => json.encode(strokes)))
  for text in [packed_text, json.pretty(packed_text)] {
    expect not has_stray_damage(text) and opened(text, 3) == :sound([])
    for i, specimen in numbers { expect opened(text, specimen) == as_read(sound[i]) }
  }
}

test "damage that looks like another specimen's entry doesn't take its place" {
  expect opened(written(["[2," + one, other, "[]"]), 2) == :sound(example_strokes[1..])
}

test "wherever a byte is lost, at most one specimen changes, and she's told" {
  text = written([one, other, one])
  for at in 0..text.size {
    damaged = text[..at] + text[at + 1..]
    changed = numbers.filter(specimen => opened(damaged, specimen) != opened(text, specimen))
    expect changed.size <= 1

    // With a digit gone, the text may be a sound one with other numbers in it.
    if not text[at].is_digit() {
      expect has_stray_damage(damaged) or changed.any(it => opened(damaged, it) == :damaged)
    }
  }
}

test "wherever the text is cut off, she's told, and the specimens before the cut open" {
  text = written([one, other, one])
  second = text.find_bytes(",[2,") else panic("there's a second entry")
  for size in 0..text.size {
    expect has_stray_damage(text[..size])
    if size >= second { expect opened(text[..size], 1) == opened(text, 1) }
  }
}

test "a specimen's own damage isn't stray, but a wrong number is" {
  text = written([one, other.replace(`"size":3`, `"size":30`), one])
  expect opened(text, 2) == :damaged and not has_stray_damage(text)
  expect has_stray_damage(text.replace("[999,", "[1000,"))
  expect has_stray_damage(text.replace("[999,", "[1,"))
  expect not has_stray_damage(`{}`) and not has_stray_damage(written([]))
}

test "the example strokes are only for a newcomer" {
  expect strokes_on(1, none, none) == :sound(example_strokes)
  expect strokes_on(2, none, none) == :sound([])
  for text in [`{}`, "[oops", written(["[]"])] { expect opened(text, 1) == :sound([]) }
}

test "work that an earlier page set aside comes back, unless she has painted or cleared since" {
  unread = written([one, other, "[oops]"])
  afresh = json.encode(example_strokes)
  expect strokes_on(1, written([afresh]), unread) == :sound(example_strokes[..1])
  expect strokes_on(2, written([afresh]), unread) == :sound(example_strokes[1..])
  expect strokes_on(999, written([afresh]), unread) == :sound([])
  expect strokes_on(1, written([other, "[]"]), unread) == :sound(example_strokes[1..])
  expect strokes_on(2, written([other, "[]"]), unread) == :sound([])
}
