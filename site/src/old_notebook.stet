// Earlier pages saved every specimen's strokes in one text, as {"strokes":[[1,[…]],[2,[…]]]}. It's
// cut into entries before any is parsed, so that damage to one can't spoil the rest.
import json { Json }
import ./examples { example_strokes }
import ./scan { Specimen }
import ./strokes { Stroke }

data OldNotebook is Json { strokes: Map<Specimen, List<Stroke>> = Map() }

pub type Found = sound(List<Stroke>) | damaged

const digits = ascii_set("0123456789")

// One specimen's part of the text. It's in place if the text before it is what it should be.
data Entry { specimen: Specimen, text: Text, is_in_place: Bool }

// What a specimen has until this page saves it. When an earlier page met damage, it moved its text
// to `unread` and started afresh, so that counts wherever she hasn't painted since.
pub fn strokes_on(specimen: Specimen, latest: Str?, unread: Str?) -> Found {
  text = latest else return :sound(if specimen == 1 { example_strokes } else { [] })
  found = find(text, specimen)
  is_untouched = found is none or found == :sound(example_strokes)
  if is_untouched and find(unread else "", specimen) is some(:sound(strokes)) {
    return :sound(strokes)
  }

  found else :sound([])
}

// Whether there's damage that can't be put down to any one specimen, as when the end is cut off.
pub fn has_stray_damage(text: Str) -> Bool {
  found = entries(text)
  is_whole = packed(text) == `{}` or packed(text) == notebook_of(found.map(entry => entry.text))
  not is_whole or Set.of(found.map(entry => entry.specimen)).size < found.size
}

fn find(text: Str, specimen: Specimen) -> Found? {
  // Damage can look like the start of an entry, so one that's in place comes first.
  own = entries(text).filter(it => it.specimen == specimen).sorted_by(it => not it.is_in_place)
  for entry in own {
    notebook = json.decode_saved<OldNotebook>(notebook_of([entry.text])) catch _ { continue }
    return :sound(notebook.strokes.get(specimen) else continue)
  }

  if own.is_empty() { none } else { :damaged }
}

// An entry starts with a bracket and a number, and ends with two brackets. No stroke has either.
fn entries(spaced: Str) -> List<Entry> {
  text = packed(spaced)
  var starts = List<(Size, Specimen)>()
  for at, byte in text.bytes {
    if byte == '[' and specimen_at(text, at + 1) is some(specimen) { starts.push((at, specimen)) }
  }

  List.filled_by(starts.size, i => {
    (start, specimen) = starts[i]
    rest = text[start..(starts.get(i + 1)?.0 else text.size)]
    Entry {
      specimen,
      text: if rest.find_bytes("]]") is some(end) { rest[..end + 2] } else { rest },
      is_in_place: text[..start].ends_with("],") or text[..start].ends_with(":["),
    }
  })
}

fn specimen_at(text: Str, from: Size) -> Specimen? {
  end = text.bytes.skip(from, digits)
  if text.bytes.get(end) != ',' { return none }
  Specimen.of(try text[from..end].to_int())
}

fn packed(text: Str) -> Text { text.words().list().join("") }

fn notebook_of(entries: [Text]) -> Text { `{"strokes":[` + entries.join(",") + "]}" }
