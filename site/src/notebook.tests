type Deed = paint | undo | clear | save | fail_to_save
data Step { is_first_tab: Bool, is_first_specimen: Bool, deed: Deed }

fn dab(number: Int) -> Stroke { example(:rock, [(number, 0)]) }

// Takes in what's stored and then writes, as the page does under its lock.
fn exchange(edit tab: Notebook, specimen: Specimen, edit stored: List<Stroke>, has_room: Bool) {
  _ = tab.take_in(specimen, stored)
  if has_room { stored = tab.strokes_on(specimen) }
  tab.settle(specimen, if has_room { some(copy stored) } else { none })
}

test "a stroke ends up saved once, on its specimen, unless someone saw it and took it back" (
  steps: List<Step>,
) {
  var tabs = [Notebook(), Notebook()], stored: [List<Stroke>; 2] = [[], []]
  var made: [List<Stroke>; 2] = [[], []], taken_back = List<Stroke>()
  for number, step in steps {
    (who, at) = (Int(step.is_first_tab), Int(step.is_first_specimen))
    seen = copy tabs[who].strokes_on(at + 1)
    match step.deed {
      :paint => {
        _ = tabs[who].add(at + 1, dab(number))
        made[at].push(dab(number))
      }
      :undo | :clear => {
        left = if step.deed == :undo { max(seen.size - 1, 0) } else { 0 }
        expect tabs[who].replace(at + 1, seen, seen[..left])
        taken_back.extend(seen[left..])
      }
      :save | :fail_to_save => exchange(edit tabs[who], at + 1, edit stored[at], step.deed == :save)
    }
  }

  for at in 0..2 {
    for edit tab in tabs { exchange(edit tab, at + 1, edit stored[at], true) }
    expect made[at].all(stroke => stored[at].has(stroke) or taken_back.has(stroke))
    expect stored[at].all(
      stroke => made[at].has(stroke) and stored[at].count(it => it == stroke) == 1
    )
  }

  expect tabs.all(tab => tab.unsaved().is_empty())
}

test "after a failed save, a lesson goes after another tab's strokes, and an undone dab doesn't" {
  var tab = Notebook(), stored: List<Stroke> = [dab(1)]
  exchange(edit tab, 1, edit stored, false)
  for number in [2, 2] { _ = tab.add(1, dab(number)) }
  expect tab.replace(1, [dab(1), dab(2), dab(2)], [dab(1), dab(2)])
  expect tab.replace(1, [dab(1), dab(2)], [dab(1), dab(2), dab(3)])
  exchange(edit tab, 1, edit stored, false)
  stored.push(dab(4))
  exchange(edit tab, 1, edit stored, true)
  expect stored == [dab(1), dab(4), dab(2), dab(3)]
}
