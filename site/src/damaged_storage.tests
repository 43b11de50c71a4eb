// What the page does when what it has saved can't be read.
import json
import test_tabs
import ./drawer { Drawer, Saved }
import ./fake_drawer { FakeDrawer, in_drawer }
import ./lab_steps {
  drag_through, notices, open_lab, paint_on, reload, tally, turn_to, unreadable, untouched,
}

with test_tabs

test "painting goes on when storage is damaged or full" {
  set_time_limit(120s)
  tab = open_lab()
  tab.store(:local, "notebook", "[oops")
  tab.store(:local, "specimen", "-4")
  reload(tab)
  tab.set_storage_full(true)
  drag_through(tab, :top, [(10, 10)])
  expect tab.is_visible("Specimen 1") and paint_on(tab, :top, 10, 10) == :bone_1
}

test "she's told if her saved strokes can't be read" {
  set_time_limit(120s)
  tab = open_lab()
  drag_through(tab, :top, [(10, 10)])
  saved = tab.stored_file("strokes/1")?.text() else panic("there's a file")
  tab.store_file("strokes/1", saved.replace(`"size":3`, `"size":10`))
  reload(tab)
  expect tab.is_visible(unreadable)
}

test "a damaged file costs only its own specimen, and its text is kept"
    with Drawer = FakeDrawer {} {
  set_time_limit(120s)
  tab = open_lab()
  drag_through(tab, :top, [(10, 10)])
  damaged = json.encode(Saved { strokes: in_drawer() }).replace(`"size":3`, `"size":30`)
  expect Drawer.put("strokes/2", damaged) is :stored
  reload(tab)
  expect notices(tab) == [] and paint_on(tab, :top, 10, 10) == :bone_1
  turn_to(tab, "Next")
  expect tally(tab) == untouched
  expect notices(tab) == ["Specimen 2's saved strokes couldn't be read, so it has started empty."]

  // The damaged file isn't written over until there's room for its copy.
  Drawer.put.answer_next(:refused)
  drag_through(tab, :top, [(20, 20)])
  expect Drawer.get("strokes/2") == :found(damaged.bytes)
  drag_through(tab, :top, [(30, 30)])
  copies = Drawer.put.calls.filter(call => call.args.key.starts_with("unread/2/"))
  expect Drawer.get(copies.last()?.args.key else "") == :found(damaged.bytes)

  reload(tab)
  expect [10, 20, 30].map(at => paint_on(tab, :top, at, at)) == [:unlabeled, :bone_1, :bone_1]
  turn_to(tab, "Previous")
  expect [10, 20, 30].map(at => paint_on(tab, :top, at, at)) == [:bone_1, :unlabeled, :unlabeled]
  expect notices(tab) == []
}
