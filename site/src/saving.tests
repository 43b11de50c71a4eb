// Saving in one tab, with room and without. What two tabs do is in the two_tabs files.
import json
import test_tabs { css, wait }
import ./drawer { Drawer, Saved }
import ./examples { example_strokes }
import ./fake_drawer { FakeDrawer, in_drawer, save_unheard }
import ./lab_steps {
  dab_at, drag_through, no_room, notices, open_lab, open_page, paint_on, press, reload,
  saved_columns, saved_strokes, turn_to,
}
import ./slices { Point }
import ./strokes { Stroke }

with test_tabs

test "she's told that a stroke isn't saved until it is, and asked before she leaves it" {
  set_time_limit(120s)
  tab = open_lab()
  tab.set_storage_full(true)
  drag_through(tab, :top, [(10, 10)])
  expect notices(tab) == ["{no_room} Try again"]
  turn_to(tab, "Next")
  expect notices(tab) == ["{no_room} Try again"]
  expect not tab.has_text(css("body"), "couldn't be saved on this device")
  tab.set_storage_full(false)
  press(tab, "Try again")
  expect notices(tab) == [] and saved_columns(tab, 1) == [10]
  reload(tab)
  expect tab.browser_messages() == []

  tab.set_storage_full(true)
  drag_through(tab, :top, [(20, 20)])
  tab.reload()
  expect tab.browser_messages() == ["Leave site?"]
}

test "strokes that the browser won't open aren't written over" with Drawer = FakeDrawer {} {
  set_time_limit(120s)
  tab = open_lab()
  save_unheard(example_strokes[1])
  Drawer.get.answer_next(:refused)
  drag_through(tab, :top, [(10, 10)])
  expect tab.is_visible("The browser won't open specimen 1's strokes, or save new ones.")
  expect in_drawer() == [example_strokes[1]]
  drag_through(tab, :top, [(20, 20)])
  expect in_drawer().map(stroke => stroke.path[0].column) == [34, 10, 20] and notices(tab) == []
}

test "what she does while a save is under way is saved after it"
    with Drawer = FakeDrawer { is_stalled: true } {
  set_time_limit(120s)
  tab = open_lab()
  for column in [10, 20, 30] { dab_at(tab, column) }
  tab.click("Undo")
  dab_at(tab, 40)
  tab.click("Next specimen")
  expect in_drawer() == []
  Drawer.is_stalled = false
  wait(10s)
  expect in_drawer().map(stroke => stroke.path[0].column) == [10, 20, 40]
}

test "there's room for 200 specimens of 100 strokes, and one more stroke" {
  set_time_limit(180s)
  strokes = List.filled_by(100, i => Stroke {
    ..example_strokes[1],
    path: List.filled_by(30, j => Point { column: 40 + j, row: 20 + i / 2 }),
  })

  tab = open_lab()
  text = json.encode(Saved { strokes })
  for specimen in 1..=200 { tab.store_file("strokes/{specimen}", text) }
  reload(tab)
  drag_through(tab, :top, [(10, 10)])
  expect notices(tab) == []
  reload(tab)
  expect paint_on(tab, :top, 10, 10) == :bone_1 and paint_on(tab, :top, 50, 50) == :rock
  expect saved_strokes(tab)[..100] == strokes and saved_strokes(tab, 200) == strokes
}

test "locks and unlocks don't pile up in the file" {
  set_time_limit(180s)
  tab = open_page()
  for _ in 0..3 {
    for verb in ["Lock", "Unlock"] { press(tab, "{verb} Bone 1") }
  }

  expect tab.stored_file("strokes/1")?.text() == json.encode(Saved { strokes: example_strokes })
}
