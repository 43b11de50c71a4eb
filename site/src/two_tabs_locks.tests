// Locks, when two tabs have one specimen open. Writes to a fake drawer aren't heard, so a tab that
// has one learns of the other's when it saves.
import test_tabs { wait }
import ./drawer { Drawer }
import ./examples { example_strokes }
import ./fake_drawer { FakeDrawer, in_drawer }
import ./lab_steps {
  brief_notices, drag_rock_across_skull, drag_through, locked_bones, no_room, notices, open_page,
  press, reload, saved_strokes, turn_to, volumes,
}

with test_tabs

test "a stroke that goes after another tab's lock obeys it" with Drawer = FakeDrawer {} {
  set_time_limit(120s)
  (tab, other) = (open_page(), open_page())
  press(tab, "Lock Bone 1")
  expect locked_bones(other) == []
  drag_rock_across_skull(other)
  expect brief_notices(other) == ["Bone 1 is locked, so those cells were skipped."]
  reload(tab)
  for either in [tab, other] {
    expect locked_bones(either) == [:bone_1] and volumes(either)[0] == "13,366 mm³"
    expect notices(either) == []
  }

  press(other, "Unlock Bone 1")
  expect volumes(other)[0] == "13,314 mm³"

  // Undo takes back her unlock and her stroke, and stops at the other tab's lock.
  for _ in 0..2 { press(other, "Undo") }
  expect locked_bones(other) == [:bone_1] and in_drawer() == example_strokes
  expect other.is_disabled("Undo")
}

test "a stroke that another tab's lock leaves with nothing isn't kept" with Drawer = FakeDrawer {} {
  set_time_limit(120s)
  (tab, other) = (open_page(), open_page())
  press(tab, "Lock Bone 1")
  drag_through(other, :top, [(5, 5)])
  expect brief_notices(other) == ["Bone 1 is locked, so its brush paints nothing."]
  expect in_drawer() == example_strokes and other.is_disabled("Undo")
}

test "one notice tells of all that another tab's lock did to her unsaved strokes"
    with Drawer = FakeDrawer {} {
  set_time_limit(120s)
  (tab, other) = (open_page(), open_page())
  Drawer.put.answer_next(:refused)
  drag_through(other, :top, [(5, 5)])
  press(tab, "Lock Bone 1")
  drag_rock_across_skull(other)
  expect brief_notices(other) == [
    "Bone 1 is locked, so its brush paints nothing. Bone 1 is locked, so those cells were skipped.",
  ]
}

fn dropped(deed: Str) -> Text {
  "Another tab changed specimen 1 first, so your {deed} of Bone 1 was dropped."
}

test "a lock or an unlock is dropped if another tab got in first, and she's told"
    with Drawer = FakeDrawer {} {
  set_time_limit(120s)
  (tab, other) = (open_page(), open_page())
  drag_rock_across_skull(other)
  press(tab, "Lock Bone 1")
  expect notices(tab) == [dropped("lock")] and tab.is_disabled("Undo")
  for either in [tab, other] {
    expect locked_bones(either) == [] and volumes(either)[0] == "12,858 mm³"
  }

  press(other, "Lock Bone 1")
  reload(tab)
  drag_through(other, :top, [(5, 5)])
  press(tab, "Unlock Bone 1")
  expect notices(tab) == [dropped("unlock")] and locked_bones(tab) == [:bone_1]
}

test "two tabs that lock and paint at the same moment keep both, and the stroke obeys"
    with Drawer = FakeDrawer { is_stalled: true } {
  set_time_limit(120s)
  (tab, other) = (open_page(), open_page())
  other.click("Rock")
  tab.click("Lock Bone 1")
  drag_through(other, :top, [(52, 5), (52, 30)])
  Drawer.is_stalled = false
  wait(10s)
  expect in_drawer().map(stroke => stroke.skipped.size) == [0, 0, 29]
  expect locked_bones(other) == [:bone_1] and notices(tab) == []
}

test "other tabs follow a lock, and one that has no room is kept until there is" {
  set_time_limit(120s)
  (tab, other) = (open_page(), open_page())
  tab.set_storage_full(true)
  press(tab, "Lock Bone 1")
  expect notices(tab) == ["{no_room.replace("strokes", "strokes and locks")} Try again"]
  expect locked_bones(tab) == [:bone_1] and locked_bones(other) == []
  tab.set_storage_full(false)
  press(tab, "Try again")
  expect notices(tab) == [] and locked_bones(other) == [:bone_1]
  press(other, "Unlock Bone 1")
  expect notices(tab) == [] and locked_bones(tab) == [] and tab.is_disabled("Undo")
}

test "an unsaved stroke on a specimen that she has left obeys a lock, and the notice names it" {
  set_time_limit(120s)
  (tab, other) = (open_page(), open_page())
  tab.set_storage_full(true)
  drag_rock_across_skull(tab)
  turn_to(tab, "Next")
  tab.set_storage_full(false)
  press(other, "Lock Bone 1")
  expect brief_notices(tab) == ["On specimen 1, Bone 1 is locked, so those cells were skipped."]
  expect saved_strokes(tab).map(stroke => stroke.skipped.size) == [0, 0, 29]
  expect volumes(other)[0] == "13,366 mm³"
}
