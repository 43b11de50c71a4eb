import test_tabs { BrowserTab, wait }
import ./drawer { Drawer }
import ./fake_drawer { FakeDrawer, in_drawer, save_unheard }
import ./lab_steps {
  brief_notices, dab_bone_2, drag_rock_across_skull, drag_through, locked_bones, no_room, notices,
  open_lab, open_page, paint_on, press, reload, remove_at, saved_columns, saved_strokes, volumes,
}
import ./notebook { example_strokes }

with test_tabs

// Writes to a fake drawer aren't heard, so each of these tabs learns of the other's when it saves.
test "a stroke that goes after another tab's lock obeys it" with Drawer = FakeDrawer {} {
  set_time_limit(120s)
  (tab, other) = (open_page(), open_page())
  press(tab, "Lock Bone 1")
  expect locked_bones(other) == []
  drag_rock_across_skull(other)
  expect brief_notices(other) == ["Bone 1 is locked, so those cells were skipped."]
  reload(tab)
  for either in [tab, other] {
    expect locked_bones(either) == [:bone_1] and volumes(either)[0] == "13,366 mm³"
    expect notices(either) == []
  }

  press(other, "Unlock Bone 1")
  expect volumes(other)[0] == "13,314 mm³"

  // Undo takes back her unlock and her stroke, and stops at the other tab's lock.
  for _ in 0..2 { press(other, "Undo") }
  expect locked_bones(other) == [:bone_1] and in_drawer() == example_strokes
  expect other.is_disabled("Undo")
}

test "a stroke that another tab's lock leaves with nothing isn't kept" with Drawer = FakeDrawer {} {
  set_time_limit(120s)
  (tab, other) = (open_page(), open_page())
  press(tab, "Lock Bone 1")
  drag_through(other, :top, [(5, 5)])
  expect brief_notices(other) == ["Bone 1 is locked, so its brush paints nothing."]
  expect in_drawer() == example_strokes and other.is_disabled("Undo")
}

test "one notice tells of all that another tab's lock did to her unsaved strokes"
    with Drawer = FakeDrawer {} {
  set_time_limit(120s)
  (tab, other) = (open_page(), open_page())
  Drawer.put.answer_next(:refused)
  drag_through(other, :top, [(5, 5)])
  press(tab, "Lock Bone 1")
  drag_rock_across_skull(other)
  expect brief_notices(other) == [
    "Bone 1 is locked, so its brush paints nothing. Bone 1 is locked, so those cells were skipped.",
  ]
}

fn dropped(deed: Str) -> Text {
  "Another tab changed specimen 1 first, so your {deed} of Bone 1 was dropped."
}

test "a lock or an unlock is dropped if another tab got in first, and she's told"
    with Drawer = FakeDrawer {} {
  set_time_limit(120s)
  (tab, other) = (open_page(), open_page())
  drag_rock_across_skull(other)
  press(tab, "Lock Bone 1")
  expect notices(tab) == [dropped("lock")] and tab.is_disabled("Undo")
  for either in [tab, other] {
    expect locked_bones(either) == [] and volumes(either)[0] == "12,858 mm³"
  }

  press(other, "Lock Bone 1")
  reload(tab)
  drag_through(other, :top, [(5, 5)])
  press(tab, "Unlock Bone 1")
  expect notices(tab) == [dropped("unlock")] and locked_bones(tab) == [:bone_1]
}

test "two tabs that lock and paint at the same moment keep both, and the stroke obeys"
    with Drawer = FakeDrawer { is_stalled: true } {
  set_time_limit(120s)
  (tab, other) = (open_page(), open_page())
  other.click("Rock")
  tab.click("Lock Bone 1")
  drag_through(other, :top, [(52, 5), (52, 30)])
  Drawer.is_stalled = false
  wait(10s)
  expect in_drawer().map(stroke => stroke.skipped.size) == [0, 0, 29]
  expect locked_bones(other) == [:bone_1] and notices(tab) == []
}

test "other tabs follow a lock, and one that has no room is kept until there is" {
  set_time_limit(120s)
  (tab, other) = (open_page(), open_page())
  tab.set_storage_full(true)
  press(tab, "Lock Bone 1")
  expect notices(tab) == ["{no_room.replace("strokes", "strokes and locks")} Try again"]
  expect locked_bones(tab) == [:bone_1] and locked_bones(other) == []
  tab.set_storage_full(false)
  press(tab, "Try again")
  expect notices(tab) == [] and locked_bones(other) == [:bone_1]
  press(other, "Unlock Bone 1")
  expect notices(tab) == [] and locked_bones(tab) == [] and tab.is_disabled("Undo")
}

fn removal_dropped(what: Str) -> Text {
  "Another tab changed specimen 1 first, so your removal of {what} was dropped."
}

const the_drag = "the Rock stroke on Top slice 25"

test "a removal is dropped if another tab got in first, and she's told"
    with Drawer = FakeDrawer {} {
  set_time_limit(120s)
  tab = open_page()
  drag_rock_across_skull(tab)
  other = open_page()
  dab_bone_2(tab)
  remove_at(other, 52, 8)
  expect notices(other) == [removal_dropped(the_drag)] and other.is_disabled("Undo")
  expect in_drawer().size == 4
  for either in [tab, other] { expect volumes(either)[..2] == ["12,858 mm³", "3,776 mm³"] }
}

test "she's told of a dropped Redo of a removal, but not of a dropped Undo of a stroke"
    with Drawer = FakeDrawer {} {
  set_time_limit(120s)
  button = each("Redo", "Undo")
  tab = open_page()
  drag_rock_across_skull(tab)
  remove_at(tab, 52, 8)
  press(tab, "Undo")
  save_unheard(example_strokes[1])
  press(tab, button)
  expect notices(tab) == if button == "Redo" { [removal_dropped(the_drag)] } else { [] }
  expect in_drawer().map(stroke => stroke.path[0].column) == [44, 34, 52, 34]
}

test "of two tabs that remove at the same moment, the later is told, unless it's the same stroke"
    with Drawer = FakeDrawer { is_stalled: true } {
  set_time_limit(120s)
  is_same = each(false, true)
  (tab, other) = (open_page(), open_page())
  remove_at(tab, 52, 16)
  if is_same { remove_at(other, 52, 16) } else { remove_at(other, 48, 42) }
  Drawer.is_stalled = false
  wait(10s)
  expect in_drawer() == example_strokes[1..] and notices(tab) == []
  expect notices(other) == if is_same { [] } else { [removal_dropped(the_drag)] }
}

test "when removals had no room, saved strokes stay, once each, and an unsaved one stays removed" {
  set_time_limit(120s)
  tab = open_lab()
  for at in [10, 20, 30] { drag_through(tab, :top, [(at, at)]) }
  other = open_page()
  tab.set_storage_full(true)
  for at in [40, 50] { drag_through(tab, :top, [(at, at)]) }
  for at in [10, 20, 40] { remove_at(tab, at, at) }
  tab.set_storage_full(false)
  drag_through(other, :top, [(60, 60)])
  expect notices(tab) == [removal_dropped("2 strokes")]
  expect saved_columns(tab, 1) == [10, 20, 30, 60, 50]
}

test "the Undo of a removal that had no room keeps its order, and spares another tab's stroke" {
  set_time_limit(120s)
  tab = open_lab()
  for at in [10, 20] { drag_through(tab, :top, [(at, at)]) }
  remove_at(tab, 10, 10)
  other = open_page()
  tab.set_storage_full(true)
  press(tab, "Undo")
  tab.set_storage_full(false)
  drag_through(other, :top, [(30, 30)])
  expect saved_columns(tab, 1) == [10, 20, 30] and notices(tab) == [] and tab.is_disabled("Undo")
}

test "a new dab goes after another tab's work, even if it's just like one that she removed" {
  set_time_limit(120s)
  tab = open_page()
  dab_bone_2(tab)
  tab.click("Rock")
  drag_through(tab, :top, [(19, 60)])
  other = open_page()
  tab.set_storage_full(true)
  for _ in 0..2 { remove_at(tab, 19, 60) }
  dab_bone_2(tab)
  tab.set_storage_full(false)
  other.click("Rock")
  drag_through(other, :top, [(5, 5)])
  expect saved_columns(tab, 1) == [44, 34, 19, 19, 5, 19]
  expect paint_on(tab, :top, 19, 60) == :bone_2 and volumes(tab)[1] == "3,776 mm³"
  expect notices(tab) == [removal_dropped("2 strokes")]
}

test "so does one that leaves her work looking just as it did when it was saved" {
  set_time_limit(120s)
  tab = open_page()
  dab_bone_2(tab)
  other = open_page()
  tab.set_storage_full(true)
  remove_at(tab, 19, 60)
  dab_bone_2(tab)
  tab.set_storage_full(false)
  other.click("Rock")
  drag_through(other, :top, [(19, 60)])
  expect saved_strokes(tab)[2..].map(stroke => stroke.label) == [:bone_2, :rock, :bone_2]
  expect notices(tab) == [removal_dropped("the Bone 2 stroke on Top slice 25")]
}

const lesson_dropped = "Another tab changed specimen 1 first, so the tutor's lesson was dropped."

// A newcomer's first lesson is on this slice, and paints this cell with Bone 1.
fn dab_bone_5_on_the_lesson(tab: BrowserTab) {
  tab.type("Top slice", "17")
  tab.click("Bone 5")
  drag_through(tab, :top, [(9, 34)])
}

test "a lesson that had no room is dropped if another tab gets in first, and she's told" {
  set_time_limit(180s)
  is_redone = each(false, true)
  (tab, other) = (open_page(), open_page())
  if is_redone {
    for button in ["Paint it for me", "Undo"] { press(tab, button) }
  }

  tab.set_storage_full(true)
  press(tab, if is_redone { "Redo" } else { "Paint it for me" })
  expect paint_on(tab, :top, 9, 34) == :bone_1
  tab.set_storage_full(false)
  dab_bone_5_on_the_lesson(other)
  expect saved_columns(tab, 1) == [44, 34, 9]
  wait(1m)
  expect notices(tab) == [lesson_dropped] and notices(other) == []
  for either in [tab, other] {
    expect paint_on(either, :top, 9, 34) == :bone_5
    expect volumes(either)[0] == "11,720 mm³" and volumes(either)[4] == "14,570 mm³"
  }
}

test "her own unsaved stroke outlasts a dropped lesson" {
  set_time_limit(120s)
  (tab, other) = (open_page(), open_page())
  tab.set_storage_full(true)
  press(tab, "Paint it for me")
  tab.type("Top slice", "25")
  dab_bone_2(tab)
  tab.set_storage_full(false)
  dab_bone_5_on_the_lesson(other)
  expect saved_columns(tab, 1) == [44, 34, 9, 19] and volumes(tab)[1] == "3,776 mm³"
  expect notices(tab) == [lesson_dropped]
}

test "a lesson is saved once there's room, if no other tab gets in first" {
  set_time_limit(120s)
  (tab, other) = (open_page(), open_page())
  tab.set_storage_full(true)
  press(tab, "Paint it for me")
  tab.set_storage_full(false)
  press(tab, "Try again")
  dab_bone_5_on_the_lesson(other)
  expect saved_strokes(tab).size == 10 and paint_on(tab, :top, 9, 34) == :bone_5
  expect volumes(tab)[4] == "12,429 mm³" and notices(tab) == []
}

test "she's told of a lesson that's dropped for a change that she hadn't heard of"
    with Drawer = FakeDrawer {} {
  set_time_limit(120s)
  (tab, other) = (open_page(), open_page())
  dab_bone_5_on_the_lesson(other)
  press(tab, "Paint it for me")
  expect in_drawer().size == 3 and notices(tab) == [lesson_dropped]
}

test "a stroke that Undo brought back shows through a lesson that another tab saved meanwhile" {
  set_time_limit(120s)
  tab = open_page()
  dab_bone_5_on_the_lesson(tab)
  remove_at(tab, 9, 34)
  other = open_page()
  tab.set_storage_full(true)
  press(tab, "Undo")
  tab.set_storage_full(false)
  press(other, "Paint it for me")
  expect saved_columns(tab, 1)[..4] == [44, 34, 9, 9] and saved_strokes(tab).size == 10
  for either in [tab, other] { expect paint_on(either, :top, 9, 34) == :bone_5 }
}
