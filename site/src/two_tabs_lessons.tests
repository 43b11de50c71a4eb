// The tutor's lessons, when two tabs have one specimen open.
import test_tabs { BrowserTab, wait }
import ./drawer { Drawer }
import ./fake_drawer { FakeDrawer, in_drawer }
import ./lab_steps {
  brief_notices, dab_bone_2, drag_through, notices, open_page, paint_on, press, remove_at,
  saved_columns, saved_strokes, volumes,
}

with test_tabs

const lesson_dropped = "Another tab changed specimen 1 first, so the tutor's lesson was dropped."

// A newcomer's first lesson is on this slice, and paints this cell with Bone 1.
fn dab_bone_5_on_the_lesson(tab: BrowserTab) {
  tab.type("Top slice", "17")
  tab.click("Bone 5")
  drag_through(tab, :top, [(9, 34)])
}

test "a lesson that had no room is dropped if another tab gets in first, and she's told" {
  set_time_limit(180s)
  is_redone = each(false, true)
  (tab, other) = (open_page(), open_page())
  if is_redone {
    for button in ["Paint it for me", "Undo"] { press(tab, button) }
  }

  tab.set_storage_full(true)
  press(tab, if is_redone { "Redo" } else { "Paint it for me" })
  expect paint_on(tab, :top, 9, 34) == :bone_1
  tab.set_storage_full(false)
  dab_bone_5_on_the_lesson(other)
  expect saved_columns(tab, 1) == [44, 34, 9]
  wait(1m)
  expect notices(tab) == [lesson_dropped] and notices(other) == []
  for either in [tab, other] {
    expect paint_on(either, :top, 9, 34) == :bone_5
    expect volumes(either)[0] == "11,720 mm³" and volumes(either)[4] == "14,570 mm³"
  }
}

test "her own unsaved stroke outlasts a dropped lesson" {
  set_time_limit(120s)
  (tab, other) = (open_page(), open_page())
  tab.set_storage_full(true)
  press(tab, "Paint it for me")
  tab.type("Top slice", "25")
  dab_bone_2(tab)
  tab.set_storage_full(false)
  dab_bone_5_on_the_lesson(other)
  expect saved_columns(tab, 1) == [44, 34, 9, 19] and volumes(tab)[1] == "3,776 mm³"
  expect notices(tab) == [lesson_dropped]
}

test "a lesson is saved once there's room, if no other tab gets in first" {
  set_time_limit(120s)
  (tab, other) = (open_page(), open_page())
  tab.set_storage_full(true)
  press(tab, "Paint it for me")
  tab.set_storage_full(false)
  press(tab, "Try again")
  dab_bone_5_on_the_lesson(other)
  expect saved_strokes(tab).size == 10 and paint_on(tab, :top, 9, 34) == :bone_5
  expect volumes(tab)[4] == "12,429 mm³" and notices(tab) == []
}

test "she's told of a lesson that's dropped for a change that she hadn't heard of"
    with Drawer = FakeDrawer {} {
  set_time_limit(120s)
  (tab, other) = (open_page(), open_page())
  dab_bone_5_on_the_lesson(other)
  press(tab, "Paint it for me")
  expect in_drawer().size == 3 and notices(tab) == [lesson_dropped]
}

test "a stroke that Undo brought back shows through a lesson that another tab saved meanwhile" {
  set_time_limit(120s)
  tab = open_page()
  dab_bone_5_on_the_lesson(tab)
  remove_at(tab, 9, 34)
  other = open_page()
  tab.set_storage_full(true)
  press(tab, "Undo")
  tab.set_storage_full(false)
  press(other, "Paint it for me")
  expect saved_columns(tab, 1)[..4] == [44, 34, 9, 9] and saved_strokes(tab).size == 10
  for either in [tab, other] { expect paint_on(either, :top, 9, 34) == :bone_5 }
}

test "a stroke that she took out of an unsaved lesson and brought back is dropped with it" {
  set_time_limit(120s)
  (tab, other) = (open_page(), open_page())
  tab.set_storage_full(true)
  press(tab, "Paint it for me")
  remove_at(tab, 9, 34)
  expect brief_notices(tab) == ["Removed the Bone 1 stroke on Top slice 17."]
  press(tab, "Undo")
  tab.set_storage_full(false)
  dab_bone_2(other)
  expect saved_columns(tab, 1) == [44, 34, 19] and notices(tab) == [lesson_dropped]
  expect volumes(tab)[..2] == ["13,366 mm³", "3,776 mm³"]
}
