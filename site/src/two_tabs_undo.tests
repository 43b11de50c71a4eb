// A stroke that Undo brings back and that isn't saved yet, when another tab gets in first.
import test_tabs { BrowserTab }
import ./drawer { Drawer }
import ./fake_drawer { FakeDrawer, in_drawer }
import ./lab_steps {
  brief_notices, dab_bone_2, dab_rock, drag_rock_across_skull, drag_through, locked_bones, notices,
  open_lab, open_page, paint_on, press, remove_at, saved_columns, saved_strokes, volumes,
}

with test_tabs

// Gives a second tab, which has room to save and hasn't seen the Undo.
fn undo_without_room(tab: BrowserTab) -> BrowserTab {
  other = open_page()
  tab.set_storage_full(true)
  press(tab, "Undo")
  tab.set_storage_full(false)
  other
}

fn speaks_of_a_lock(tab: BrowserTab) -> Bool {
  (brief_notices(tab) + notices(tab)).any(notice => notice.contains("lock"))
}

test "the Undo of a removal that had no room keeps its order, and spares another tab's stroke" {
  set_time_limit(120s)
  tab = open_lab()
  for at in [10, 20] { drag_through(tab, :top, [(at, at)]) }
  remove_at(tab, 10, 10)
  other = open_page()
  tab.set_storage_full(true)
  press(tab, "Undo")
  tab.set_storage_full(false)
  drag_through(other, :top, [(30, 30)])
  expect saved_columns(tab, 1) == [10, 20, 30] and notices(tab) == [] and tab.is_disabled("Undo")
}

test "a locked bone's own stroke comes back" {
  set_time_limit(120s)
  tab = open_page()
  drag_through(tab, :top, [(66, 19)])
  press(tab, "Lock Bone 1")
  remove_at(tab, 52, 16)
  dab_rock(undo_without_room(tab), 5, 5)
  expect saved_columns(tab, 1) == [44, 34, 66, 5] and not speaks_of_a_lock(tab)
  press(tab, "Unlock Bone 1")
  expect volumes(tab)[0] == "13,366 mm³"
}

test "a stroke that lay under a locked bone's paint comes back whole" {
  set_time_limit(120s)
  tab = open_page()
  drag_rock_across_skull(tab)
  tab.click("Bone 1")
  tab.type("Brush", "9")
  drag_through(tab, :top, [(52, 16)])
  press(tab, "Lock Bone 1")
  remove_at(tab, 52, 8)
  dab_rock(undo_without_room(tab), 90, 68)
  expect saved_strokes(tab).map(stroke => stroke.skipped.size) == [0, 0, 0, 0, 0]
  expect not speaks_of_a_lock(tab)
  press(tab, "Unlock Bone 1")
  remove_at(tab, 52, 16)
  expect paint_on(tab, :top, 52, 16) == :rock and volumes(tab)[0] == "12,858 mm³"
}

test "a stroke that would now spoil a lock obeys it, and she's told" {
  set_time_limit(120s)
  tab = open_page()
  drag_rock_across_skull(tab)
  dab_bone_2(tab)
  remove_at(tab, 52, 8)
  press(undo_without_room(tab), "Lock Bone 1")
  expect saved_columns(tab, 1) == [44, 34, 52, 19] and locked_bones(tab) == [:bone_1]
  expect volumes(tab)[0] == "13,366 mm³" and speaks_of_a_lock(tab)
  expect brief_notices(tab) == ["Bone 1 is locked, so those cells were skipped."]
  press(tab, "Unlock Bone 1")
  expect volumes(tab)[0] == "13,314 mm³"
}

test "her latest stroke comes back whole too, under the other tab's work" {
  set_time_limit(120s)
  tab = open_page()
  drag_through(tab, :top, [(66, 19)])
  press(tab, "Lock Bone 1")
  remove_at(tab, 66, 19)
  dab_rock(undo_without_room(tab), 5, 5)
  expect saved_columns(tab, 1) == [44, 34, 66, 5] and not speaks_of_a_lock(tab)
}

test "so does a stroke whose Undo meets a change that she hadn't heard of"
    with Drawer = FakeDrawer {} {
  set_time_limit(120s)
  tab = open_page()
  dab_bone_2(tab)
  remove_at(tab, 19, 60)
  dab_rock(open_page(), 19, 60)
  press(tab, "Undo")
  expect in_drawer()[2..].map(stroke => stroke.label) == [:bone_2, :rock]
}

test "the strokes of a Clear that's undone come back under the other tab's" {
  set_time_limit(120s)
  tab = open_page()
  for button in ["Clear all strokes", "Clear"] { press(tab, button) }
  other = undo_without_room(tab)
  drag_rock_across_skull(other)
  expect saved_columns(tab, 1) == [44, 34, 52]
  for either in [tab, other] {
    expect volumes(either)[0] == "12,858 mm³" and notices(either) + brief_notices(either) == []
  }
}

test "an unsaved dab is still new after Undo, unless its removal left nothing to save" {
  set_time_limit(120s)
  has_more_to_save = each(false, true)
  (tab, other) = (open_page(), open_page())
  tab.set_storage_full(true)
  if has_more_to_save { dab_rock(tab, 5, 5) }
  dab_bone_2(tab)
  remove_at(tab, 19, 60)
  press(tab, "Undo")
  tab.set_storage_full(false)
  dab_rock(other, 19, 60)
  saved = saved_strokes(tab)[2..].map(stroke => (stroke.label, stroke.path[0].column))
  if has_more_to_save {
    expect saved == [(:rock, 19), (:rock, 5), (:bone_2, 19)]
    expect paint_on(tab, :top, 19, 60) == :bone_2 and volumes(tab)[1] == "3,776 mm³"
  } else {
    expect saved == [(:bone_2, 19), (:rock, 19)]
    expect paint_on(tab, :top, 19, 60) == :rock and volumes(tab)[1] == "not painted"
  }
}
