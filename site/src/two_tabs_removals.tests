// A removal that isn't saved yet, when another tab gets in first.
import test_tabs { wait }
import ./drawer { Drawer }
import ./examples { example_strokes }
import ./fake_drawer { FakeDrawer, in_drawer, save_unheard }
import ./lab_steps {
  dab_bone_2, dab_rock, drag_rock_across_skull, drag_through, notices, open_lab, open_page,
  paint_on, press, remove_at, saved_columns, saved_strokes, volumes,
}

with test_tabs

fn removal_dropped(what: Str) -> Text {
  "Another tab changed specimen 1 first, so your removal of {what} was dropped."
}

const the_drag = "the Rock stroke on Top slice 25"

test "a removal is dropped if another tab got in first, and she's told"
    with Drawer = FakeDrawer {} {
  set_time_limit(120s)
  tab = open_page()
  drag_rock_across_skull(tab)
  other = open_page()
  dab_bone_2(tab)
  remove_at(other, 52, 8)
  expect notices(other) == [removal_dropped(the_drag)] and other.is_disabled("Undo")
  expect in_drawer().size == 4
  for either in [tab, other] { expect volumes(either)[..2] == ["12,858 mm³", "3,776 mm³"] }
}

test "she's told of a dropped Redo of a removal, but not of a dropped Undo of a stroke"
    with Drawer = FakeDrawer {} {
  set_time_limit(120s)
  button = each("Redo", "Undo")
  tab = open_page()
  drag_rock_across_skull(tab)
  remove_at(tab, 52, 8)
  press(tab, "Undo")
  save_unheard(example_strokes[1])
  press(tab, button)
  expect notices(tab) == if button == "Redo" { [removal_dropped(the_drag)] } else { [] }
  expect in_drawer().map(stroke => stroke.path[0].column) == [44, 34, 52, 34]
}

test "the Redo of a Clear counts as a removal only if it takes away just one stroke"
    with Drawer = FakeDrawer {} {
  set_time_limit(120s)
  is_one = each(true, false)
  tab = open_page()
  if is_one { remove_at(tab, 52, 16) }
  for button in ["Clear all strokes", "Clear", "Undo"] { press(tab, button) }
  save_unheard(example_strokes[0])
  press(tab, "Redo")
  expect notices(tab) == if is_one { [removal_dropped(the_drag)] } else { [] }
  expect in_drawer().size == if is_one { 2 } else { 3 }
}

test "of two tabs that remove at the same moment, the later is told, unless it's the same stroke"
    with Drawer = FakeDrawer { is_stalled: true } {
  set_time_limit(120s)
  is_same = each(false, true)
  (tab, other) = (open_page(), open_page())
  remove_at(tab, 52, 16)
  if is_same { remove_at(other, 52, 16) } else { remove_at(other, 48, 42) }
  Drawer.is_stalled = false
  wait(10s)
  expect in_drawer() == example_strokes[1..] and notices(tab) == []
  expect notices(other) == if is_same { [] } else { [removal_dropped(the_drag)] }
}

test "when removals had no room, saved strokes stay, once each, and an unsaved one stays removed" {
  set_time_limit(120s)
  tab = open_lab()
  for at in [10, 20, 30] { drag_through(tab, :top, [(at, at)]) }
  other = open_page()
  tab.set_storage_full(true)
  for at in [40, 50] { drag_through(tab, :top, [(at, at)]) }
  for at in [10, 20, 40] { remove_at(tab, at, at) }
  tab.set_storage_full(false)
  drag_through(other, :top, [(60, 60)])
  expect notices(tab) == [removal_dropped("2 strokes")]
  expect saved_columns(tab, 1) == [10, 20, 30, 60, 50]
}

test "a new dab goes after another tab's work, even if it's just like one that she removed" {
  set_time_limit(120s)
  tab = open_page()
  dab_bone_2(tab)
  dab_rock(tab, 19, 60)
  other = open_page()
  tab.set_storage_full(true)
  for _ in 0..2 { remove_at(tab, 19, 60) }
  dab_bone_2(tab)
  tab.set_storage_full(false)
  dab_rock(other, 5, 5)
  expect saved_columns(tab, 1) == [44, 34, 19, 19, 5, 19]
  expect paint_on(tab, :top, 19, 60) == :bone_2 and volumes(tab)[1] == "3,776 mm³"
  expect notices(tab) == [removal_dropped("2 strokes")]
}

test "so does one that leaves her work looking just as it did when it was saved" {
  set_time_limit(120s)
  tab = open_page()
  dab_bone_2(tab)
  other = open_page()
  tab.set_storage_full(true)
  remove_at(tab, 19, 60)
  dab_bone_2(tab)
  tab.set_storage_full(false)
  dab_rock(other, 19, 60)
  expect saved_strokes(tab)[2..].map(stroke => stroke.label) == [:bone_2, :rock, :bone_2]
  expect notices(tab) == [removal_dropped("the Bone 2 stroke on Top slice 25")]
}
