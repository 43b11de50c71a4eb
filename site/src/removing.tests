// Removing one stroke, as she meets it on the page.
import test_tabs { css, role }
import ./examples { example_strokes }
import ./lab_steps {
  brief_notices, dab_bone_2, differences_shown, drag_rock_across_skull, drag_through, locked_bones,
  open_page, open_phone, paint_on, point_at_cell, positions, press, reload, remove_at,
  saved_strokes, scores_in_view, settle, stage, tally, volumes,
}

with test_tabs

const removed_rock = "Removed the Rock stroke on Top slice 25."
const no_paint = "That cell has no hand paint, so there's no stroke to remove."

test "a stroke from before a reload can be removed, as one step that's saved" {
  set_time_limit(120s)
  tab = open_page()
  drag_rock_across_skull(tab)
  dab_bone_2(tab)
  reload(tab)
  before = saved_strokes(tab)
  expect volumes(tab)[..2] == ["12,858 mm³", "3,776 mm³"]
  tab.click(role(:button, "Remove a stroke"))
  drag_through(tab, :top, [(52, 8)])
  expect brief_notices(tab) == [removed_rock] and saved_strokes(tab) == before[..2] + before[3..]
  expect volumes(tab)[..2] == ["13,366 mm³", "3,776 mm³"]
  expect differences_shown(tab) == ["+508", "", "", "", ""]
  expect tab.is_visible("Paint next: Top slice 30")
  expect tab.has_text(css(".next-step"), "It has 470 cells in doubt")

  press(tab, "Undo")
  expect volumes(tab)[0] == "12,858 mm³" and differences_shown(tab)[0] == "−508"
  expect saved_strokes(tab) == before and tab.is_disabled("Undo")
  press(tab, "Redo")
  reload(tab)
  expect tally(tab) == "17,142 bone + 314,634 rock + 0 unlabeled = 331,776 cells"
}

test "a click or Enter in a view that crosses a stroke removes all of it" {
  set_time_limit(120s)
  tab = open_page()
  drag_rock_across_skull(tab)
  tab.type("Front slice", "9")
  tab.press("x")
  match each("front", "side", "enter") {
    "front" => drag_through(tab, :front, [(52, 24)])
    "side" => {
      tab.type("Side slice", "53")
      drag_through(tab, :side, [(8, 24)])
    }
    else => {
      tab.type("Side slice", "53")
      tab.press_in(stage(:front), "enter")
      settle()
    }
  }

  expect brief_notices(tab) == [removed_rock] and volumes(tab)[0] == "13,366 mm³"
  expect saved_strokes(tab) == example_strokes
}

test "where two strokes lie, the top one goes first, and uncovers the other" {
  set_time_limit(120s)
  tab = open_page()
  drag_rock_across_skull(tab)
  remove_at(tab, 52, 16)
  expect paint_on(tab, :top, 52, 16) == :bone_1 and volumes(tab)[0] == "13,366 mm³"
  remove_at(tab, 52, 16)
  expect brief_notices(tab) == ["Removed the Bone 1 stroke on Top slice 25."]
  expect tally(tab) == "0 bone + 331,776 rock + 0 unlabeled = 331,776 cells"
  for _ in 0..2 { press(tab, "Undo") }
  expect volumes(tab)[0] == "12,858 mm³"
}

test "the eraser's stroke can't be picked, and outlasts the one that it erased" {
  set_time_limit(120s)
  tab = open_page()
  drag_rock_across_skull(tab)
  tab.press("e")
  drag_through(tab, :top, [(52, 16)])
  before = saved_strokes(tab)
  remove_at(tab, 52, 16)
  expect brief_notices(tab) == [no_paint] and saved_strokes(tab) == before
  expect volumes(tab)[0] == "12,877 mm³"
  remove_at(tab, 52, 8)
  expect volumes(tab)[0] == "13,366 mm³" and paint_on(tab, :top, 52, 16) == :unlabeled
  press(tab, "Clear all strokes")
  expect tab.is_visible("Clear the 3 strokes on specimen 1?")
}

test "one stroke of the tutor's twelfth lesson can go, which frees the fang" {
  set_time_limit(180s)
  tab = open_page()
  for _ in 0..12 { press(tab, "Paint it for me") }
  tab.click("Check my work")
  expect saved_strokes(tab).size == 56 and volumes(tab)[3] == "462 mm³"
  expect tab.texts(css(".scores li")).has("upper fang Bone 4 76%")
  tab.type("Top slice", "18")
  remove_at(tab, 16, 37)
  expect saved_strokes(tab).size == 55
  expect volumes(tab)[0] == "12,886 mm³" and volumes(tab)[3] == "292 mm³"
  expect differences_shown(tab) == ["+164", "", "", "−170", ""]
  expect tab.texts(css(".scores li")).has("upper fang Bone 4 92%")
}

test "a cell with only a grown label removes nothing, however wide the brush is" {
  set_time_limit(120s)
  tab = open_page()
  (before, side) = (tally(tab), tab.bounding_box(stage(:side)))
  tab.type("Brush", "9")
  for (column, row) in [(5, 5), (60, 13), (5, 5)] { remove_at(tab, column, row) }
  expect tally(tab) == before and tab.is_disabled("Undo") and brief_notices(tab) == [no_paint]
  expect tab.count(css("circle.brush")) == 0

  tab.press("r")
  for (column, row) in [(0, 47), (36, 47), (71, 47)] {
    point_at_cell(tab, :side, column, row)
    tab.pointer_down()
    tab.pointer_up()
    expect paint_on(tab, :side, column, row) == :rock and brief_notices(tab) == [no_paint]
  }

  expect tab.bounding_box(stage(:side)) == side
  settle()
  press(tab, "Check my work")
  expect scores_in_view(tab, 800) == 5
}

test "a drag counts only where it began" {
  set_time_limit(120s)
  tab = open_page()
  tab.press("x")
  drag_through(tab, :top, [(5, 5), (52, 16)])
  expect tab.is_disabled("Undo")
  drag_through(tab, :top, [(48, 42), (52, 16), (61, 17)])
  expect saved_strokes(tab) == example_strokes[..1] and positions(tab) == ["25", "37", "49"]
}

test "whatever drops a half-made stroke drops a removal too" {
  set_time_limit(120s)
  tab = open_page()
  dab_bone_2(tab)
  tab.press("x")
  for key in ["escape", "ctrl+z"] {
    point_at_cell(tab, :top, 52, 16)
    tab.pointer_down()
    tab.press(key)
    tab.pointer_up()
  }

  tab.finger_down(stage(:top), 52.5, 16.5)
  tab.cancel_touch()
  point_at_cell(tab, :top, 52, 16)
  tab.right_click(stage(:top))
  expect saved_strokes(tab).size == 3 and brief_notices(tab) == []
}

test "a stroke that a locked bone needs stays until the bone is unlocked" {
  set_time_limit(120s)
  tab = open_page()
  drag_rock_across_skull(tab)
  dab_bone_2(tab)
  press(tab, "Lock Bone 1")

  // The example is the bone's only paint, and the drag covers some of that.
  for (column, row) in [(61, 17), (52, 8)] {
    remove_at(tab, column, row)
    expect brief_notices(tab) == ["Bone 1 is locked, and needs that stroke. Unlock it first."]
  }

  remove_at(tab, 19, 60)
  reload(tab)
  expect locked_bones(tab) == [:bone_1] and volumes(tab)[..2] == ["12,858 mm³", "not painted"]
  press(tab, "Unlock Bone 1")
  remove_at(tab, 52, 8)
  expect volumes(tab)[0] == "13,366 mm³"
}

test "on a phone, the tool is beside the eraser, a tap removes, and Help explains it" {
  set_time_limit(120s)
  tab = open_phone(320, 740)
  tool = role(:button, "Remove a stroke")
  (eraser, beside) = (tab.bounding_box(role(:button, "Eraser")), tab.bounding_box(tool))
  expect beside.y == eraser.y and not tab.overflows_horizontally(css(".toolbar"))
  tab.tap(tool)
  tab.finger_down(stage(:top), 48.5, 42.5)
  tab.finger_up()
  expect saved_strokes(tab) == example_strokes[..1]
  press(tab, "Help")
  expect tab.has_text(css("dialog"), "pick Remove a stroke and click or tap its paint")
}
