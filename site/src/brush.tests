import test_tabs
import ./lab_steps { drag_through, open_lab, paint_on, point_at_cell, positions, settle, stage }

with test_tabs

test "a stroke has the chosen label and width, and shows in the views that cross it" {
  set_time_limit(120s)
  tab = open_lab()
  tab.click("Bone 3")
  tab.type("Brush", "5")
  drag_through(tab, :top, [(10, 30), (10, 50)])
  expect [7, 8, 12, 13].map(column => paint_on(tab, :top, column, 40))
    == [:unlabeled, :bone_3, :bone_3, :unlabeled]
  expect [23, 24, 25].map(row => paint_on(tab, :front, 10, row))
    == [:unlabeled, :bone_3, :unlabeled]
}

test "erasing and clearing can be undone and redone" {
  set_time_limit(120s)
  tab = open_lab()
  drag_through(tab, :top, [(10, 10), (30, 10)])
  tab.click("Eraser")
  drag_through(tab, :top, [(20, 10)])
  expect paint_on(tab, :top, 20, 10) == :unlabeled and paint_on(tab, :top, 10, 10) == :bone_1
  tab.click("Clear all strokes")
  expect paint_on(tab, :top, 10, 10) == :unlabeled and tab.is_disabled("Clear all strokes")
  tab.click("Undo")
  tab.click("Undo")
  expect paint_on(tab, :top, 20, 10) == :bone_1
  tab.click("Redo")
  expect paint_on(tab, :top, 20, 10) == :unlabeled and paint_on(tab, :top, 10, 10) == :bone_1
}

test "the right button moves the crosshair and paints nothing" {
  set_time_limit(120s)
  tab = open_lab()
  point_at_cell(tab, :top, 5, 6)
  tab.right_click(stage(:top))
  expect positions(tab) == ["25", "7", "6"] and tab.is_disabled("Undo")
}

test "a stroke ends when the wheel turns to another slice" {
  set_time_limit(120s)
  tab = open_lab()
  point_at_cell(tab, :top, 48, 36)
  tab.pointer_down()
  tab.scroll_by(stage(:top), 0.0, 100.0)
  point_at_cell(tab, :top, 70, 36)
  tab.pointer_up()
  settle()
  expect paint_on(tab, :front, 48, 24) == :bone_1
  expect paint_on(tab, :front, 70, 24) == :unlabeled and paint_on(tab, :front, 70, 25) == :unlabeled
}

test "a second finger is ignored, and an interrupted touch leaves nothing" {
  set_time_limit(120s)
  tab = open_lab()
  tab.finger_down(stage(:top), 10.5, 10.5)
  tab.finger_down(stage(:top), 50.5, 50.5, finger: 2)
  tab.finger_move(stage(:top), 60.5, 50.5, finger: 2)
  tab.finger_move(stage(:top), 20.5, 10.5)
  expect paint_on(tab, :top, 15, 10) == :bone_1 and paint_on(tab, :top, 55, 50) == :unlabeled
  tab.cancel_touch()
  settle()
  expect paint_on(tab, :top, 15, 10) == :unlabeled and tab.is_disabled("Undo")
}

test "a finger that lands on another view doesn't cut the stroke short" {
  set_time_limit(120s)
  tab = open_lab()
  tab.finger_down(stage(:top), 10.5, 10.5)
  tab.finger_down(stage(:front), 50.5, 40.5, finger: 2)
  tab.finger_move(stage(:top), 30.5, 10.5)
  tab.finger_up(finger: 2)
  tab.finger_up()
  expect paint_on(tab, :top, 30, 10) == :bone_1 and paint_on(tab, :front, 50, 40) == :unlabeled
}
