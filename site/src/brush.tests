import test_tabs { BrowserTab }
import ./lab_steps {
  drag_through, open_lab, paint_on, point_at_cell, positions, saved_strokes, settle, stage,
}
import ./slices { Plane }

with test_tabs

test "a stroke has the chosen label and width, and shows in the views that cross it" {
  set_time_limit(120s)
  tab = open_lab()
  tab.click("Bone 3")
  tab.type("Brush", "5")
  drag_through(tab, :top, [(10, 30), (10, 50)])
  expect [7, 8, 12, 13].map(column => paint_on(tab, :top, column, 40))
    == [:unlabeled, :bone_3, :bone_3, :unlabeled]
  expect [23, 24, 25].map(row => paint_on(tab, :front, 10, row))
    == [:unlabeled, :bone_3, :unlabeled]
}

test "erasing and clearing can be undone and redone" {
  set_time_limit(120s)
  tab = open_lab()
  drag_through(tab, :top, [(10, 10), (30, 10)])
  tab.click("Eraser")
  drag_through(tab, :top, [(20, 10)])
  expect paint_on(tab, :top, 20, 10) == :unlabeled and paint_on(tab, :top, 10, 10) == :bone_1
  tab.click("Clear all strokes")
  tab.click("Clear")
  expect paint_on(tab, :top, 10, 10) == :unlabeled and tab.is_disabled("Clear all strokes")
  tab.click("Undo")
  tab.click("Undo")
  expect paint_on(tab, :top, 20, 10) == :bone_1
  tab.click("Redo")
  expect paint_on(tab, :top, 20, 10) == :unlabeled and paint_on(tab, :top, 10, 10) == :bone_1
}

test "the right button moves the crosshair and paints nothing" {
  set_time_limit(120s)
  tab = open_lab()
  point_at_cell(tab, :top, 5, 6)
  tab.right_click(stage(:top))
  expect positions(tab) == ["25", "7", "6"] and tab.is_disabled("Undo")
}

test "a stroke ends when the wheel turns to another slice" {
  set_time_limit(120s)
  tab = open_lab()
  point_at_cell(tab, :top, 48, 36)
  tab.pointer_down()
  tab.scroll_by(stage(:top), 0.0, 100.0)
  point_at_cell(tab, :top, 70, 36)
  tab.pointer_up()
  settle()
  expect paint_on(tab, :front, 48, 24) == :bone_1
  expect paint_on(tab, :front, 70, 24) == :unlabeled and paint_on(tab, :front, 70, 25) == :unlabeled
}

test "a second finger is ignored, and an interrupted touch leaves nothing" {
  set_time_limit(120s)
  tab = open_lab()
  tab.finger_down(stage(:top), 10.5, 10.5)
  tab.finger_down(stage(:top), 50.5, 50.5, finger: 2)
  tab.finger_move(stage(:top), 60.5, 50.5, finger: 2)
  tab.finger_move(stage(:top), 20.5, 10.5)
  expect paint_on(tab, :top, 15, 10) == :bone_1 and paint_on(tab, :top, 55, 50) == :unlabeled
  tab.cancel_touch()
  settle()
  expect paint_on(tab, :top, 15, 10) == :unlabeled and tab.is_disabled("Undo")
}

test "a finger that lands on another view doesn't cut the stroke short" {
  set_time_limit(120s)
  tab = open_lab()
  tab.finger_down(stage(:top), 10.5, 10.5)
  tab.finger_down(stage(:front), 50.5, 40.5, finger: 2)
  tab.finger_move(stage(:top), 30.5, 10.5)
  tab.finger_up(finger: 2)
  tab.finger_up()
  expect paint_on(tab, :top, 30, 10) == :bone_1 and paint_on(tab, :front, 50, 40) == :unlabeled
}

// Draws along a row of the top view with one finger, and is interrupted halfway.
fn draw_across(tab: BrowserTab, row: Int, interrupt: fn()) {
  tab.finger_down(stage(:top), 10.5, F64(row) + 0.5)
  tab.finger_move(stage(:top), 18.5, F64(row) + 0.5)
  interrupt()
  tab.finger_move(stage(:top), 26.5, F64(row) + 0.5)
  tab.finger_up()
}

fn drawn_across(row: Int) -> Stroke {
  Stroke {
    label: :bone_1,
    slice: Slice { plane: :top, index: 24 },
    size: 3,
    path: List.filled_by(17, i => Point { column: 10 + i, row }),
  }
}

test "only the first finger's path is saved, wherever a second one goes and whenever it lifts" {
  set_time_limit(120s)
  tab = open_lab()
  tab.type("Reach", "0")
  var expected = List<Stroke>()
  for plane in Plane.all {
    for lifts_first in [true, false] {
      row = 5 * (expected.size + 1)
      draw_across(tab, row, () => {
        tab.finger_down(stage(plane), 50.5, 40.5, finger: 2)
        tab.finger_move(stage(plane), 60.5, 40.5, finger: 2)
        if lifts_first { tab.finger_up(finger: 2) }
      })

      if not lifts_first { tab.finger_up(finger: 2) }
      expected.push(drawn_across(row))
      expect saved_strokes(tab) == expected
    }
  }
}

test "a stroke is saved whole, even if Enter dabs at the crosshair meanwhile" {
  set_time_limit(120s)
  tab = open_lab()
  draw_across(tab, 10, () => tab.press_in(stage(:top), "enter"))
  dab = Stroke { ..drawn_across(10), path: [Point { column: 48, row: 36 }] }
  expect saved_strokes(tab) == [dab, drawn_across(10)]
}

test "a drag that lingers in its last cell isn't taken for the tutor's" {
  set_time_limit(120s)
  tab = open_lab()
  point_at_cell(tab, :top, 10, 10)
  tab.pointer_down()
  for x in [20.2, 20.8] { tab.point_at(stage(:top), x, 10.5) }
  tab.pointer_up()
  settle()
  expect saved_strokes(tab).map(stroke => (stroke.path.size, stroke.is_tutors())) == [(2, false)]
}
