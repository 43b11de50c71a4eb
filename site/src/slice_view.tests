import test_tabs { css, role }
import ./block { Spot }
import ./lab_steps {
  color_of_cell, drag_through, open_lab, paint_on, paint_skull_and_rock, point_at_cell, positions,
  saved_strokes, settle, stage,
}
import ./scan { Scan }
import ./slices { Point }

with test_tabs

test "pointing in one view moves the other two" {
  set_time_limit(120s)
  tab = open_lab()
  expect positions(tab) == ["25", "37", "49"]
  tab.click("Move the crosshair")
  point_at_cell(tab, :side, 10, 40)
  tab.pointer_down()
  tab.pointer_up()
  expect positions(tab) == ["41", "11", "49"]
  expect tab.texts(css(".position")) == ["slice 41 of 48", "slice 11 of 72", "slice 49 of 96"]
  expect tab.attribute(css(".plane-side .crosshair.axis-y"), "d") == "M 10.5 0 V 38.5 m 0 4 V 48"
  expect tab.attribute(css(".plane-front .crosshair.axis-z"), "d") == "M 0 40.5 H 46.5 m 4 0 H 96"
}

test "the wheel steps through the slices, and stops at the last" {
  set_time_limit(120s)
  tab = open_lab()
  tab.type("Top slice", "47")
  for _ in 0..3 { tab.scroll_by(stage(:top), 0.0, 100.0) }
  tab.scroll_by(stage(:front), 0.0, -100.0)
  expect positions(tab) == ["48", "36", "49"]
}

test "all three views show the scan's own brightness where they cross" {
  set_time_limit(120s)
  tab = open_lab()
  tab.type("Top slice", "11")
  tab.type("Front slice", "21")
  tab.type("Side slice", "71")
  tab.type("Contrast", "5")
  settle()
  level = Scan.of(1).brightness[shape.cell_at(Spot { x: 70, y: 20, z: 10 })]
  gray = 96 + (Int(level) - 128) * 5
  expect color_of_cell(tab, :top, 70, 20).g == gray
  expect color_of_cell(tab, :front, 70, 10).g == gray
  expect color_of_cell(tab, :side, 20, 10).g == gray
}

test "an enlarged view paints the right cells, and gives way to the recommended one" {
  set_time_limit(120s)
  tab = open_lab()
  paint_skull_and_rock(tab)
  tab.click("Enlarge the side view")
  expect tab.texts(css(".pane h2")) == ["Side"]
  tab.type("Brush", "1")
  drag_through(tab, :side, [(70, 46)])
  expect paint_on(tab, :side, 70, 46) == :rock and paint_on(tab, :side, 69, 46) == :unlabeled
  tab.click("Go to that slice")
  expect tab.is_visible("Paint here next")
  tab.click("Show all four views")
  expect tab.texts(css(".pane h2")) == ["Top", "Front", "Side", "Rock removed"]
}

test "the keys go on working when N swaps one enlarged view for another" {
  set_time_limit(120s)
  tab = open_lab()
  paint_skull_and_rock(tab)
  tab.click("Enlarge the side view")
  tab.press_in(stage(:side), "n")
  tab.press("pagedown")
  expect tab.texts(css(".position")) == ["slice 18 of 48"]
}

test "a stroke goes no further once N has hidden its view" {
  set_time_limit(120s)
  tab = open_lab()
  paint_skull_and_rock(tab)
  tab.click("Go to that slice")
  tab.click("Enlarge the side view")
  point_at_cell(tab, :side, 10, 10)
  tab.pointer_down()
  tab.press("n")
  point_at_cell(tab, :top, 30, 30)
  tab.pointer_up()
  expect saved_strokes(tab)[2].path == [Point { column: 10, row: 10 }]
}

test "whichever view N hides, a drag on it does nothing more, and the new one takes over" {
  set_time_limit(180s)
  tab = open_lab()
  paint_skull_and_rock(tab)
  tab.type("Reach", "0")
  for plane in [Plane.front, Plane.side] {
    for tool in ["Move the crosshair", "Eraser"] {
      settle()
      tab.click(role(:button, tool))
      tab.click("Go to that slice")
      advised = positions(tab)
      tab.click(role(:button, "Enlarge the {plane.name} view"))
      tab.finger_down(stage(plane), 3.5, 3.5)
      tab.press("n")
      tab.finger_move(stage(:top), 30.5, 30.5)
      tab.finger_up()
      expect saved_strokes(tab)[2..].all(stroke => stroke.path == [Point { column: 3, row: 3 }])
      expect tab.is_focused(stage(:top))
      tab.click(role(:button, "Show all four views"))
      expect positions(tab) == advised
    }
  }

  // Each of the eraser's touches is kept, so no view was left waiting for a finger to lift.
  expect saved_strokes(tab).size == 4
}
