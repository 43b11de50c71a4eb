import test_tabs { BrowserTab, css, role, wait }
import ./lab_steps {
  color_of_cell, drag_through, open_lab, paint_skull_and_rock, point_at_cell, set_reach, settle,
  skull_and_rock,
}
import ./section { Section, Tile }
import ./slices { Slice }

with test_tabs

// Bone 1 is warm, rock is cool and the bare scan is gray.
fn tint_in_front_view(tab: BrowserTab, column: Int, row: Int) -> Label {
  color = color_of_cell(tab, :front, column, row)
  if color.r > color.b { :bone_1 } else if color.r < color.b { :rock } else { :unlabeled }
}

fn path_in_side_view(tab: BrowserTab, selector: Str) -> Text? {
  tab.attribute(css(".plane-side {selector}"), "d")
}

test "two strokes find the cheek, far from where they were made" {
  set_time_limit(120s)
  tab = open_lab()
  expect tint_in_front_view(tab, 60, 15) == :unlabeled
  paint_skull_and_rock(tab)
  expect tint_in_front_view(tab, 60, 15) == :bone_1 and tint_in_front_view(tab, 60, 27) == :rock

  tab.click("Grown labels")
  expect tint_in_front_view(tab, 60, 15) == :unlabeled
  tab.click("Grown labels")
  set_reach(tab, 1)
  expect tint_in_front_view(tab, 60, 15) == :unlabeled and tab.is_visible("grow for 4 ticks")
}

fn side_section(expected: Separation, index: Int) -> Section {
  tiles = Slice { plane: :side, index }.cells(shape).map(cell => Tile {
    brightness: 0,
    label: expected.growth.labels[cell],
    is_flagged: expected.rivals[cell] != :unlabeled,
  })

  Section { columns: 72, rows: 48, tiles }
}

test "a view outlines the bone and hatches the near ties of its own slice" {
  set_time_limit(120s)
  tab = open_lab()
  paint_skull_and_rock(tab)
  section = side_section(skull_and_rock(), 48)
  expect section.outline(:bone_1) != "" and section.flagged_area() != ""
  expect path_in_side_view(tab, ".outline.bone_1") == section.outline(:bone_1)
  expect path_in_side_view(tab, ".flagged") == section.flagged_area()
  tab.click("Near ties")
  expect path_in_side_view(tab, ".flagged") == ""
}

test "the hatching and the counts are those of the reach that the slider names" {
  set_time_limit(120s)
  tab = open_lab()
  paint_skull_and_rock(tab)
  set_reach(tab, 6)
  expect tab.is_visible("grow for 128 ticks")

  expected = skull_and_rock(reach: 128)
  tied = expected.rivals.find_where(rival => rival != :unlabeled) else panic("there are near ties")
  tab.type("Side slice", "{shape.spot_of(tied).x + 1}")
  expect path_in_side_view(tab, ".flagged")
    == side_section(expected, shape.spot_of(tied).x).flagged_area()
  unlabeled = expected.report.tally.count(:unlabeled)
  expect unlabeled > 0 and tab.has_text(css(".tally"), "+ {unlabeled.with_commas()} unlabeled")

  set_reach(tab, 9)
  expect tab.is_visible("whole block") and tab.has_text(css(".tally"), "+ 0 unlabeled")
}

test "a far cell keeps its old label until the new one has spread to it" {
  set_time_limit(120s)
  tab = open_lab()
  drag_through(tab, :top, [(60, 17)])
  tab.click("Rock")
  point_at_cell(tab, :top, 90, 68)
  tab.pointer_down()
  tab.pointer_up()
  wait(50ms)
  expect tab.is_visible("Go to that slice") and tint_in_front_view(tab, 60, 27) == :bone_1
  settle()
  expect tint_in_front_view(tab, 60, 27) == :rock
}

test "the keyboard finds out what Reach does" {
  set_time_limit(120s)
  tab = open_lab()
  tab.press_in("Contrast", "tab")
  settle()
  expect tab.texts(role(:tooltip)) == [
    "How long the labels may grow. They cross a cell of even ground in one tick. Stop them early to see where they spread first.",
  ]
}
