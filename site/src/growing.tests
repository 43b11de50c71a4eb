import test_tabs { BrowserTab, css }
import ./lab_steps { color_of_cell, open_lab, paint_skull_and_rock, settle, skull_and_rock }
import ./section { Section, Tile }
import ./slices { Slice }

with test_tabs

// Bone 1 is warm, rock is cool and the bare scan is gray.
fn tint_in_front_view(tab: BrowserTab, column: Int, row: Int) -> Label {
  color = color_of_cell(tab, :front, column, row)
  if color.r > color.b { :bone_1 } else if color.r < color.b { :rock } else { :unlabeled }
}

fn path_in_side_view(tab: BrowserTab, selector: Str) -> Text? {
  tab.attribute(css(".plane-side {selector}"), "d")
}

test "two strokes find the cheek, far from where they were made" {
  set_time_limit(120s)
  tab = open_lab()
  expect tint_in_front_view(tab, 60, 15) == :unlabeled
  paint_skull_and_rock(tab)
  expect tint_in_front_view(tab, 60, 15) == :bone_1 and tint_in_front_view(tab, 60, 27) == :rock

  tab.click("Grown labels")
  expect tint_in_front_view(tab, 60, 15) == :unlabeled
  tab.click("Grown labels")
  tab.type("Reach", "1")
  settle()
  expect tint_in_front_view(tab, 60, 15) == :unlabeled and tab.is_visible("4 cells at most")
}

test "a view outlines the bone and hatches the near ties of its own slice" {
  set_time_limit(120s)
  tab = open_lab()
  paint_skull_and_rock(tab)
  expected = skull_and_rock()
  tiles = Slice { plane: :side, index: 48 }.cells(shape).map(cell => Tile {
    brightness: 0,
    label: expected.growth.labels[cell],
    is_flagged: expected.rivals[cell] != :unlabeled,
  })

  section = Section { columns: 72, rows: 48, tiles }
  expect section.outline(:bone_1) != "" and section.flagged_area() != ""
  expect path_in_side_view(tab, ".outline.bone_1") == section.outline(:bone_1)
  expect path_in_side_view(tab, ".flagged") == section.flagged_area()
  tab.click("Near ties")
  expect path_in_side_view(tab, ".flagged") == ""
}
