import test_tabs { BrowserTab, css }
import ./lab_steps { open_lab, paint_skull_and_rock, positions, settle, skull_and_rock }

with test_tabs

fn model() -> Text { css(".model .stage svg") }

// `x` and `y` are cells from the middle of the picture.
fn has_bone_at(tab: BrowserTab, x: F64, y: F64) -> Bool {
  width = tab.bounding_box(css("#model")).width
  tab.color_at(
    css("#model"),
    (0.5 + x / field_of_view) * width,
    (0.5 + y / field_of_view) * width,
  ).a > 0
}

test "the model shows the grown bone, and a click on it moves the views there" {
  set_time_limit(120s)
  tab = open_lab()
  expect tab.is_visible("The bones will appear here as you paint them.")
    and not has_bone_at(tab, 18.0, -17.0)
  paint_skull_and_rock(tab)
  expect has_bone_at(tab, 18.0, -17.0) and not has_bone_at(tab, 18.0, 40.0)

  tab.point_at(model(), 18.0, -17.0)
  tab.pointer_down()
  tab.pointer_up()
  [z, y, x] =
    positions(tab).map(text => (text.to_int() else 0) - 1) else panic("there are three views")
  expect skull_and_rock().growth.labels[shape.cell_at(Spot { x, y, z })] == :bone_1
}

test "a drag turns the model and leaves the views alone" {
  set_time_limit(120s)
  tab = open_lab()
  paint_skull_and_rock(tab)
  expect not has_bone_at(tab, -18.0, -18.5)

  // This many pixels make half a turn, which brings the back of the skull round to the left.
  travel = 314.0 * field_of_view / tab.bounding_box(model()).width
  tab.point_at(model(), -50.0, 0.0)
  tab.pointer_down()
  tab.point_at(model(), -50.0 + travel, 0.0)
  tab.pointer_up()
  settle()
  expect has_bone_at(tab, -18.0, -18.5)
  expect positions(tab) == ["25", "37", "49"]
}

// On Linux and macOS the menu opens at the press, and the page never hears the button come up.
test "the model stops following the mouse once the browser's menu has opened on it" {
  set_time_limit(120s)
  tab = open_lab()
  before = tab.attribute(css(".cut.axis-x"), "points")
  tab.point_at(model(), -50.0, 0.0)
  tab.pointer_down()
  tab.fire_event(model(), "contextmenu")
  tab.point_at(model(), 0.0, 0.0)
  expect tab.attribute(css(".cut.axis-x"), "points") == before
}

test "the model marks where the views cut the block" {
  set_time_limit(120s)
  tab = open_lab()
  for plane in Plane.all { tab.type("{plane.title} slice", "1") }

  // This is the block's first corner at the model's starting angle, worked out by hand.
  for axis in ["x", "y", "z"] {
    expect (tab.attribute(css(".cut.axis-{axis}"), "points") else "").starts_with("-36.6,-24.9 ")
  }
}
