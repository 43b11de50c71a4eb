import test_tabs { css }
import ./lab_steps { open_lab, paint_skull_and_rock, press, settle, stage }

with test_tabs

test "the tutor paints a slice as one step to undo, and then goes where the advice says" {
  set_time_limit(120s)
  tab = open_lab()
  press(tab, "Paint it for me")
  advised = tab.texts(css(".next-step h2"))[0]
  expect advised.starts_with("Paint next: ")
  tally = tab.texts(css(".tally"))

  press(tab, "Paint it for me")
  expect Plane.all.any(plane => "Paint next: {tab.name_of(stage(plane))}" == advised)
  expect tab.texts(css(".tally")) != tally
  press(tab, "Undo")
  expect tab.texts(css(".tally")) == tally
}

test "the tutor waits for the labels, and doesn't paint from advice that's out of date" {
  set_time_limit(120s)
  tab = open_lab()
  tab.double_click("Paint it for me")
  settle()
  tab.click("Undo")
  expect tab.is_disabled("Undo") and tab.is_disabled("Clear all strokes")
}

test "the tutor starts where there's bone, wherever the views have been left" {
  set_time_limit(120s)
  tab = open_lab()
  tab.type("Top slice", "1")
  press(tab, "Paint it for me")
  expect tab.is_visible("Go to that slice") and tab.value("Top slice") == "25"
}

test "with another view enlarged, the tutor shows the slice that it paints" {
  set_time_limit(120s)
  tab = open_lab()
  paint_skull_and_rock(tab)
  expect tab.is_visible("Paint next: Top slice 17")
  tab.click("Enlarge the side view")
  tab.click("Paint it for me")
  expect tab.texts(css(".pane h2")) == ["Top"] and tab.value("Top slice") == "17"
}
