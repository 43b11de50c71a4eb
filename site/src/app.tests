import test_tabs { css, open_tab }
import ./lab_steps { open_lab, settle, stage }

with test_tabs

test "the page fits a phone, a tablet and a laptop" {
  set_time_limit(120s)
  tab = open_lab()
  tab.click("Paint it for me")
  tab.click("Check my work")
  settle()
  for (width, height) in [(360, 740), (820, 1100), (1120, 700), (1280, 800)] {
    tab.resize(width, height)
    expect not tab.overflows_horizontally(css("html"))
    table = tab.bounding_box(css(".bones table"))
    expect table.x + table.width <= F64(width)
  }
}

test "on a phone, the first findings don't push the view out from under a finger" {
  set_time_limit(120s)
  tab = open_lab()
  tab.resize(360, 900)
  tab.click("Next specimen")
  expect tab.is_visible("Scanning the block…")
  before = tab.bounding_box(stage(:top))
  settle()
  expect tab.is_visible("Start with a bone") and tab.bounding_box(stage(:top)) == before
}

test "nothing that a person does at random breaks the page" {
  set_time_limit(3m)
  tab = open_tab("/")
  tab.set_frame_rate(8)
  settle()
  tab.run_random_steps(40)
  expect tab.is_visible("Fossil Slice Separator")
}
