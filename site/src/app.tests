import test_tabs { css, open_tab }
import ./lab_steps { open_lab, settle }

with test_tabs

test "the page fits a phone, a tablet and a laptop" {
  set_time_limit(120s)
  tab = open_lab()
  tab.click("Paint it for me")
  tab.click("Check my work")
  settle()
  for (width, height) in [(360, 740), (820, 1100), (1120, 700), (1280, 800)] {
    tab.resize(width, height)
    expect not tab.overflows_horizontally(css("html"))
    table = tab.bounding_box(css(".bones table"))
    expect table.x + table.width <= F64(width)
  }
}

test "nothing that a person does at random breaks the page" {
  set_time_limit(3m)
  tab = open_tab("/")
  tab.set_frame_rate(8)
  settle()
  tab.run_random_steps(40)
  expect tab.is_visible("Fossil Slice Separator")
}
