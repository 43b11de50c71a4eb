// What holds for the page as a whole.
import test_tabs { css, open_tab }
import ./lab_steps { open_lab, settle }

with test_tabs

test "every tip is on something that the keyboard can reach" {
  set_time_limit(120s)
  tab = open_lab()
  tab.click("Paint it for me")
  tab.click("Check my work")
  settle()
  expect tab.count(css("[data-tip]")) > 10
  expect tab.count(css("[data-tip]:not(button, input, [tabindex='0'])")) == 0
}

test "nothing that a person does at random breaks the page" {
  set_time_limit(3m)
  tab = open_tab("/")
  tab.set_frame_rate(8)
  settle()
  tab.run_random_steps(40)
  expect tab.is_visible("Fossil Slice Separator")
}
