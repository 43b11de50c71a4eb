// What holds for the page as a whole.
import test_tabs { css }
import ./lab_steps { open_lab, open_page, press }

with test_tabs

test "every tip is on something that the keyboard can reach" {
  set_time_limit(120s)
  tab = open_lab()
  tab.click("Paint it for me")
  press(tab, "Check my work")
  expect tab.count(css("[data-tip]")) > 10
  expect tab.count(css("[data-tip]:not(button, input, [tabindex='0'])")) == 0
}

test "nothing that a person does at random breaks the page" {
  set_time_limit(3m)
  tab = open_page()
  tab.run_random_steps(40)
  expect tab.is_visible("Fossil Slice Separator")
}
