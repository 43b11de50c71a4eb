// What holds for the page as a whole.
import test_tabs { css }
import ./lab_steps { open_lab, open_page, positions, press, volumes }

with test_tabs

test "every tip is on something that the keyboard can reach" {
  set_time_limit(120s)
  tab = open_lab()
  tab.click("Paint it for me")
  press(tab, "Check my work")
  expect tab.count(css("[data-tip]")) > 10
  expect tab.count(css("[data-tip]:not(button, input, [tabindex='0'])")) == 0
}

test "nothing that a person does at random breaks the page" {
  set_time_limit(3m)
  tab = open_page()
  tab.run_random_steps(40)
  expect tab.is_visible("Fossil Slice Separator")
}

test "the example in README.md runs as it's shown" {
  set_time_limit(180s)
  tab = open_page()
  expect volumes(tab)[0] == "13,366 mm³" and tab.is_visible("Paint next: Top slice 17")
  press(tab, "Go to that slice")
  expect positions(tab) == ["17", "38", "30"]
  press(tab, "Paint it for me")
  expect [0, 1, 3].map(at => volumes(tab)[at]) == ["14,571 mm³", "3,759 mm³", "296 mm³"]
  expect tab.is_visible("Paint next: Front slice 1")
  for _ in 0..5 { press(tab, "Paint it for me") }
  press(tab, "Check my work")
  expect tab.texts(css(".verdict"))
    == ["It's the skull of a small hunter. You've freed every bone!"]
  expect volumes(tab) == ["12,906", "5,373", "1,731", "296", "684"].map(it => "{it} mm³")
}
