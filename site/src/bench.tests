// What's on the bench: the examples, a change of specimen, and Clear.
import test_tabs { css, role }
import ./examples { example_strokes }
import ./lab_steps {
  drag_through, open_lab, open_page, paint_on, point_at_cell, positions, press, reload, settle,
  tally, turn_to, untouched, with_examples,
}

with test_tabs

test "a newcomer's example strokes are right, and stay cleared once they're cleared" {
  set_time_limit(120s)
  truth = Scan.of(1).truth
  for stroke in example_strokes {
    expect stroke.mark(shape).cells.all(cell => truth[cell] == stroke.label)
  }

  tab = open_page()
  expect tab.is_visible("Go to that slice")
  tab.click("Clear all strokes")
  tab.click("Clear")
  reload(tab)
  expect tally(tab) == untouched
}

test "each specimen keeps its own strokes, through a reload" {
  set_time_limit(120s)
  tab = open_lab()
  expect tab.is_disabled("Previous specimen")
  drag_through(tab, :top, [(10, 10)])
  tab.click("Check my work")
  tab.type("Top slice", "3")
  tab.click("Next specimen")
  expect tab.is_visible("Scanning the block…")
  settle()
  expect tally(tab) == untouched and tab.is_disabled("Undo") and tab.is_visible("Check my work")
  expect positions(tab) == ["25", "37", "49"]
  drag_through(tab, :top, [(30, 30)])

  reload(tab)
  expect tab.is_visible("Specimen 2") and paint_on(tab, :top, 30, 30) == :bone_1
  turn_to(tab, "Previous")
  expect paint_on(tab, :top, 10, 10) == :bone_1 and paint_on(tab, :top, 30, 30) == :unlabeled
}

test "a half-made stroke doesn't land on the next specimen" {
  set_time_limit(120s)
  tab = open_lab()
  point_at_cell(tab, :top, 10, 10)
  tab.pointer_down()
  tab.press_in("Next specimen", "enter")
  tab.pointer_up()
  settle()
  expect tab.is_visible("Specimen 2") and tally(tab) == untouched
}

test "Clear asks first, Enter and Escape keep the strokes, and a yes can be undone" {
  set_time_limit(120s)
  tab = open_page()
  for key in ["enter", "escape"] {
    tab.click(role(:button, "Clear all strokes"))
    expect tab.is_visible("Clear the 2 strokes on specimen 1?") and tab.is_focused("Keep them")
    tab.press(key)
    settle()
    expect not tab.is_visible(css("dialog")) and tally(tab) == with_examples
  }

  tab.click(role(:button, "Clear all strokes"))
  press(tab, "Clear")
  expect tally(tab) == untouched
  press(tab, "Undo")
  expect tally(tab) == with_examples
}
