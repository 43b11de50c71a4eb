import test_tabs { BrowserTab, css }
import ./lab_steps {
  dab_at, differences_shown, drag_through, open_lab, open_page, press, settle, turn_to,
}

with test_tabs

const nothing: List<Text> = ["", "", "", "", ""]

// With no reach, each dab in a new place adds nine cells to Bone 1.
fn open_with_a_dab() -> BrowserTab {
  tab = open_lab()
  tab.type("Reach", "0")
  drag_through(tab, :top, [(10, 10)])
  expect differences_shown(tab) == ["+9", "", "", "", ""]
  tab
}

test "the differences go on a change of reach or specimen, on Clear, and on another tab's change" {
  set_time_limit(120s)
  tab = open_with_a_dab()
  match each("reach", "specimen", "clear", "other tab") {
    "reach" => {
      tab.type("Reach", "1")
      expect differences_shown(tab) == nothing
      settle()
    }
    "specimen" => for button in ["Next", "Previous"] { turn_to(tab, button) }
    "clear" => for button in ["Clear all strokes", "Clear"] { press(tab, button) }
    else => drag_through(open_page(), :top, [(30, 30)])
  }

  expect differences_shown(tab) == nothing
}

test "a difference is from the figure that was shown, however many steps there were since" {
  set_time_limit(120s)
  tab = open_with_a_dab()
  for column in [19, 29] { dab_at(tab, column) }
  settle()
  expect differences_shown(tab)[0] == "+18"
  press(tab, "Lock Bone 1")
  expect differences_shown(tab) == nothing
}

test "a bone that has lost all its cells shows the loss, and undoing a Clear shows the gain" {
  set_time_limit(120s)
  tab = open_with_a_dab()
  press(tab, "Undo")
  expect tab.texts(css(".bones td:has(.difference)")) == ["not painted −9"]
  for button in ["Redo", "Clear all strokes", "Clear", "Undo"] { press(tab, button) }
  expect differences_shown(tab)[0] == "+9"
}
