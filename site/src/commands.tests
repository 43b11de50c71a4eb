import test_tabs { BrowserTab, role }
import ./lab_steps {
  drag_through, open_lab, paint_on, paint_skull_and_rock, point_at_cell, positions, saved_strokes,
  settle, stage,
}

with test_tabs

test "a block can be painted with the keyboard alone" {
  set_time_limit(120s)
  tab = open_lab()
  for key in ["4", "[", "[", "[", "]"] { tab.press(key) }
  expect tab.value("Brush") == "2"
  for key in ["right", "right", "up", "pagedown", "enter"] { tab.press_in(stage(:top), key) }
  expect positions(tab) == ["26", "36", "51"]
  expect paint_on(tab, :top, 50, 35) == :bone_4
  tab.press("ctrl+z")
  expect paint_on(tab, :top, 50, 35) == :unlabeled
  tab.press("ctrl+shift+z")
  expect paint_on(tab, :top, 50, 35) == :bone_4
}

test "holding Enter down is one dab, and one step to undo" {
  set_time_limit(120s)
  tab = open_lab()
  tab.focus(stage(:top))
  tab.key_down("enter")
  for _ in 0..3 { tab.key_repeat("enter") }
  tab.key_up("enter")
  expect saved_strokes(tab).size == 1
  tab.click("Undo")
  expect saved_strokes(tab).is_empty()
}

test "Escape drops the stroke that's being made" {
  set_time_limit(120s)
  tab = open_lab()
  point_at_cell(tab, :top, 10, 10)
  tab.pointer_down()
  expect paint_on(tab, :top, 10, 10) == :bone_1
  tab.press("escape")
  point_at_cell(tab, :top, 20, 10)
  tab.pointer_up()
  settle()
  expect paint_on(tab, :top, 10, 10) == :unlabeled and tab.is_disabled("Undo")
}

test "Undo takes back the stroke that's being made, and not the one before" {
  set_time_limit(120s)
  tab = open_lab()
  drag_through(tab, :top, [(50, 50)])
  point_at_cell(tab, :top, 10, 10)
  tab.pointer_down()
  tab.press("ctrl+z")
  tab.pointer_up()
  expect paint_on(tab, :top, 50, 50) == :bone_1 and paint_on(tab, :top, 10, 10) == :unlabeled
}

fn expect_no_loss_in_mid_stroke(tab: BrowserTab, interrupt: fn()) {
  finished = saved_strokes(tab)
  tab.press("1")
  point_at_cell(tab, :top, 10 + finished.size, 10)
  tab.pointer_down()
  interrupt()
  tab.pointer_up()
  saved = saved_strokes(tab)
  expect saved.size >= finished.size and saved[..finished.size] == finished
}

test "no shortcut that's pressed during a stroke costs her a finished one, and nor does Undo" {
  set_time_limit(180s)
  tab = open_lab()
  tab.type("Reach", "0")
  drag_through(tab, :top, [(50, 50)])
  expect_no_loss_in_mid_stroke(tab, () => tab.press_in("Undo", "enter"))
  for shortcut in commands {
    expect_no_loss_in_mid_stroke(tab, () => tab.press(shortcut.keys.replace("mod", "ctrl")))
  }
}

test "keys follow the advice, hide the overlays and open the help" {
  set_time_limit(120s)
  tab = open_lab()
  paint_skull_and_rock(tab)
  for key in ["n", "g", "t", "?"] { tab.press(key) }
  expect tab.is_visible(role(:dialog))
  expect tab.has_text(role(:dialog), "it can miss a bone that rock wins clearly")
  tab.click("Back to the block")
  expect tab.is_visible("Paint here next")
  expect not tab.is_checked("Grown labels") and not tab.is_checked("Near ties")
}
