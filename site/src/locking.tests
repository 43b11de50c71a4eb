// Locking a bone, as she meets it on the page.
import test_tabs { BrowserTab, css }
import ./lab_steps {
  brief_notices, color_of_cell, dab_rock, differences_shown, drag_rock_across_skull, drag_through,
  locked_bones, open_lab, open_page, paint_on, point_at_cell, press, reload, saved_strokes,
  set_reach, settle, tally, turn_to, untouched, volumes, with_examples,
}
import ./scan { shape }
import ./labels

with test_tabs

const skipped = "Bone 1 is locked, so those cells were skipped."

test "a locked bone has the same cells at any reach, and after a reload" {
  set_time_limit(120s)
  tab = open_page()
  expect labels.bones.filter(bone => tab.is_enabled("Lock {bone.title}")) == [:bone_1]
  press(tab, "Lock Bone 1")
  tab.click("Check my work")
  expect tally(tab) == with_examples and tab.texts(css(".scores li"))[0] == "skull Bone 1 87%"
  expect tab.attribute(css(".plane-top .flagged"), "d") == ""
  expect tab.is_visible("Still to be locked: Bone 2, Bone 3, Bone 4 and Bone 5.")
  set_reach(tab, 0)
  expect tally(tab) == "13,366 bone + 165 rock + 318,245 unlabeled = 331,776 cells"
  reload(tab)
  expect locked_bones(tab) == [:bone_1] and volumes(tab)[0] == "13,366 mm³"
  turn_to(tab, "Next")
  expect locked_bones(tab) == []
}

test "a lock takes the cells of the reach that's set, once they're worked out" {
  set_time_limit(120s)
  tab = open_page()
  tab.type("Reach", "0")
  expect tab.is_disabled("Lock Bone 1")
  settle()
  press(tab, "Lock Bone 1")
  set_reach(tab, 9)
  expect tally(tab) == "85 bone + 331,691 rock + 0 unlabeled = 331,776 cells"

  // The second press would lock the 85 cells that are still shown.
  tab.focus("Unlock Bone 1")
  for _ in 0..2 { tab.press("enter") }
  settle()
  expect locked_bones(tab) == [] and tally(tab) == with_examples
  tab.press("enter")
  expect locked_bones(tab) == [:bone_1]
}

test "a stroke that a lock leaves with nothing brings a notice, and is no step to undo" {
  set_time_limit(120s)
  tab = open_page()
  press(tab, "Lock Bone 1")
  for (tool, column, row, notice) in [
    ("r", 52, 16, skipped),
    ("1", 5, 5, "Bone 1 is locked, so its brush paints nothing."),
    ("e", 52, 16, skipped),
  ] {
    tab.press(tool)
    drag_through(tab, :top, [(column, row)])
    expect brief_notices(tab) == [notice]
    expect tally(tab) == with_examples and saved_strokes(tab).size == 2
  }

  press(tab, "Undo")
  expect locked_bones(tab) == [] and tab.is_disabled("Undo")
  expect tab.is_visible("Paint next: Top slice 17")
  expect tab.has_text(css(".next-step"), "It has 613 cells in doubt")
}

test "what a stroke skipped stays skipped, and undoing an unlock brings back the same cells" {
  set_time_limit(120s)
  tab = open_page()
  press(tab, "Lock Bone 1")
  drag_rock_across_skull(tab)
  stroke = copy saved_strokes(tab)[2]
  expect stroke.skipped.size == 29 and Set.of(stroke.mark(shape).cells).size == 55
  expect brief_notices(tab) == [skipped] and volumes(tab)[0] == "13,366 mm³"
  expect differences_shown(tab)[0] == ""
  press(tab, "Unlock Bone 1")
  expect volumes(tab)[0] == "13,314 mm³" and differences_shown(tab)[0] == "−52"
  press(tab, "Undo")
  expect locked_bones(tab) == [:bone_1] and volumes(tab)[0] == "13,366 mm³"
  expect differences_shown(tab)[0] == "+52"
  press(tab, "Redo")
  expect differences_shown(tab)[0] == "−52"
  reload(tab)
  expect differences_shown(tab)[0] == ""
  expect locked_bones(tab) == [] and volumes(tab)[0] == "13,314 mm³"
}

test "the stroke that's being made shows only where it will land" {
  set_time_limit(120s)
  tab = open_page()
  press(tab, "Lock Bone 1")
  tab.click("Rock")
  point_at_cell(tab, :top, 52, 5)
  tab.pointer_down()
  point_at_cell(tab, :top, 52, 30)
  expect paint_on(tab, :top, 52, 5) == :rock and paint_on(tab, :top, 52, 16) == :bone_1
}

test "Clear's question counts the locks apart from the strokes, and Undo brings both back" {
  set_time_limit(120s)
  tab = open_page()
  press(tab, "Lock Bone 1")
  press(tab, "Clear all strokes")
  expect tab.is_visible("Clear the 2 strokes and the 1 lock on specimen 1?")
  press(tab, "Clear")
  expect locked_bones(tab) == [] and tally(tab) == untouched
  press(tab, "Undo")
  expect locked_bones(tab) == [:bone_1] and tally(tab) == with_examples
}

fn fang_score(tab: BrowserTab) -> Text? {
  tab.texts(css(".scores li")).first_where(line => line.starts_with("upper fang"))
}

test "a lock saves the fang from the tutor's twelfth lesson" {
  set_time_limit(180s)
  tab = open_page()
  for _ in 0..11 { press(tab, "Paint it for me") }
  tab.click("Check my work")
  expect volumes(tab)[3] == "293 mm³" and fang_score(tab) == "upper fang Bone 4 91%"
  press(tab, "Paint it for me")
  expect volumes(tab)[3] == "462 mm³" and fang_score(tab) == "upper fang Bone 4 76%"
  expect differences_shown(tab) == ["−140", "+7", "", "+169", ""]
  for button in ["Undo", "Lock Bone 4", "Paint it for me"] { press(tab, button) }
  expect volumes(tab)[3] == "293 mm³" and fang_score(tab) == "upper fang Bone 4 91%"
  expect tab.is_disabled("Redo") and brief_notices(tab) == []
}

test "the tutor says so if a lock leaves it nothing to paint" {
  set_time_limit(120s)
  tab = open_lab()
  drag_through(tab, :top, [(60, 17)])
  for button in ["Lock Bone 1", "Paint it for me"] { press(tab, button) }
  expect brief_notices(tab)
    == ["The tutor has nothing to paint on this slice while Bone 1 is locked."]
  expect saved_strokes(tab).size == 1 and tab.has_text(css(".next-step"), "Every cell is locked.")
}

fn dotted(tab: BrowserTab) -> Text? { tab.attribute(css(".plane-top path.locked"), "d") }

test "a locked bone has a padlock in the toolbar and the report, and dots on the slices" {
  set_time_limit(120s)
  tab = open_lab()
  set_reach(tab, 0)
  tab.type("Brush", "1")
  for (key, row) in [("1", 10), ("4", 20)] {
    tab.press(key)
    drag_through(tab, :top, [(10, row), (14, row)])
  }

  expect dotted(tab) == "" and tab.count(css(".swatch svg")) == 0
  press(tab, "Lock Bone 4")
  expect dotted(tab) == "M10 20h5v1h-5z"
  expect tab.attribute(css(".plane-top .thick"), "class") == "outline bone_4 thick"
  expect tab.texts(css(".toolbar button:has(.swatch svg)")) == ["Bone 4"]
  expect tab.texts(css(".toolbar [aria-description=Locked]")) == ["Bone 4"]
  expect tab.texts(css(".bones .name:has(.swatch svg)")) == ["Bone 4"]
  press(tab, "Unlock Bone 4")
  expect dotted(tab) == "" and tab.count(css(".swatch svg")) == 0
  tab.click("Help")
  expect tab.has_text(css("dialog"), "press Lock in the report when a bone is done")
}

test "locked cells aren't drawn as hand paint" {
  set_time_limit(120s)
  tab = open_page()
  before = color_of_cell(tab, :front, 60, 15)
  press(tab, "Lock Bone 1")
  expect color_of_cell(tab, :front, 60, 15) == before
  expect tab.attribute(css(".plane-front path.locked"), "d") != ""
  tab.click("Grown labels")
  expect tab.attribute(css(".plane-front path.locked"), "d") == ""
}

fn report(tab: BrowserTab) -> List<Text> {
  volumes(tab) + tab.texts(css(".bones button.link")) + tab.texts(css(".bones .contacts"))
}

test "with all five bones locked the specimen is finished, and its report is as it was" {
  set_time_limit(180s)
  tab = open_page()
  for _ in 0..5 { press(tab, "Paint it for me") }
  expect tab.is_visible("Paint next: Top slice 48")
  expect tab.has_text(css(".next-step"), "It has 729 cells in doubt")
  before = report(tab)
  press(tab, "Lock Bone 2")
  expect tab.is_visible("Paint next: Side slice 60")
  expect tab.has_text(css(".next-step"), "It has 201 cells in doubt")
  for number in [1, 3, 4] { press(tab, "Lock Bone {number}") }
  expect not tab.is_visible("This specimen is finished")
  press(tab, "Lock Bone 5")
  expect tab.is_visible("This specimen is finished") and report(tab) == before
  expect not tab.is_visible(css(".next-step button"))
  expect volumes(tab) == ["12,906", "5,381", "1,731", "296", "684"].map(it => "{it} mm³")

  press(tab, "Clear all strokes")
  expect tab.is_visible("Clear the 28 strokes and the 5 locks on specimen 1?")
  press(tab, "Clear")
  expect tally(tab) == untouched
  press(tab, "Undo")
  expect locked_bones(tab) == labels.bones and report(tab) == before
}

test "she isn't told to raise Reach for cells that a lock walls off" {
  set_time_limit(120s)
  tab = open_lab()
  set_reach(tab, 0)
  tab.type("Brush", "1")

  // Bone 1 is on the three neighbors of a corner of the block.
  for (slice, column, row) in [("1", 1, 0), ("1", 0, 1), ("2", 0, 0)] {
    tab.type("Top slice", slice)
    drag_through(tab, :top, [(column, row)])
  }

  press(tab, "Lock Bone 1")
  dab_rock(tab, 50, 50)
  set_reach(tab, 9)
  expect tally(tab) == "3 bone + 331,772 rock + 1 unlabeled = 331,776 cells"
  expect tab.is_visible("Locked bones wall these cells off. Brush them with what they really are.")
}
