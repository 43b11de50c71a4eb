import test_tabs { css }
import ./block { Spot }
import ./lab_steps {
  color_of_cell, drag_through, open_lab, open_page, paint_skull_and_rock, positions, press, reload,
  saved_strokes, scores_in_view, set_reach, settle, skull_and_rock, stage, tally,
}
import ./scan { shape }

with test_tabs

test "checking names the bones, scores them and whitens the mistakes" {
  set_time_limit(120s)
  tab = open_lab()
  paint_skull_and_rock(tab)

  // This cell is in the shed tooth, which has been left as rock.
  expect color_of_cell(tab, :top, 70, 61).g < 200 and not tab.has_text(css("body"), "skull")
  tab.click("Check my work")
  expect color_of_cell(tab, :top, 70, 61).g > 230
  expect color_of_cell(tab, :top, 60, 12).g < 200 and color_of_cell(tab, :top, 50, 60).g < 200

  (truth, grown) = (Scan.of(1).truth, skull_and_rock().growth.labels)
  cells = List.filled_by(shape.cell_count(), cell => cell)
  real = cells.filter(cell => truth[cell] == :bone_1)
  percent = 200 * real.count(cell => grown[cell] == :bone_1)
    / (real.size + grown.count(label => label == :bone_1))
  expect tab.texts(css(".scores li"))[..2]
    == ["skull Bone 1 {percent}%", "lower jaw not found Show me"]

  tab.click("Bone 2")
  drag_through(tab, :top, [(70, 61)])
  expect tab.texts(css(".scores li"))[4].starts_with("shed tooth Bone 2 9")
  expect tab.has_text(
    css(".verdict"),
    "Bones that match 85% or better: {if percent >= 85 { 2 } else { 1 }} of 5.",
  )
  tab.click("Hide the answers")
  expect not tab.has_text(css("body"), "skull")
}

test "any number will do for a bone" {
  set_time_limit(120s)
  tab = open_lab()
  tab.click("Bone 4")
  drag_through(tab, :top, [(45, 16), (68, 18)])
  tab.click("Check my work")
  expect tab.texts(css(".scores li"))[0].starts_with("skull Bone 4 ")
  expect color_of_cell(tab, :top, 60, 12).g < 200 and color_of_cell(tab, :top, 50, 60).g > 230
}

test "a label stands for the bone that it was painted on, and an unlabeled cell isn't wrong" {
  set_time_limit(120s)
  tab = open_lab()
  tab.click("Bone 2")
  drag_through(tab, :top, [(70, 61)])
  tab.click("Check my work")

  // With no rock, the dab on the shed tooth grows over the skull too, which is far larger.
  expect tab.texts(css(".scores li"))[0] == "skull not found Show me"
  expect color_of_cell(tab, :top, 60, 12).g > 230

  set_reach(tab, 0)
  expect color_of_cell(tab, :top, 60, 12).g < 200
  expect tab.texts(css(".scores li"))[4].starts_with("shed tooth Bone 2 ")
}

test "Show me takes the crosshair inside a bone that's not found, and paints nothing" {
  set_time_limit(120s)
  tab = open_page()
  before = tally(tab)
  tab.click("Check my work")
  expect tab.texts(css(".scores li"))[0] == "skull Bone 1 87%"
  expect tab.texts(css(".scores button")) == ["Show me"; 4]

  scan = Scan.of(1)
  for at in 1..5 {
    tab.click("Show me the {scan.bone_names[at]}")
    [z, y, x] = positions(tab).map(text => (text.to_int() else 0) - 1) else panic("there are three")
    for (right, front, down) in [
      (0, 0, 0), (1, 0, 0), (-1, 0, 0), (0, 1, 0), (0, -1, 0), (0, 0, 1), (0, 0, -1),
    ] {
      expect scan.truth[shape.cell_at(Spot { x: x + right, y: y + front, z: z + down })]
        == labels.bones[at]
    }
  }

  settle()
  expect tally(tab) == before and tab.is_disabled("Undo")
  tab.click("Hide the answers")
  expect tab.count(css(".scores button")) == 0
}

test "Check my work brings all five scores into view, and leaves the views where they are" {
  set_time_limit(120s)
  tab = open_page()
  press(tab, "Paint it for me")
  before = tab.bounding_box(stage(:top))
  press(tab, "Check my work")
  expect scores_in_view(tab, 800) == 5 and tab.bounding_box(stage(:top)) == before
  press(tab, "Hide the answers")
  tab.resize(360, 640)
  press(tab, "Check my work")
  expect scores_in_view(tab, 640) == 5
}

test "the last specimen can be painted and checked" {
  set_time_limit(120s)
  tab = open_page()
  tab.store(:local, "specimen", "999")
  reload(tab)
  expect tab.is_visible("Specimen 999") and tab.is_disabled("Next specimen")
  for button in ["Paint it for me", "Check my work"] { press(tab, button) }
  expect saved_strokes(tab, 999).size == 13
  expect tally(tab) == "12,625 bone + 319,151 rock + 0 unlabeled = 331,776 cells"
  expect tab.texts(css(".percent")) == ["77%", "91%", "96%", "74%", "74%"]
  expect tab.has_text(css(".verdict"), "Bones that match 85% or better: 2 of 5.")
}
