import test_tabs { BrowserTab, css }
import ./lab_steps {
  drag_through, open_lab, open_page, paint_skull_and_rock, positions, press, set_reach,
  skull_and_rock, volumes,
}

with test_tabs

fn rows(tab: BrowserTab) -> List<Text> { tab.texts(css(".bones tbody tr", showing: "Bone")) }

// With no reach the report is of the strokes alone, which can be counted by hand.
test "volumes, fragments, contacts and the total" {
  set_time_limit(120s)
  tab = open_lab()
  expect tab.texts(css(".tally")) == ["0 bone + 0 rock + 331,776 unlabeled = 331,776 cells"]
  tab.type("Reach", "0")
  tab.type("Brush", "1")
  drag_through(tab, :top, [(10, 10), (20, 10)])
  drag_through(tab, :top, [(70, 60), (72, 60)])
  tab.click("Bone 4")
  drag_through(tab, :top, [(17, 11), (23, 11)])
  tab.click("Rock")
  drag_through(tab, :top, [(10, 9), (14, 9)])

  expect rows(tab) == [
    "Bone 1 Lock 14 mm³ 2 Bone 4",
    "Bone 2 Lock not painted",
    "Bone 3 Lock not painted",
    "Bone 4 Lock 7 mm³ 1 Bone 1",
    "Bone 5 Lock not painted",
  ]
  expect tab.is_visible("Touches Bone 4 over 4 mm²") and tab.is_visible("Touches Bone 1 over 4 mm²")
  expect tab.texts(css(".tally")) == ["21 bone + 5 rock + 331,750 unlabeled = 331,776 cells"]
  expect tab.attribute(css(".tally-bar rect:nth-child(2)"), "x") == "21"
  expect tab.attribute(css(".tally-bar rect:nth-child(2)"), "width") == "5"

  expect tab.attribute("Bone 1: 2 fragments", "data-tip")
    == "11 + 3 mm³. Press to visit each in turn."
  for expected in [["25", "11", "16"], ["25", "61", "72"], ["25", "11", "16"]] {
    tab.click("Bone 1: 2 fragments")
    expect positions(tab).join(" ") == expected.join(" ")
  }

  // Bone 4 becomes the larger, though it has fewer fragments.
  tab.click("Bone 4")
  drag_through(tab, :top, [(23, 11), (43, 11)])
  tab.click("Volume")
  expect rows(tab)[3..] == ["Bone 1 Lock 14 mm³ 2 Bone 4", "Bone 4 Lock 27 mm³ +20 1 Bone 1"]

  // With a dab of Bone 2 beside it, Bone 4 has the most contacts and Bone 1 the most fragments.
  tab.click("Bone 2")
  drag_through(tab, :top, [(40, 12)])
  tab.click("Contacts")
  expect rows(tab)[4] == "Bone 4 Lock 27 mm³ 1 Bone 1 Bone 2"
  tab.click("Fragments")
  expect rows(tab)[4] == "Bone 1 Lock 14 mm³ 2 Bone 4"
}

test "the report counts the grown cells, and follows an undo" {
  set_time_limit(120s)
  tab = open_lab()
  paint_skull_and_rock(tab)
  volume = skull_and_rock().growth.labels.count(label => label == :bone_1)
  lost = (331_776 - volume).with_commas()
  expect rows(tab)[0] == "Bone 1 Lock {volume.with_commas()} mm³ −{lost} 1 none"
  press(tab, "Undo")
  expect rows(tab)[0] == "Bone 1 Lock 331,776 mm³ +{lost} 1 none"
}

test "one row's contacts stand well apart from the next row's, at any width" {
  set_time_limit(120s)
  tab = open_lab()
  for at, (column, row) in [(40, 30), (49, 30), (58, 30), (40, 39), (49, 39)] {
    tab.click("Bone {at + 1}")
    drag_through(tab, :top, [(column, row)])
  }

  for width in [360, 820, 1120, 1280, 1900] {
    tab.resize(width, 900)
    rows_of_names = List.filled_by(
      5,
      i => tab.bounding_boxes(css(".bones tbody tr:nth-child({i + 1} of :has(.name)) .contact")),
    )
    for i in 1..5 {
      (above, below) = (rows_of_names[i - 1], rows_of_names[i])
      expect above.size > 1 and below.size > 1
      expect above.all(one => below.all(other => other.y - (one.y + one.height) >= 12.0))
    }
  }
}

test "strokes on the front and the side views grow into bones that touch" {
  set_time_limit(120s)
  tab = open_page()
  tab.click("Bone 2")
  drag_through(tab, :front, [(22, 27), (36, 33)])
  tab.click("Rock")
  drag_through(tab, :side, [(5, 5), (60, 5)])
  expect volumes(tab)[..2] == ["10,503 mm³", "6,682 mm³"]
  expect tab.is_visible("Bone 1: 1 fragment") and tab.is_visible("Bone 2: 1 fragment")
  expect tab.is_visible("Touches Bone 2 over 361 mm²")
  expect tab.is_visible("Paint next: Top slice 48")
  expect tab.has_text(css(".next-step"), "It has 2,280 cells in doubt")
}

test "the tip on a bone's fragments lists the six largest" {
  set_time_limit(120s)
  tab = open_page()
  set_reach(tab, 0)
  tab.type("Brush", "1")
  tab.click("Bone 3")
  for column in 10..=20 by 2 { drag_through(tab, :top, [(column, 5)]) }
  expect tab.attribute("Bone 3: 6 fragments", "data-tip")
    == "1 + 1 + 1 + 1 + 1 + 1 mm³. Press to visit each in turn."
  drag_through(tab, :top, [(22, 5), (24, 5)])
  expect volumes(tab)[2] == "9 mm³"
  expect tab.attribute("Bone 3: 7 fragments", "data-tip")
    == "3 + 1 + 1 + 1 + 1 + 1 + … mm³. Press to visit each in turn."
}
