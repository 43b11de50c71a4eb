// The page fits every width, and the views never move when the advice changes.
import json
import test_tabs { BoundingBox, BrowserTab, css, wait }
import ./drawer { Saved }
import ./lab_steps {
  dab_rock, drag_through, open_lab, open_page, open_phone, press, saved_strokes, set_reach, settle,
  stage, turn_to, volumes,
}
import ./labels { Label }
import ./slices { Point, Slice }
import ./strokes { Stroke }

with test_tabs

// Phones, each side of each change of layout, and wide screens.
const widths = [320, 360, 420, 421, 620, 621, 820, 1100, 1101, 1120, 1280, 1900]

// Nothing spills out of its box or has to be scrolled to, and each bar is long enough to read.
fn expect_to_fit(tab: BrowserTab) {
  for width in widths {
    tab.resize(width, 740)
    boxes = [
      "html",
      ".pane > header",
      ".bones, .bones div",
      ".bones :is(th, td)",
      ".scores li, .scores span",
    ]
    spills = boxes.filter(box => tab.overflows_horizontally(css(box)))
    expect spills.map(box => "{box} at {width}") == []
    table = tab.bounding_box(css(".bones table"))
    expect table.x + table.width <= F64(width)
    expect tab.bounding_boxes(css(".scores meter")).all(bar => bar.width >= 40.0)
  }
}

test "the page fits a phone, a tablet and a laptop, with a mouse or a finger" {
  set_time_limit(240s)
  tab = if each(true, false) { open_phone(1900, 900) } else { open_page() }

  // The narrowest view has the badge.
  for _ in 0..6 { press(tab, "Paint it for me") }
  for button in ["Go to that slice", "Check my work"] { press(tab, button) }
  expect tab.has_text(css(".plane-side"), "Paint here next")
  expect_to_fit(tab)

  // The third specimen has the longest names, and these give the widest figures.
  dabs = [(40, 30), (49, 30), (58, 30), (40, 39), (49, 39)]
  made = List.filled_by(5, i => speck(labels.bones[i], 24, dabs[i].0, dabs[i].1))
  tab.store_file("strokes/3", json.encode(Saved { strokes: made }))
  for _ in 0..2 { turn_to(tab, "Next") }
  drag_through(tab, :top, [(5, 5), (90, 5), (90, 68), (5, 68)])
  press(tab, "Check my work")
  expect tab.is_visible("second vertebra") and volumes(tab)[0].size >= "100,000 mm³".size
  for heading in ["Volume", "Fragments"] {
    tab.click(heading)
    expect_to_fit(tab)
  }
}

test "the report and the scores fit a phone that's 320 pixels wide" {
  set_time_limit(120s)
  tab = open_phone(320, 740)
  for _ in 0..6 { press(tab, "Paint it for me") }
  press(tab, "Check my work")
  expect tab.texts(css(".bones tbody tr", showing: "Bone"))[0]
    == "Bone 1 Lock 12,906 mm³ 1 Bone 2 Bone 3 Bone 4"
  expect tab.texts(css(".percent")) == ["96%", "95%", "96%", "91%", "97%"]
  expect tab.bounding_boxes(css(".contact")).all(box => box.x + box.width <= 320.0)
  expect tab.bounding_boxes(css(".scores meter")).count(box => box.width >= 40.0) == 5
  expect not tab.overflows_horizontally(css("html, .bones, .bones div"))
}

test "the toolbar is one row on a small laptop" {
  set_time_limit(120s)
  tab = open_lab()
  one_row = tab.bounding_box(css(".toolbar")).height
  tab.resize(1366, 650)
  expect tab.bounding_box(css(".toolbar")).height == one_row
}

test "on a phone, Help opens at its top" {
  set_time_limit(120s)
  tab = open_lab()
  tab.resize(360, 640)
  press(tab, "Help")
  expect tab.is_focused("Back to the block")
  expect tab.bounding_box(css("dialog h2")).y > tab.bounding_box(css("dialog")).y
}

test "on a phone, the first findings don't push the view out from under a finger" {
  set_time_limit(120s)
  tab = open_lab()
  tab.resize(360, 900)
  tab.click("Next specimen")
  expect tab.is_visible("Scanning the block…")
  before = tab.bounding_box(stage(:top))
  settle()
  expect tab.is_visible("Start with a bone") and tab.bounding_box(stage(:top)) == before
}

fn lies_within(inner: BoundingBox, outer: BoundingBox) -> Bool {
  outer.x <= inner.x <= outer.x + outer.width - inner.width
    and outer.y <= inner.y <= outer.y + outer.height - inner.height
}

// How far down the page each view is, at each width. The advice's height counts too, since a page
// that grows or shrinks can be scrolled by the browser.
fn layouts(tab: BrowserTab) -> List<Text> {
  var found = List<Text>()
  tab.scroll_by(css(".masthead"), 0.0, -9999.0)
  for width in widths {
    tab.resize(width, 900)
    (top, card) = (tab.bounding_box(css(".masthead")).y, tab.bounding_box(css(".next-step")))
    offsets = tab.bounding_boxes(css(".stage")).map(box => (box.y - top).to_fixed(1))
    found.push("{offsets.join(", ")} under {card.height.to_fixed(1)} at {width}")

    // All its words and buttons show, and none lies over another.
    parts = tab.bounding_boxes(css(".next-step :is(h2, p, button)"))
    expect parts.all(part => lies_within(part, card))
    expect parts.all(part => parts.count(other => other.overlaps(part)) == 1)
    expect not tab.overflows_horizontally(css(".next-step, .next-step button"))
  }

  found
}

fn expect_in_place(tab: BrowserTab, words: Str, expected: [Text]) {
  expect tab.has_text(css(".next-step"), words)
  expect layouts(tab) == expected
}

test "the views stay where they are, whatever the findings say, with a mouse or a finger" {
  set_time_limit(480s)
  tab = if each(true, false) { open_phone(1900, 900) } else { open_page() }
  expect tab.has_text(css(".next-step"), "Two example strokes")
  first = layouts(tab)
  press(tab, "Lock Bone 1")
  expect_in_place(tab, "Still to be locked", first)
  tab.click("Next specimen")
  expect_in_place(tab, "Scanning the block…", first)
  settle()
  expect_in_place(tab, "Start with a bone", first)
  drag_through(tab, :top, [(10, 10)])
  expect_in_place(tab, "Nothing is holding the bone back", first)
  press(tab, "Lock Bone 1")
  expect_in_place(tab, "Every cell is locked", first)
  press(tab, "Unlock Bone 1")
  tab.click("Paint it for me")
  press(tab, "Check my work")
  expect_in_place(tab, "with what it really is", first)
  set_reach(tab, 0)
  expect_in_place(tab, "raise Reach", first)

  // The five bones are locked as they're painted, and Bone 1 walls off a corner of the block.
  tab.store_file("strokes/2", json.encode(Saved { strokes: round_a_corner }))
  settle()
  for bone in labels.bones { press(tab, "Lock {bone.title}") }
  set_reach(tab, 9)
  expect_in_place(tab, "Locked bones wall these cells off", first)
  tab.type("Top slice", "1")
  dab_rock(tab, 0, 0)
  expect_in_place(tab, "This specimen is finished", first)
}

const round_a_corner: List<Stroke> = [
  speck(:bone_1, 0, 1, 0),
  speck(:bone_1, 0, 0, 1),
  speck(:bone_1, 1, 0, 0),
  speck(:bone_2, 9, 20, 20),
  speck(:bone_3, 9, 30, 30),
  speck(:bone_4, 9, 40, 40),
  speck(:bone_5, 9, 50, 50),
  speck(:rock, 9, 60, 60),
]

fn speck(label: Label, index: Int, column: Int, row: Int) -> Stroke {
  Stroke { label, slice: Slice { plane: :top, index }, size: 1, path: [Point { column, row }] }
}

const whole_page = css(".lab")

// The spot of the screen where a cell of the top view was when it was `seen`, as a point of the
// page. A step that aimed at the view itself would follow it, and scroll to it.
fn same_spot(tab: BrowserTab, seen: BoundingBox, column: Int, row: Int) -> (F64, F64) {
  (page, cell) = (tab.bounding_box(whole_page), seen.width / 96.0)
  (seen.x + (F64(column) + 0.5) * cell - page.x, seen.y + (F64(row) + 0.5) * cell - page.y)
}

fn touch(tab: BrowserTab, seen: BoundingBox, column: Int, row: Int) {
  (x, y) = same_spot(tab, seen, column, row)
  tab.finger_down(whole_page, x, y)
}

fn tap(tab: BrowserTab, seen: BoundingBox, column: Int, row: Int) {
  touch(tab, seen, column, row)
  tab.finger_up()
}

test "a level drag stays on its row when the first advice arrives under it" {
  set_time_limit(120s)
  tab = open_phone(320, 568)
  turn_to(tab, "Next")
  tab.scroll_by(css(".masthead"), 0.0, 200.0)
  seen = tab.bounding_box(stage(:top))
  expect seen.y + seen.height * 41.0 / 72.0 < 568.0
  tap(tab, seen, 20, 30)
  settle()
  tab.tap("Rock")
  tap(tab, seen, 5, 5)
  touch(tab, seen, 10, 40)
  expect tab.is_visible("Now mark some rock")
  for column in 20..=60 by 10 {
    wait(200ms)
    (x, y) = same_spot(tab, seen, column, 40)
    tab.finger_move(whole_page, x, y)
  }

  tab.finger_up()
  settle()
  expect tab.is_visible("Go to that slice")
  path = saved_strokes(tab, 2)[2].path
  expect Set.of(path.map(point => point.row)).keys() == [40] and path.last()?.column == 60
}

test "a newcomer's first two taps on one spot paint one cell" {
  set_time_limit(120s)
  tab = open_phone(390, 844)
  seen = tab.bounding_box(stage(:top))
  for _ in 0..2 {
    tap(tab, seen, 5, 20)
    settle()
  }

  expect saved_strokes(tab)[2..].flat_map(stroke => stroke.path)
    == List.filled(2, Point { column: 5, row: 20 })
}

test "the views stay put when the advice is half off the screen" {
  set_time_limit(120s)
  tab = open_phone(320, 568)
  press(tab, "Lock Bone 1")
  tab.scroll_by(css(".masthead"), 0.0, -9999.0)
  tab.scroll_by(css(".masthead"), 0.0, tab.bounding_box(css(".next-step p:last-of-type")).y - 1.0)
  seen = tab.bounding_box(stage(:top))
  tab.press("ctrl+z")
  settle()
  expect tab.is_visible("Go to that slice") and tab.bounding_box(stage(:top)) == seen
  expect tab.bounding_box(css(".next-step h2")).y < 0.0 < seen.y < 568.0
}
