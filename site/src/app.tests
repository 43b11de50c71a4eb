import json
import test_tabs { BoundingBox, BrowserTab, css, open_tab, wait }
import ./drawer { Saved }
import ./lab_steps {
  brief_notices, drag_through, notices, open_lab, open_page, open_phone, press, saved_strokes,
  settle, stage, turn_to, volumes,
}
import ./labels { Label }
import ./slices { Point, Slice }
import ./strokes { Stroke }

with test_tabs

// Phones, each side of each change of layout, and wide screens.
const widths = [320, 360, 420, 421, 620, 621, 820, 1100, 1101, 1120, 1280, 1900]

// Nothing spills out of its box or has to be scrolled to, and each bar is long enough to read.
fn expect_to_fit(tab: BrowserTab) {
  for width in widths {
    tab.resize(width, 740)
    boxes = [
      "html",
      ".pane > header",
      ".bones, .bones div",
      ".bones :is(th, td)",
      ".scores li, .scores span",
    ]
    spills = boxes.filter(box => tab.overflows_horizontally(css(box)))
    expect spills.map(box => "{box} at {width}") == []
    table = tab.bounding_box(css(".bones table"))
    expect table.x + table.width <= F64(width)
    expect tab.bounding_boxes(css(".scores meter")).all(bar => bar.width >= 40.0)
  }
}

test "the page fits a phone, a tablet and a laptop, with a mouse or a finger" {
  set_time_limit(240s)
  tab = if each(true, false) { open_phone(1900, 900) } else { open_page() }

  // The narrowest view has the badge.
  for _ in 0..6 { press(tab, "Paint it for me") }
  for button in ["Go to that slice", "Check my work"] { press(tab, button) }
  expect tab.has_text(css(".plane-side"), "Paint here next")
  expect_to_fit(tab)

  // The third specimen has the longest names, and these give the widest figures.
  dabs = [(40, 30), (49, 30), (58, 30), (40, 39), (49, 39)]
  made = List.filled_by(5, i => speck(labels.bones[i], 24, dabs[i].0, dabs[i].1))
  tab.store_file("strokes/3", json.encode(Saved { strokes: made }))
  for _ in 0..2 { turn_to(tab, "Next") }
  drag_through(tab, :top, [(5, 5), (90, 5), (90, 68), (5, 68)])
  press(tab, "Check my work")
  expect tab.is_visible("second vertebra") and volumes(tab)[0].size >= "100,000 mm³".size
  for heading in ["Volume", "Fragments"] {
    tab.click(heading)
    expect_to_fit(tab)
  }
}

test "the toolbar is one row on a small laptop" {
  set_time_limit(120s)
  tab = open_lab()
  one_row = tab.bounding_box(css(".toolbar")).height
  tab.resize(1366, 650)
  expect tab.bounding_box(css(".toolbar")).height == one_row
}

test "on a phone, the first findings don't push the view out from under a finger" {
  set_time_limit(120s)
  tab = open_lab()
  tab.resize(360, 900)
  tab.click("Next specimen")
  expect tab.is_visible("Scanning the block…")
  before = tab.bounding_box(stage(:top))
  settle()
  expect tab.is_visible("Start with a bone") and tab.bounding_box(stage(:top)) == before
}

fn lies_within(inner: BoundingBox, outer: BoundingBox) -> Bool {
  outer.x <= inner.x <= outer.x + outer.width - inner.width
    and outer.y <= inner.y <= outer.y + outer.height - inner.height
}

// How far down the page each view is, at each width. The advice's height counts too, since a page
// that grows or shrinks can be scrolled by the browser.
fn layouts(tab: BrowserTab) -> List<Text> {
  var found = List<Text>()
  tab.scroll_by(css(".masthead"), 0.0, -9999.0)
  for width in widths {
    tab.resize(width, 900)
    (top, card) = (tab.bounding_box(css(".masthead")).y, tab.bounding_box(css(".next-step")))
    offsets = tab.bounding_boxes(css(".stage")).map(box => (box.y - top).to_fixed(1))
    found.push("{offsets.join(", ")} under {card.height.to_fixed(1)} at {width}")

    // All its words and buttons show, and none lies over another.
    parts = tab.bounding_boxes(css(".next-step :is(h2, p, button)"))
    expect parts.all(part => lies_within(part, card))
    expect parts.all(part => parts.count(other => other.overlaps(part)) == 1)
    expect not tab.overflows_horizontally(css(".next-step, .next-step button"))
  }

  found
}

fn expect_in_place(tab: BrowserTab, words: Str, expected: [Text]) {
  expect tab.has_text(css(".next-step"), words)
  expect layouts(tab) == expected
}

test "the views stay where they are, whatever the findings say, with a mouse or a finger" {
  set_time_limit(480s)
  tab = if each(true, false) { open_phone(1900, 900) } else { open_page() }
  expect tab.has_text(css(".next-step"), "Two example strokes")
  first = layouts(tab)
  press(tab, "Lock Bone 1")
  expect_in_place(tab, "Still to be locked", first)
  tab.click("Next specimen")
  expect_in_place(tab, "Scanning the block…", first)
  settle()
  expect_in_place(tab, "Start with a bone", first)
  drag_through(tab, :top, [(10, 10)])
  expect_in_place(tab, "Nothing is holding the bone back", first)
  press(tab, "Lock Bone 1")
  expect_in_place(tab, "Every cell is locked", first)
  press(tab, "Unlock Bone 1")
  tab.click("Paint it for me")
  tab.click("Check my work")
  settle()
  expect_in_place(tab, "with what it really is", first)
  tab.type("Reach", "0")
  settle()
  expect_in_place(tab, "raise Reach", first)

  // The five bones are locked as they're painted, and Bone 1 walls off a corner of the block.
  tab.store_file("strokes/2", json.encode(Saved { strokes: round_a_corner }))
  settle()
  for bone in labels.bones { press(tab, "Lock {bone.title}") }
  tab.type("Reach", "9")
  settle()
  expect_in_place(tab, "Locked bones wall these cells off", first)
  tab.type("Top slice", "1")
  tab.click("Rock")
  drag_through(tab, :top, [(0, 0)])
  expect_in_place(tab, "This specimen is finished", first)
}

const round_a_corner: List<Stroke> = [
  speck(:bone_1, 0, 1, 0),
  speck(:bone_1, 0, 0, 1),
  speck(:bone_1, 1, 0, 0),
  speck(:bone_2, 9, 20, 20),
  speck(:bone_3, 9, 30, 30),
  speck(:bone_4, 9, 40, 40),
  speck(:bone_5, 9, 50, 50),
  speck(:rock, 9, 60, 60),
]

fn speck(label: Label, index: Int, column: Int, row: Int) -> Stroke {
  Stroke { label, slice: Slice { plane: :top, index }, size: 1, path: [Point { column, row }] }
}

test "on a phone, Help opens at its top" {
  set_time_limit(120s)
  tab = open_lab()
  tab.resize(360, 640)
  press(tab, "Help")
  expect tab.is_focused("Back to the block")
  expect tab.bounding_box(css("dialog h2")).y > tab.bounding_box(css("dialog")).y
}

test "a press goes through a brief notice, to the slice beneath" {
  set_time_limit(120s)
  tab = open_page()
  press(tab, "Lock Bone 1")
  tab.resize(1280, 660)
  drag_through(tab, :top, [(5, 5)])
  (notice, side) = (tab.bounding_box(css(".toast")), tab.bounding_box(stage(:side)))
  expect notice.overlaps(side)

  // This is the notice's top right corner, where a button to dismiss it would be.
  row = ((notice.y + 12.0 - side.y) / side.height * 48.0).to_int_clamped(0, 47)
  tab.press("r")
  drag_through(tab, :side, [(68, row)])
  expect brief_notices(tab).size == 1 and saved_strokes(tab).size == 3

  // The step would have scrolled the cell out from under anything that was in its way.
  expect tab.bounding_box(stage(:side)) == side
}

test "a brief notice replaces the last, and leaves one that waits to be dismissed" {
  set_time_limit(120s)
  tab = open_page()
  tab.set_storage_full(true)
  press(tab, "Lock Bone 1")
  for key in ["1", "r"] {
    tab.press(key)
    drag_through(tab, :top, [(52, 16)])
  }

  expect brief_notices(tab) == ["Bone 1 is locked, so those cells were skipped."]
  expect notices(tab).size == 1
  wait(5s)
  expect brief_notices(tab) == [] and notices(tab).size == 1
  tab.click("Dismiss")
  expect notices(tab) == []
}

test "every tip is on something that the keyboard can reach" {
  set_time_limit(120s)
  tab = open_lab()
  tab.click("Paint it for me")
  tab.click("Check my work")
  settle()
  expect tab.count(css("[data-tip]")) > 10
  expect tab.count(css("[data-tip]:not(button, input, [tabindex='0'])")) == 0
}

test "nothing that a person does at random breaks the page" {
  set_time_limit(3m)
  tab = open_tab("/")
  tab.set_frame_rate(8)
  settle()
  tab.run_random_steps(40)
  expect tab.is_visible("Fossil Slice Separator")
}
