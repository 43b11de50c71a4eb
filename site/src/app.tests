import test_tabs { BrowserTab, css, open_tab, wait }
import ./lab_steps {
  brief_notices, drag_through, notices, open_lab, open_page, press, saved_strokes, settle, stage,
}

with test_tabs

test "the page fits a phone, a tablet and a laptop" {
  set_time_limit(120s)
  tab = open_lab()
  tab.click("Paint it for me")
  tab.click("Check my work")
  settle()
  for (width, height) in [(360, 740), (820, 1100), (1120, 700), (1280, 800)] {
    tab.resize(width, height)
    expect not tab.overflows_horizontally(css("html"))
    table = tab.bounding_box(css(".bones table"))
    expect table.x + table.width <= F64(width)
  }
}

test "the toolbar is one row on a small laptop" {
  set_time_limit(120s)
  tab = open_lab()
  one_row = tab.bounding_box(css(".toolbar")).height
  tab.resize(1366, 650)
  expect tab.bounding_box(css(".toolbar")).height == one_row
}

test "on a phone, the first findings don't push the view out from under a finger" {
  set_time_limit(120s)
  tab = open_lab()
  tab.resize(360, 900)
  tab.click("Next specimen")
  expect tab.is_visible("Scanning the block…")
  before = tab.bounding_box(stage(:top))
  settle()
  expect tab.is_visible("Start with a bone") and tab.bounding_box(stage(:top)) == before
}

// How far down the page the top view is, at each side of each change of layout.
fn view_offsets(tab: BrowserTab) -> List<Text> {
  var offsets = List<Text>()
  for width in [320, 620, 621, 1100, 1101] {
    tab.resize(width, 900)
    offset = tab.bounding_box(stage(:top)).y - tab.bounding_box(css(".masthead")).y
    offsets.push("{offset.to_fixed(0)} at {width}")
  }

  offsets
}

test "the views stay where they are, whatever the findings say" {
  set_time_limit(180s)
  tab = open_tab("/")
  tab.set_frame_rate(8)
  settle()
  with_examples = view_offsets(tab)
  press(tab, "Lock Bone 1")
  expect tab.has_text(css(".next-step"), "Still to be locked")
    and view_offsets(tab) == with_examples
  tab.click("Next specimen")
  expect tab.is_visible("Scanning the block…") and view_offsets(tab) == with_examples
  settle()
  expect tab.is_visible("Start with a bone") and view_offsets(tab) == with_examples
  drag_through(tab, :top, [(10, 10)])
  expect tab.is_visible("Now mark some rock") and view_offsets(tab) == with_examples
  press(tab, "Lock Bone 1")
  expect tab.has_text(css(".next-step"), "Every cell is locked")
    and view_offsets(tab) == with_examples
  press(tab, "Unlock Bone 1")
  tab.click("Paint it for me")
  tab.click("Check my work")
  settle()
  expect tab.is_visible("Go to that slice") and view_offsets(tab) == with_examples
  tab.type("Reach", "0")
  settle()
  expect tab.has_text(css(".next-step"), "no label") and view_offsets(tab) == with_examples
}

test "on a phone, Help opens at its top" {
  set_time_limit(120s)
  tab = open_lab()
  tab.resize(360, 640)
  press(tab, "Help")
  expect tab.is_focused("Back to the block")
  expect tab.bounding_box(css("dialog h2")).y > tab.bounding_box(css("dialog")).y
}

test "a press goes through a brief notice, to the slice beneath" {
  set_time_limit(120s)
  tab = open_page()
  press(tab, "Lock Bone 1")
  tab.resize(1280, 660)
  drag_through(tab, :top, [(5, 5)])
  (notice, side) = (tab.bounding_box(css(".toast")), tab.bounding_box(stage(:side)))
  expect notice.overlaps(side)

  // This is the notice's top right corner, where a button to dismiss it would be.
  row = ((notice.y + 12.0 - side.y) / side.height * 48.0).to_int_clamped(0, 47)
  tab.press("r")
  drag_through(tab, :side, [(68, row)])
  expect brief_notices(tab).size == 1 and saved_strokes(tab).size == 3

  // The step would have scrolled the cell out from under anything that was in its way.
  expect tab.bounding_box(stage(:side)) == side
}

test "a brief notice replaces the last, and leaves one that waits to be dismissed" {
  set_time_limit(120s)
  tab = open_page()
  tab.set_storage_full(true)
  press(tab, "Lock Bone 1")
  for key in ["1", "r"] {
    tab.press(key)
    drag_through(tab, :top, [(52, 16)])
  }

  expect brief_notices(tab) == ["Bone 1 is locked, so those cells were skipped."]
  expect notices(tab).size == 1
  wait(5s)
  expect brief_notices(tab) == [] and notices(tab).size == 1
  tab.click("Dismiss")
  expect notices(tab) == []
}

test "every tip is on something that the keyboard can reach" {
  set_time_limit(120s)
  tab = open_lab()
  tab.click("Paint it for me")
  tab.click("Check my work")
  settle()
  expect tab.count(css("[data-tip]")) > 10
  expect tab.count(css("[data-tip]:not(button, input, [tabindex='0'])")) == 0
}

test "nothing that a person does at random breaks the page" {
  set_time_limit(3m)
  tab = open_tab("/")
  tab.set_frame_rate(8)
  settle()
  tab.run_random_steps(40)
  expect tab.is_visible("Fossil Slice Separator")
}
