// How brief notices share the screen with the views, and with notices that wait to be dismissed.
import test_tabs { css, wait }
import ./lab_steps { brief_notices, drag_through, notices, open_page, press, saved_strokes, stage }

with test_tabs

test "a press goes through a brief notice, to the slice beneath" {
  set_time_limit(120s)
  tab = open_page()
  press(tab, "Lock Bone 1")
  tab.resize(1280, 660)
  drag_through(tab, :top, [(5, 5)])
  (notice, side) = (tab.bounding_box(css(".toast")), tab.bounding_box(stage(:side)))
  expect notice.overlaps(side)

  // This is the notice's top right corner, where a button to dismiss it would be.
  row = ((notice.y + 12.0 - side.y) / side.height * 48.0).to_int_clamped(0, 47)
  tab.press("r")
  drag_through(tab, :side, [(68, row)])
  expect brief_notices(tab).size == 1 and saved_strokes(tab).size == 3

  // The step would have scrolled the cell out from under anything that was in its way.
  expect tab.bounding_box(stage(:side)) == side
}

test "a brief notice replaces the last, and leaves one that waits to be dismissed" {
  set_time_limit(120s)
  tab = open_page()
  tab.set_storage_full(true)
  press(tab, "Lock Bone 1")
  for key in ["1", "r"] {
    tab.press(key)
    drag_through(tab, :top, [(52, 16)])
  }

  expect brief_notices(tab) == ["Bone 1 is locked, so those cells were skipped."]
  expect notices(tab).size == 1
  wait(5s)
  expect brief_notices(tab) == [] and notices(tab).size == 1
  tab.click("Dismiss")
  expect notices(tab) == []
}
