// Painting and reading the report on a touch screen.
import test_tabs { BoundingBox, BrowserTab, css, wait }
import ./lab_steps { open_phone, press, saved_strokes, settle, stage, turn_to }
import ./slices { Point }

with test_tabs

const whole_page = css(".lab")

// The spot of the screen where a cell of the top view was when it was `seen`, as a point of the
// page. A step that aimed at the view itself would follow it, and scroll to it.
fn same_spot(tab: BrowserTab, seen: BoundingBox, column: Int, row: Int) -> (F64, F64) {
  (page, cell) = (tab.bounding_box(whole_page), seen.width / 96.0)
  (seen.x + (F64(column) + 0.5) * cell - page.x, seen.y + (F64(row) + 0.5) * cell - page.y)
}

fn touch(tab: BrowserTab, seen: BoundingBox, column: Int, row: Int) {
  (x, y) = same_spot(tab, seen, column, row)
  tab.finger_down(whole_page, x, y)
}

fn tap(tab: BrowserTab, seen: BoundingBox, column: Int, row: Int) {
  touch(tab, seen, column, row)
  tab.finger_up()
}

test "a level drag stays on its row when the first advice arrives under it" {
  set_time_limit(120s)
  tab = open_phone(320, 568)
  turn_to(tab, "Next")
  tab.scroll_by(css(".masthead"), 0.0, 200.0)
  seen = tab.bounding_box(stage(:top))
  expect seen.y + seen.height * 41.0 / 72.0 < 568.0
  tap(tab, seen, 20, 30)
  settle()
  tab.tap("Rock")
  tap(tab, seen, 5, 5)
  touch(tab, seen, 10, 40)
  expect tab.is_visible("Now mark some rock")
  for column in 20..=60 by 10 {
    wait(200ms)
    (x, y) = same_spot(tab, seen, column, 40)
    tab.finger_move(whole_page, x, y)
  }

  tab.finger_up()
  settle()
  expect tab.is_visible("Go to that slice")
  path = saved_strokes(tab, 2)[2].path
  expect Set.of(path.map(point => point.row)).keys() == [40] and path.last()?.column == 60
}

test "a newcomer's first two taps on one spot paint one cell" {
  set_time_limit(120s)
  tab = open_phone(390, 844)
  seen = tab.bounding_box(stage(:top))
  for _ in 0..2 {
    tap(tab, seen, 5, 20)
    settle()
  }

  expect saved_strokes(tab)[2..].flat_map(stroke => stroke.path)
    == List.filled(2, Point { column: 5, row: 20 })
}

test "the views stay put when the advice is half off the screen" {
  set_time_limit(120s)
  tab = open_phone(320, 568)
  press(tab, "Lock Bone 1")
  tab.scroll_by(css(".masthead"), 0.0, -9999.0)
  tab.scroll_by(css(".masthead"), 0.0, tab.bounding_box(css(".next-step p:last-of-type")).y - 1.0)
  seen = tab.bounding_box(stage(:top))
  tab.press("ctrl+z")
  settle()
  expect tab.is_visible("Go to that slice") and tab.bounding_box(stage(:top)) == seen
  expect tab.bounding_box(css(".next-step h2")).y < 0.0 < seen.y < 568.0
}

test "the report and the scores fit a phone that's 320 pixels wide" {
  set_time_limit(120s)
  tab = open_phone(320, 740)
  for _ in 0..6 { press(tab, "Paint it for me") }
  press(tab, "Check my work")
  expect tab.texts(css(".bones tbody tr", showing: "Bone"))[0]
    == "Bone 1 Lock 12,906 mm³ 1 Bone 2 Bone 3 Bone 4"
  expect tab.texts(css(".percent")) == ["96%", "95%", "96%", "91%", "97%"]
  expect tab.bounding_boxes(css(".contact")).all(box => box.x + box.width <= 320.0)
  expect tab.bounding_boxes(css(".scores meter")).count(box => box.width >= 40.0) == 5
  expect not tab.overflows_horizontally(css("html, .bones, .bones div"))
}
