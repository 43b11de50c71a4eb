// Painting, Undo and Clear, when two tabs have one specimen open.
import json
import random
import test_tabs { css, wait }
import ./drawer { Drawer, Saved }
import ./examples { example_strokes }
import ./fake_drawer { FakeDrawer, in_drawer, save_unheard }
import ./lab_steps {
  dab_at, drag_through, open_lab, open_page, paint_on, point_at_cell, press, reload, saved_columns,
  saved_strokes, settle, turn_to,
}
import ./scan { Specimen }
import ./slices { Point }
import ./strokes { Stroke }

with test_tabs

test "two tabs that paint at the same time keep both strokes, and neither can undo the other's" {
  set_time_limit(120s)
  (one, other) = (open_lab(), open_page())
  point_at_cell(one, :top, 10, 10)
  one.pointer_down()
  drag_through(other, :top, [(30, 30)])
  one.pointer_up()
  settle()
  expect paint_on(one, :top, 30, 30) == :bone_1 and paint_on(other, :top, 10, 10) == :bone_1
  expect other.is_disabled("Undo")
  one.click("Undo")
  expect paint_on(one, :top, 30, 30) == :bone_1 and one.is_disabled("Undo")
}

test "two tabs that save at the same moment keep both strokes"
    with Drawer = FakeDrawer { is_stalled: true } {
  set_time_limit(120s)
  (tab, other) = (open_lab(), open_page())
  dab_at(tab, 10)
  dab_at(other, 20)
  expect in_drawer() == []
  Drawer.is_stalled = false
  wait(10s)
  expect in_drawer().map(stroke => stroke.path[0].column) == [10, 20]
}

test "a stroke is added to those of another tab, even if this one hasn't heard of them"
    with Drawer = FakeDrawer {} {
  set_time_limit(120s)
  tab = open_lab()
  save_unheard(example_strokes[1])
  drag_through(tab, :top, [(10, 10)])
  expect in_drawer().map(stroke => stroke.label) == [:rock, :bone_1]
  expect paint_on(tab, :top, 48, 42) == :rock and paint_on(tab, :top, 10, 10) == :bone_1

  tab.click("Undo")
  expect in_drawer() == [example_strokes[1]] and tab.is_disabled("Undo")
}

test "a stroke that had no room is saved with the next, after any of another tab's" {
  set_time_limit(120s)
  theirs: Specimen = each(1, 2)
  (tab, other) = (open_lab(), open_page())
  if theirs == 2 { turn_to(other, "Next") }
  tab.set_storage_full(true)
  drag_through(tab, :top, [(10, 10)])
  tab.set_storage_full(false)
  drag_through(other, :top, [(30, 30)])
  drag_through(tab, :top, [(20, 20)])
  reload(tab)
  expect saved_columns(tab, 1) == if theirs == 1 { [30, 10, 20] } else { [10, 20] }
  expect saved_columns(tab, 2) == if theirs == 1 { [] } else { [30] }
}

test "once there's room, two tabs save every stroke, once and in order" {
  set_time_limit(180s)
  var rng = random.new(each(1, 2))
  tabs = [open_lab(), open_page()]
  for tab in tabs { tab.type("Reach", "0") }

  // The last two turns give each tab a stroke with room to save it.
  var opened: [Specimen; 2] = [1, 1], made = List<(Int, Specimen, Int)>()
  for column in 0..14 {
    who = if column < 12 { rng.below(2) } else { column - 12 }
    tabs[who].set_storage_full(column < 12 and rng.below(2) == 0)
    if rng.below(4) == 0 {
      tabs[who].click(if opened[who] == 1 { "Next specimen" } else { "Previous specimen" })
      opened[who] = 3 - opened[who]
    }

    dab_at(tabs[who], column)
    made.push((who, opened[who], column))
  }

  for specimen in [Specimen(1), Specimen(2)] {
    saved = saved_columns(tabs[0], specimen)
    expect saved.size == made.count(it => it.1 == specimen)
    for who in 0..2 {
      own = made.filter(it => it.0 == who and it.1 == specimen).map(it => it.2)
      expect saved.filter(column => own.has(column)) == own
    }
  }
}

test "another tab's work on another specimen doesn't end Undo" {
  set_time_limit(120s)
  tab = open_lab()
  drag_through(tab, :top, [(10, 10)])
  tab.store_file("strokes/2", json.encode(Saved { strokes: example_strokes }))
  tab.click("Undo")
  expect saved_strokes(tab) == [] and saved_strokes(tab, 2) == example_strokes
}

test "a button that goes by strokes that are out of date only brings them up to date"
    with Drawer = FakeDrawer {} {
  set_time_limit(120s)
  tab = open_lab()
  tab.type("Reach", "0")
  for at, button in ["Undo", "Redo", "Clear all strokes", "Paint it for me"] {
    for column in [10, 20] { drag_through(tab, :top, [(column, 10 + 5 * at)]) }
    press(tab, "Undo")

    save_unheard(Stroke { ..example_strokes[0], path: [Point { column: 90, row: 10 + 5 * at }] })

    before = in_drawer()
    tab.click(button)
    if button == "Clear all strokes" { tab.click("Clear") }
    settle()
    expect in_drawer() == before
    expect paint_on(tab, :top, 90, 10 + 5 * at) == :bone_1
  }
}

test "the question closes if another tab paints on that specimen, and nothing is cleared" {
  set_time_limit(120s)
  (tab, other) = (open_page(), open_page())
  tab.click("Clear all strokes")
  other.store_file("strokes/2", json.encode(Saved { strokes: example_strokes }))
  expect tab.is_visible(css("dialog"))
  drag_through(other, :top, [(10, 10)])
  expect not tab.is_visible(css("dialog"))
  for either in [tab, other] {
    reload(either)
    expect [(52, 16), (48, 42), (10, 10)].map(
      ((column, row)) => paint_on(either, :top, column, row)
    ) == [:bone_1, :rock, :bone_1]
  }
}

test "a yes clears nothing if another tab has painted unheard" with Drawer = FakeDrawer {} {
  set_time_limit(120s)
  tab = open_page()
  tab.click("Clear all strokes")
  added = Stroke { ..example_strokes[0], path: [Point { column: 10, row: 10 }] }
  for stroke in example_strokes + [added] { save_unheard(stroke) }
  press(tab, "Clear")
  expect in_drawer() == example_strokes + [added] and tab.is_disabled("Undo")
  expect paint_on(tab, :top, 10, 10) == :bone_1 and paint_on(tab, :top, 48, 42) == :rock
}
