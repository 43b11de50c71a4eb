import json
import random
import test_tabs { BrowserTab, css, open_blank_tab, open_tab }
import ./drawer { Drawer }
import ./fake_drawer { FakeDrawer, in_drawer, save_unheard }
import ./lab_steps {
  notices, open_other_tab, reload, saved_columns, tally, turn_to, untouched,
  drag_through, open_lab, paint_on, point_at_cell, positions, saved_strokes, settle, stage,
}
import ./notebook { example_strokes }
import ./slices { Point }

with test_tabs

test "a newcomer's example strokes are right, and stay cleared once they're cleared" {
  set_time_limit(120s)
  truth = Scan.of(1).truth
  for stroke in example_strokes {
    expect stroke.mark(shape).cells.all(cell => truth[cell] == stroke.label)
  }

  tab = open_tab("/")
  tab.set_frame_rate(8)
  settle()
  expect tab.is_visible("Go to that slice")
  tab.click("Clear all strokes")
  tab.reload()
  settle()
  expect tally(tab) == untouched
}

test "each specimen keeps its own strokes, through a reload" {
  set_time_limit(120s)
  tab = open_lab()
  expect tab.is_disabled("Previous specimen")
  drag_through(tab, :top, [(10, 10)])
  tab.click("Check my work")
  tab.type("Top slice", "3")
  tab.click("Next specimen")
  expect tab.is_visible("Scanning the block…")
  settle()
  expect tally(tab) == untouched and tab.is_disabled("Undo") and tab.is_visible("Check my work")
  expect positions(tab) == ["25", "37", "49"]
  drag_through(tab, :top, [(30, 30)])

  tab.reload()
  settle()
  expect tab.is_visible("Specimen 2") and paint_on(tab, :top, 30, 30) == :bone_1
  tab.click("Previous specimen")
  settle()
  expect paint_on(tab, :top, 10, 10) == :bone_1 and paint_on(tab, :top, 30, 30) == :unlabeled
}

test "a half-made stroke doesn't land on the next specimen" {
  set_time_limit(120s)
  tab = open_lab()
  point_at_cell(tab, :top, 10, 10)
  tab.pointer_down()
  tab.press_in("Next specimen", "enter")
  tab.pointer_up()
  settle()
  expect tab.is_visible("Specimen 2") and tally(tab) == untouched
}

test "two tabs that paint at the same time keep both strokes, and neither can undo the other's" {
  set_time_limit(120s)
  (one, other) = (open_lab(), open_tab("/"))
  other.set_frame_rate(8)
  settle()
  point_at_cell(one, :top, 10, 10)
  one.pointer_down()
  drag_through(other, :top, [(30, 30)])
  one.pointer_up()
  settle()
  expect paint_on(one, :top, 30, 30) == :bone_1 and paint_on(other, :top, 10, 10) == :bone_1
  expect other.is_disabled("Undo")
  one.click("Undo")
  expect paint_on(one, :top, 30, 30) == :bone_1 and one.is_disabled("Undo")
}

test "a stroke is added to those of another tab, even if this one hasn't heard of them"
    with Drawer = FakeDrawer {} {
  set_time_limit(120s)
  tab = open_lab()
  save_unheard(example_strokes[1])
  drag_through(tab, :top, [(10, 10)])
  expect in_drawer().map(stroke => stroke.label) == [:rock, :bone_1]
  expect paint_on(tab, :top, 48, 42) == :rock and paint_on(tab, :top, 10, 10) == :bone_1

  tab.click("Undo")
  expect in_drawer() == [example_strokes[1]] and tab.is_disabled("Undo")
}

test "a button that goes by strokes that are out of date only brings them up to date"
    with Drawer = FakeDrawer {} {
  set_time_limit(120s)
  tab = open_lab()
  tab.type("Reach", "0")
  for at, button in ["Undo", "Redo", "Clear all strokes", "Paint it for me"] {
    for column in [10, 20] { drag_through(tab, :top, [(column, 10 + 5 * at)]) }
    tab.click("Undo")
    settle()

    save_unheard(Stroke { ..example_strokes[0], path: [Point { column: 90, row: 10 + 5 * at }] })

    before = in_drawer()
    tab.click(button)
    settle()
    expect in_drawer() == before
    expect paint_on(tab, :top, 90, 10 + 5 * at) == :bone_1
  }
}

test "painting goes on when storage is damaged or full" {
  set_time_limit(120s)
  tab = open_lab()
  tab.store(:local, "notebook", "[oops")
  tab.store(:local, "specimen", "-4")
  tab.reload()
  settle()
  tab.set_storage_full(true)
  drag_through(tab, :top, [(10, 10)])
  expect tab.is_visible("Specimen 1") and paint_on(tab, :top, 10, 10) == :bone_1
}

const unreadable = "Specimen 1's saved strokes couldn't be read, so it has started empty."

const stray =
  "Some of your saved strokes couldn't be read, and there's no telling which specimen's."

test "she's told if her saved strokes can't be read" {
  set_time_limit(120s)
  tab = open_lab()
  drag_through(tab, :top, [(10, 10)])
  saved = tab.stored_file("strokes/1")?.text() else panic("there's a file")
  tab.store_file("strokes/1", saved.replace(`"size":3`, `"size":10`))
  tab.reload()
  settle()
  expect tab.is_visible(unreadable)
}

test "a notebook is either read or reported, and its text is never lost" {
  set_time_limit(180s)
  sound = `{"strokes":[[1,` + json.encode(example_strokes) + "]]}"
  cases: List<(Text, List<Text>)> = [
    (sound, []),
    (sound.first_bytes(sound.size / 2), [stray, unreadable]),
    (sound.replace("bone_1", "bone_6"), [unreadable]),
    (sound.replace("[[1,", "[[1000,"), [stray]),
    (sound.replace("path", "route"), [unreadable]),
  ]

  for at, (text, expected) in cases {
    tab = open_blank_tab(browser: "browser {at}")
    tab.store(:local, "notebook", text)
    tab.visit("/")
    tab.set_frame_rate(8)
    settle()
    expect notices(tab).sorted() == expected and (tally(tab) == untouched) == (text != sound)
    drag_through(tab, :top, [(10, 10)])
    reload(tab)
    expect notices(tab) == [] and tab.stored(:local, "notebook") == text
    tab.close()
  }
}

// A stroke of one point with Bone 1, as the page saved it when all specimens shared one value.
fn old_dab(column: Int, size: Int = 3) -> Text {
  `{"label":"bone_1","slice":{"plane":"top","index":24},"size":SIZE,"path":[{"column":AT,"row":AT}]}`
    .replace("SIZE", "{size}")
    .replace("AT", "{column}")
}

const all_bone = "331,776 bone + 0 rock + 0 unlabeled = 331,776 cells"

test "a damaged stroke that an earlier page saved costs only its own specimen" {
  set_time_limit(120s)
  text = `{"strokes":[[1,[` + old_dab(10) + "]],[2,[" + old_dab(30, size: 30) + "]]]}"
  tab = open_lab()
  tab.store(:local, "notebook", text)
  reload(tab)
  expect tally(tab) == all_bone and paint_on(tab, :top, 10, 10) == :bone_1
  turn_to(tab, "Next")
  expect tally(tab) == untouched
  expect notices(tab) == ["Specimen 2's saved strokes couldn't be read, so it has started empty."]

  drag_through(tab, :top, [(20, 20)])
  reload(tab)
  expect paint_on(tab, :top, 20, 20) == :bone_1 and paint_on(tab, :top, 30, 30) == :unlabeled
  turn_to(tab, "Previous")
  expect tally(tab) == all_bone and paint_on(tab, :top, 10, 10) == :bone_1
  expect notices(tab) == [] and tab.stored(:local, "notebook") == text
}

test "a stroke that had no room is saved with the next, after any of another tab's" {
  set_time_limit(120s)
  theirs: Specimen = each(1, 2)
  (tab, other) = (open_lab(), open_other_tab())
  if theirs == 2 { turn_to(other, "Next") }
  tab.set_storage_full(true)
  drag_through(tab, :top, [(10, 10)])
  tab.set_storage_full(false)
  drag_through(other, :top, [(30, 30)])
  drag_through(tab, :top, [(20, 20)])
  reload(tab)
  expect saved_columns(tab, 1) == if theirs == 1 { [30, 10, 20] } else { [10, 20] }
  expect saved_columns(tab, 2) == if theirs == 1 { [] } else { [30] }
}

test "once there's room, two tabs save every stroke, once and in order" {
  set_time_limit(180s)
  var rng = random.new(each(1, 2))
  tabs = [open_lab(), open_other_tab()]
  for tab in tabs { tab.type("Reach", "0") }

  // The last two turns give each tab a stroke with room to save it.
  var opened: [Specimen; 2] = [1, 1], made = List<(Int, Specimen, Int)>()
  for column in 0..14 {
    who = if column < 12 { rng.below(2) } else { column - 12 }
    tabs[who].set_storage_full(column < 12 and rng.below(2) == 0)
    if rng.below(4) == 0 {
      tabs[who].click(if opened[who] == 1 { "Next specimen" } else { "Previous specimen" })
      opened[who] = 3 - opened[who]
    }

    tabs[who].type("Side slice", "{column + 1}")
    tabs[who].press_in(stage(:top), "enter")
    made.push((who, opened[who], column))
  }

  for specimen in [Specimen(1), Specimen(2)] {
    saved = saved_columns(tabs[0], specimen)
    expect saved.size == made.count(it => it.1 == specimen)
    for who in 0..2 {
      own = made.filter(it => it.0 == who and it.1 == specimen).map(it => it.2)
      expect saved.filter(column => own.has(column)) == own
    }
  }
}
