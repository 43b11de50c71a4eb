import json
import random
import test_tabs { BrowserTab, css, open_blank_tab, open_tab, role }
import ./drawer { Drawer, Saved }
import ./fake_drawer { FakeDrawer, in_drawer, save_unheard }
import ./lab_steps {
  notices, open_page, reload, saved_columns, tally, turn_to, untouched, drag_through, open_lab,
  paint_on, point_at_cell, positions, saved_strokes, settle, stage,
}
import ./notebook { example_strokes }
import ./slices { Point }

with test_tabs

test "a newcomer's example strokes are right, and stay cleared once they're cleared" {
  set_time_limit(120s)
  truth = Scan.of(1).truth
  for stroke in example_strokes {
    expect stroke.mark(shape).cells.all(cell => truth[cell] == stroke.label)
  }

  tab = open_tab("/")
  tab.set_frame_rate(8)
  settle()
  expect tab.is_visible("Go to that slice")
  tab.click("Clear all strokes")
  tab.click("Clear")
  tab.reload()
  settle()
  expect tally(tab) == untouched
}

test "each specimen keeps its own strokes, through a reload" {
  set_time_limit(120s)
  tab = open_lab()
  expect tab.is_disabled("Previous specimen")
  drag_through(tab, :top, [(10, 10)])
  tab.click("Check my work")
  tab.type("Top slice", "3")
  tab.click("Next specimen")
  expect tab.is_visible("Scanning the block…")
  settle()
  expect tally(tab) == untouched and tab.is_disabled("Undo") and tab.is_visible("Check my work")
  expect positions(tab) == ["25", "37", "49"]
  drag_through(tab, :top, [(30, 30)])

  tab.reload()
  settle()
  expect tab.is_visible("Specimen 2") and paint_on(tab, :top, 30, 30) == :bone_1
  tab.click("Previous specimen")
  settle()
  expect paint_on(tab, :top, 10, 10) == :bone_1 and paint_on(tab, :top, 30, 30) == :unlabeled
}

test "a half-made stroke doesn't land on the next specimen" {
  set_time_limit(120s)
  tab = open_lab()
  point_at_cell(tab, :top, 10, 10)
  tab.pointer_down()
  tab.press_in("Next specimen", "enter")
  tab.pointer_up()
  settle()
  expect tab.is_visible("Specimen 2") and tally(tab) == untouched
}

test "two tabs that paint at the same time keep both strokes, and neither can undo the other's" {
  set_time_limit(120s)
  (one, other) = (open_lab(), open_tab("/"))
  other.set_frame_rate(8)
  settle()
  point_at_cell(one, :top, 10, 10)
  one.pointer_down()
  drag_through(other, :top, [(30, 30)])
  one.pointer_up()
  settle()
  expect paint_on(one, :top, 30, 30) == :bone_1 and paint_on(other, :top, 10, 10) == :bone_1
  expect other.is_disabled("Undo")
  one.click("Undo")
  expect paint_on(one, :top, 30, 30) == :bone_1 and one.is_disabled("Undo")
}

test "a stroke is added to those of another tab, even if this one hasn't heard of them"
    with Drawer = FakeDrawer {} {
  set_time_limit(120s)
  tab = open_lab()
  save_unheard(example_strokes[1])
  drag_through(tab, :top, [(10, 10)])
  expect in_drawer().map(stroke => stroke.label) == [:rock, :bone_1]
  expect paint_on(tab, :top, 48, 42) == :rock and paint_on(tab, :top, 10, 10) == :bone_1

  tab.click("Undo")
  expect in_drawer() == [example_strokes[1]] and tab.is_disabled("Undo")
}

test "a button that goes by strokes that are out of date only brings them up to date"
    with Drawer = FakeDrawer {} {
  set_time_limit(120s)
  tab = open_lab()
  tab.type("Reach", "0")
  for at, button in ["Undo", "Redo", "Clear all strokes", "Paint it for me"] {
    for column in [10, 20] { drag_through(tab, :top, [(column, 10 + 5 * at)]) }
    tab.click("Undo")
    settle()

    save_unheard(Stroke { ..example_strokes[0], path: [Point { column: 90, row: 10 + 5 * at }] })

    before = in_drawer()
    tab.click(button)
    if button == "Clear all strokes" { tab.click("Clear") }
    settle()
    expect in_drawer() == before
    expect paint_on(tab, :top, 90, 10 + 5 * at) == :bone_1
  }
}

test "painting goes on when storage is damaged or full" {
  set_time_limit(120s)
  tab = open_lab()
  tab.store(:local, "notebook", "[oops")
  tab.store(:local, "specimen", "-4")
  tab.reload()
  settle()
  tab.set_storage_full(true)
  drag_through(tab, :top, [(10, 10)])
  expect tab.is_visible("Specimen 1") and paint_on(tab, :top, 10, 10) == :bone_1
}

const unreadable = "Specimen 1's saved strokes couldn't be read, so it has started empty."

const stray =
  "Some of your saved strokes couldn't be read, and there's no telling which specimen's."

test "she's told if her saved strokes can't be read" {
  set_time_limit(120s)
  tab = open_lab()
  drag_through(tab, :top, [(10, 10)])
  saved = tab.stored_file("strokes/1")?.text() else panic("there's a file")
  tab.store_file("strokes/1", saved.replace(`"size":3`, `"size":10`))
  tab.reload()
  settle()
  expect tab.is_visible(unreadable)
}

test "a notebook is either read or reported, and its text is never lost" {
  set_time_limit(180s)
  sound = `{"strokes":[[1,` + json.encode(example_strokes) + "]]}"
  cases: List<(Text, List<Text>)> = [
    (sound, []),
    (sound.first_bytes(sound.size / 2), [stray, unreadable]),
    (sound.replace("bone_1", "bone_6"), [unreadable]),
    (sound.replace("[[1,", "[[1000,"), [stray]),
    (sound.replace("path", "route"), [unreadable]),
  ]

  for at, (text, expected) in cases {
    tab = open_blank_tab(browser: "browser {at}")
    tab.store(:local, "notebook", text)
    tab.visit("/")
    tab.set_frame_rate(8)
    settle()
    expect notices(tab).sorted() == expected and (tally(tab) == untouched) == (text != sound)
    drag_through(tab, :top, [(10, 10)])
    reload(tab)
    expect notices(tab) == [] and tab.stored(:local, "notebook") == text
    tab.close()
  }
}

// A stroke of one point with Bone 1, as the page saved it when all specimens shared one value.
fn old_dab(column: Int, size: Int = 3) -> Text {
  `{"label":"bone_1","slice":{"plane":"top","index":24},"size":SIZE,"path":[{"column":AT,"row":AT}]}`
    .replace("SIZE", "{size}")
    .replace("AT", "{column}")
}

const all_bone = "331,776 bone + 0 rock + 0 unlabeled = 331,776 cells"

test "a damaged stroke that an earlier page saved costs only its own specimen" {
  set_time_limit(120s)
  text = `{"strokes":[[1,[` + old_dab(10) + "]],[2,[" + old_dab(30, size: 30) + "]]]}"
  tab = open_lab()
  tab.store(:local, "notebook", text)
  reload(tab)
  expect tally(tab) == all_bone and paint_on(tab, :top, 10, 10) == :bone_1
  turn_to(tab, "Next")
  expect tally(tab) == untouched
  expect notices(tab) == ["Specimen 2's saved strokes couldn't be read, so it has started empty."]

  drag_through(tab, :top, [(20, 20)])
  reload(tab)
  expect paint_on(tab, :top, 20, 20) == :bone_1 and paint_on(tab, :top, 30, 30) == :unlabeled
  turn_to(tab, "Previous")
  expect tally(tab) == all_bone and paint_on(tab, :top, 10, 10) == :bone_1
  expect notices(tab) == [] and tab.stored(:local, "notebook") == text
}

test "a stroke that had no room is saved with the next, after any of another tab's" {
  set_time_limit(120s)
  theirs: Specimen = each(1, 2)
  (tab, other) = (open_lab(), open_page())
  if theirs == 2 { turn_to(other, "Next") }
  tab.set_storage_full(true)
  drag_through(tab, :top, [(10, 10)])
  tab.set_storage_full(false)
  drag_through(other, :top, [(30, 30)])
  drag_through(tab, :top, [(20, 20)])
  reload(tab)
  expect saved_columns(tab, 1) == if theirs == 1 { [30, 10, 20] } else { [10, 20] }
  expect saved_columns(tab, 2) == if theirs == 1 { [] } else { [30] }
}

test "once there's room, two tabs save every stroke, once and in order" {
  set_time_limit(180s)
  var rng = random.new(each(1, 2))
  tabs = [open_lab(), open_page()]
  for tab in tabs { tab.type("Reach", "0") }

  // The last two turns give each tab a stroke with room to save it.
  var opened: [Specimen; 2] = [1, 1], made = List<(Int, Specimen, Int)>()
  for column in 0..14 {
    who = if column < 12 { rng.below(2) } else { column - 12 }
    tabs[who].set_storage_full(column < 12 and rng.below(2) == 0)
    if rng.below(4) == 0 {
      tabs[who].click(if opened[who] == 1 { "Next specimen" } else { "Previous specimen" })
      opened[who] = 3 - opened[who]
    }

    tabs[who].type("Side slice", "{column + 1}")
    tabs[who].press_in(stage(:top), "enter")
    made.push((who, opened[who], column))
  }

  for specimen in [Specimen(1), Specimen(2)] {
    saved = saved_columns(tabs[0], specimen)
    expect saved.size == made.count(it => it.1 == specimen)
    for who in 0..2 {
      own = made.filter(it => it.0 == who and it.1 == specimen).map(it => it.2)
      expect saved.filter(column => own.has(column)) == own
    }
  }
}

const with_examples = "13,366 bone + 318,410 rock + 0 unlabeled = 331,776 cells"

test "Clear asks first, Enter and Escape keep the strokes, and a yes can be undone" {
  set_time_limit(120s)
  tab = open_page()
  for key in ["enter", "escape"] {
    tab.click(role(:button, "Clear all strokes"))
    expect tab.is_visible("Clear the 2 strokes on specimen 1?") and tab.is_focused("Keep them")
    tab.press(key)
    settle()
    expect not tab.is_visible(css("dialog")) and tally(tab) == with_examples
  }

  tab.click(role(:button, "Clear all strokes"))
  tab.click("Clear")
  settle()
  expect tally(tab) == untouched
  tab.click("Undo")
  settle()
  expect tally(tab) == with_examples
}

test "the question closes if another tab paints on that specimen, and nothing is cleared" {
  set_time_limit(120s)
  (tab, other) = (open_page(), open_page())
  tab.click("Clear all strokes")
  other.store_file("strokes/2", json.encode(Saved { strokes: example_strokes }))
  expect tab.is_visible(css("dialog"))
  drag_through(other, :top, [(10, 10)])
  expect not tab.is_visible(css("dialog"))
  for either in [tab, other] {
    reload(either)
    expect [(52, 16), (48, 42), (10, 10)].map(
      ((column, row)) => paint_on(either, :top, column, row)
    ) == [:bone_1, :rock, :bone_1]
  }
}

test "a yes clears nothing if another tab has painted unheard" with Drawer = FakeDrawer {} {
  set_time_limit(120s)
  tab = open_page()
  tab.click("Clear all strokes")
  added = Stroke { ..example_strokes[0], path: [Point { column: 10, row: 10 }] }
  for stroke in example_strokes + [added] { save_unheard(stroke) }
  tab.click("Clear")
  settle()
  expect in_drawer() == example_strokes + [added] and tab.is_disabled("Undo")
  expect paint_on(tab, :top, 10, 10) == :bone_1 and paint_on(tab, :top, 48, 42) == :rock
}

// Where a specimen has paint, out of the four dabs that the next test saves.
fn dabs_on(tab: BrowserTab, specimen: Specimen) -> List<Int> {
  tab.store(:local, "specimen", "{specimen}")
  reload(tab)
  [10, 20, 30, 40].filter(at => paint_on(tab, :top, at, at) == :bone_1)
}

test "all that an earlier page saved opens, and what's cleared stays cleared" {
  set_time_limit(180s)
  tab = open_lab()
  entries = ["[1,[{old_dab(20)},{old_dab(10)}]]", "[2,[{old_dab(30)}]]", "[999,[{old_dab(40)}]]"]
  tab.store(:local, "notebook", `{"strokes":[` + entries.join(",") + "]}")
  expect dabs_on(tab, 2) == [30]
  tab.click("Clear all strokes")
  expect tab.is_visible("Clear the 1 stroke on specimen 2?")
  tab.click("Clear")
  tab.reload()
  expect dabs_on(tab, 2) == [] and dabs_on(tab, 999) == [40] and dabs_on(tab, 1) == [10, 20]
  drag_through(tab, :top, [(50, 50)])
  expect saved_columns(tab, 1) == [20, 10, 50]
}
