// Opening the work that earlier pages saved in local storage, sound or damaged.
import json
import test_tabs { BrowserTab, open_blank_tab }
import ./examples { example_strokes }
import ./lab_steps {
  drag_through, load_page, notices, open_lab, paint_on, reload, saved_columns, tally, turn_to,
  unreadable, untouched,
}
import ./scan { Specimen }

with test_tabs

const stray =
  "Some of your saved strokes couldn't be read, and there's no telling which specimen's."

test "a notebook is either read or reported, and its text is never lost" {
  set_time_limit(180s)
  sound = `{"strokes":[[1,` + json.encode(example_strokes) + "]]}"
  cases: List<(Text, List<Text>)> = [
    (sound, []),
    (sound.first_bytes(sound.size / 2), [stray, unreadable]),
    (sound.replace("bone_1", "bone_6"), [unreadable]),
    (sound.replace("[[1,", "[[1000,"), [stray]),
    (sound.replace("path", "route"), [unreadable]),
  ]

  for at, (text, expected) in cases {
    tab = open_blank_tab(browser: "browser {at}")
    tab.store(:local, "notebook", text)
    load_page(tab)
    expect notices(tab).sorted() == expected and (tally(tab) == untouched) == (text != sound)
    drag_through(tab, :top, [(10, 10)])
    reload(tab)
    expect notices(tab) == [] and tab.stored(:local, "notebook") == text
    tab.close()
  }
}

// A stroke of one point with Bone 1, as the page saved it when all specimens shared one value.
fn old_dab(column: Int, size: Int = 3) -> Text {
  `{"label":"bone_1","slice":{"plane":"top","index":24},"size":SIZE,"path":[{"column":AT,"row":AT}]}`
    .replace("SIZE", "{size}")
    .replace("AT", "{column}")
}

const all_bone = "331,776 bone + 0 rock + 0 unlabeled = 331,776 cells"

test "a damaged stroke that an earlier page saved costs only its own specimen" {
  set_time_limit(120s)
  text = `{"strokes":[[1,[` + old_dab(10) + "]],[2,[" + old_dab(30, size: 30) + "]]]}"
  tab = open_lab()
  tab.store(:local, "notebook", text)
  reload(tab)
  expect tally(tab) == all_bone and paint_on(tab, :top, 10, 10) == :bone_1
  turn_to(tab, "Next")
  expect tally(tab) == untouched
  expect notices(tab) == ["Specimen 2's saved strokes couldn't be read, so it has started empty."]

  drag_through(tab, :top, [(20, 20)])
  reload(tab)
  expect paint_on(tab, :top, 20, 20) == :bone_1 and paint_on(tab, :top, 30, 30) == :unlabeled
  turn_to(tab, "Previous")
  expect tally(tab) == all_bone and paint_on(tab, :top, 10, 10) == :bone_1
  expect notices(tab) == [] and tab.stored(:local, "notebook") == text
}

// Where a specimen has paint, out of the four dabs that the next test saves.
fn dabs_on(tab: BrowserTab, specimen: Specimen) -> List<Int> {
  tab.store(:local, "specimen", "{specimen}")
  reload(tab)
  [10, 20, 30, 40].filter(at => paint_on(tab, :top, at, at) == :bone_1)
}

test "all that an earlier page saved opens, and what's cleared stays cleared" {
  set_time_limit(180s)
  tab = open_lab()
  entries = ["[1,[{old_dab(20)},{old_dab(10)}]]", "[2,[{old_dab(30)}]]", "[999,[{old_dab(40)}]]"]
  tab.store(:local, "notebook", `{"strokes":[` + entries.join(",") + "]}")
  expect dabs_on(tab, 2) == [30]
  tab.click("Clear all strokes")
  expect tab.is_visible("Clear the 1 stroke on specimen 2?")
  tab.click("Clear")
  tab.reload()
  expect dabs_on(tab, 2) == [] and dabs_on(tab, 999) == [40] and dabs_on(tab, 1) == [10, 20]
  drag_through(tab, :top, [(50, 50)])
  expect saved_columns(tab, 1) == [20, 10, 50]
}
