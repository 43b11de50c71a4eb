import test_tabs { BrowserTab, css, role }
import ./lab_steps {
  dab_rock, drag_through, open_lab, open_page, paint_skull_and_rock, positions, press, set_reach,
  settle, skull_and_rock, stage,
}
import ./scan { shape }
import ./slices { Plane, Slice }

with test_tabs

test "it asks for bone, then for rock, and only then recommends a slice" {
  set_time_limit(120s)
  tab = open_lab()
  expect tab.is_visible("Start with a bone")
  drag_through(tab, :top, [(60, 17)])
  expect tab.is_visible("Now mark some rock") and not tab.is_visible("Go to that slice")
  dab_rock(tab, 60, 42)
  expect tab.is_visible("Go to that slice")
}

fn offer(tab: BrowserTab) -> List<Text> { tab.texts(css(".next-step :is(h2, button)")) }

test "the buttons go with the words" {
  set_time_limit(120s)
  tab = open_page()
  expect offer(tab) == ["Paint next: Top slice 17", "Go to that slice", "Paint it for me"]
  press(tab, "Lock Bone 1")
  expect offer(tab) == ["Nothing is in doubt"]
  tab.click("Next specimen")
  expect offer(tab) == ["Scanning the block…"] and not tab.is_visible(css(".next-step p"))
  settle()
  expect offer(tab) == ["Start with a bone", "Paint it for me"]
  drag_through(tab, :top, [(10, 10)])
  expect offer(tab) == ["Now mark some rock", "Paint it for me"]
  press(tab, "Lock Bone 1")
  expect tab.has_text(css(".next-step"), "Every cell is locked.")
  expect offer(tab) == ["Now mark some rock", "Paint it for me"]
}

test "the recommended slice is the one with the most near ties, and the button goes there" {
  set_time_limit(120s)
  tab = open_lab()
  paint_skull_and_rock(tab)
  expected = skull_and_rock()
  rivals = expected.rivals
  slices = Plane.all.flat_map(plane => List.filled_by(plane.slice_count(shape), index => Slice {
    plane,
    index,
  }))

  counted =
    slices.map(slice => (slice, slice.cells(shape).count(cell => rivals[cell] != :unlabeled)))
  (worst, ties) = counted.max_by(entry => entry.1) else panic("there are slices")

  expect tab.texts(css(".next-step h2")) == ["Paint next: {worst.title()}"]
  expect tab.texts(css(".next-step p:first-of-type"))
    == ["It has {ties.with_commas()} cells in doubt, most often where Rock and Bone 1 nearly tied."]
  expect tab.attribute(css(".plane-{worst.plane.name} .advised"), "x") == "{worst.index}"
  for plane in Plane.all {
    bars = counted
      .filter(entry => entry.0.plane == plane and entry.1 > 0)
      .map(((slice, count)) => "M{slice.index} 20h1v-{(20 * count).ceil_div(ties)}h-1z")
    expect tab.attribute(css(".plane-{plane.name} .doubts"), "d") == bars.join("")
  }

  expect tab.attribute(css(".plane-top .painted"), "d") == "M24 21h1v3h-1z"
  expect tab.attribute(css(".plane-side .painted"), "d") == ""

  expect not tab.is_visible("Paint here next")
  tab.click("Go to that slice")
  expect tab.name_of(stage(worst.plane)) == worst.title()
  expect tab.has_text(css(".plane-{worst.plane.name}"), "Paint here next")
  spot = expected.advice?.spot else panic("there's advice")
  expect positions(tab) == ["{spot.z + 1}", "{spot.y + 1}", "{spot.x + 1}"]

  set_reach(tab, 0)
  expect tab.texts(css(".next-step p:first-of-type"))
    == ["It has 6,912 cells in doubt, most often where no label has reached."]
}

test "she isn't sent to look for hatching on a slice that has none" {
  set_time_limit(120s)
  tab = open_lab()
  paint_skull_and_rock(tab)
  expect tab.texts(css(".next-step p:last-of-type"))
    == ["Brush over the pink hatching with what it really is."]
  set_reach(tab, 0)
  expect tab.texts(css(".next-step p:last-of-type"))
    == ["Brush the bare cells with what they really are, or raise Reach."]
}

test "at every reach, the advice speaks of hatching only if its slice has some" {
  set_time_limit(180s)
  tab = open_page()
  for step in 0..=9 {
    set_reach(tab, step)
    tab.click("Go to that slice")
    hatching = tab.attribute(css(".pane:has(.badge) .flagged"), "d")
    speaks_of_hatching = tab.has_text(css(".next-step"), "hatching")
    expect not speaks_of_hatching or hatching != ""
    expect speaks_of_hatching == tab.has_text(css(".next-step"), "nearly tied")
  }
}

test "a slice loses its mark when its strokes are erased" {
  set_time_limit(120s)
  tab = open_lab()
  drag_through(tab, :front, [(10, 10)])
  expect tab.attribute(css(".plane-front .painted"), "d") == "M36 21h1v3h-1z"
  tab.click("Eraser")
  drag_through(tab, :front, [(10, 10)])
  expect tab.attribute(css(".plane-front .painted"), "d") == ""
    and tab.is_visible("Start with a bone")
}

test "whatever is enlarged, both buttons end on the recommended slice" {
  set_time_limit(180s)
  tab = open_lab()
  paint_skull_and_rock(tab)
  tab.type("Reach", "0")
  for pane in ["the top view", "the front view", "the side view", "the model"] {
    for button in ["Go to that slice", "Paint it for me"] {
      settle()
      advised = tab.texts(css(".next-step h2"))
      tab.click(role(:button, "Enlarge {pane}"))
      tab.click(button)
      expect ["Paint next: {tab.name_of(css(".enlarged .stage svg"))}"] == advised
      tab.click(role(:button, "Show all four views"))
    }
  }
}
