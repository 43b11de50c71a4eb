// Steps that the page tests share.
import json
import test_tabs { BrowserTab, TestColor, css, open_blank_tab, role, wait }
import ./colors { color_of }
import ./labels { Label }
import ./drawer { Saved }
import ./scan { Scan, Specimen, shape }
import ./separation { Separation, separate }
import ./slices { Plane, Point, Slice }
import ./strokes { Stroke }

// Opens the page as a newcomer finds it, or as the test's other tabs have left it.
pub fn open_page() -> BrowserTab {
  tab = open_blank_tab()
  load_page(tab)
  tab
}

// Opens the first specimen with no strokes on it.
pub fn open_lab() -> BrowserTab {
  tab = open_blank_tab()
  tab.store(:local, "notebook", "\{}")
  load_page(tab)
  tab
}

pub fn open_phone(width: Int, height: Int) -> BrowserTab {
  tab = open_blank_tab()
  tab.add_touch_screen()
  tab.resize(width, height)
  load_page(tab)
  tab
}

pub fn load_page(tab: BrowserTab) {
  tab.visit("/")
  tab.set_frame_rate(8)
  settle()
}

// Waits for the worker and for any animation.
pub fn settle() { wait(1s) }

pub fn stage(plane: Plane) -> Text { css(".plane-{plane.name} .stage svg") }

pub fn point_at_cell(tab: BrowserTab, plane: Plane, column: Int, row: Int) {
  tab.point_at(stage(plane), F64(column) + 0.5, F64(row) + 0.5)
}

// The slice that each view shows, counting from 1.
pub fn positions(tab: BrowserTab) -> List<Text> {
  Plane.all.map(plane => tab.value("{plane.title} slice"))
}

pub fn color_of_cell(tab: BrowserTab, plane: Plane, column: Int, row: Int) -> TestColor {
  canvas = css("#scan-{plane.name}")
  cell_width = tab.bounding_box(canvas).width / F64(plane.columns(shape))
  tab.color_at(canvas, (F64(column) + 0.5) * cell_width, (F64(row) + 0.5) * cell_width)
}

// Drags the pointer through some cells, each given by its column and row.
pub fn drag_through(tab: BrowserTab, plane: Plane, path: [(Int, Int)]) {
  for i, (column, row) in path {
    point_at_cell(tab, plane, column, row)
    if i == 0 { tab.pointer_down() }
  }

  tab.pointer_up()
  settle()
}

// The label that a cell is drawn as having been painted with, going by its color.
pub fn paint_on(tab: BrowserTab, plane: Plane, column: Int, row: Int) -> Label {
  seen = color_of_cell(tab, plane, column, row)
  Label.all.first_where(
    label => color_of(label).pixel().map(part => Int(part)) == [seen.r, seen.g, seen.b, 255]
  ) else :unlabeled
}

// The strokes that a reload would find.
pub fn saved_strokes(tab: BrowserTab, specimen: Specimen = 1) -> List<Stroke> {
  file = tab.stored_file("strokes/{specimen}") else return []
  json.decode<Saved>(file.body).strokes
}

// On the first specimen's middle slice, this paints the roof of the skull and the rock under it.
pub fn paint_skull_and_rock(tab: BrowserTab) {
  tab.click("Bone 1")
  drag_through(tab, :top, [(45, 16), (68, 18)])
  tab.click("Rock")
  drag_through(tab, :top, [(35, 42), (85, 42)])
}

// The same strokes, as the rules would grow them.
pub fn skull_and_rock(reach: Size? = none) -> Separation {
  slice = Slice { plane: :top, index: 24 }
  made = [
    Stroke {
      label: :bone_1,
      slice,
      size: 3,
      path: [Point { column: 45, row: 16 }, Point { column: 68, row: 18 }],
    },
    Stroke {
      label: :rock,
      slice,
      size: 3,
      path: [Point { column: 35, row: 42 }, Point { column: 85, row: 42 }],
    },
  ]

  separate(shape, Scan.of(1).shades, made.map(stroke => stroke.mark(shape)), reach)
}

pub const untouched = "0 bone + 0 rock + 331,776 unlabeled = 331,776 cells"
pub const with_examples = "13,366 bone + 318,410 rock + 0 unlabeled = 331,776 cells"

pub const no_room = "Specimen 1's latest strokes can't be saved. The browser may be out of room."

pub const unreadable = "Specimen 1's saved strokes couldn't be read, so it has started empty."

pub fn tally(tab: BrowserTab) -> Text { tab.texts(css(".tally")).join("") }

pub fn notices(tab: BrowserTab) -> List<Text> {
  tab.texts(css("[data-kind=error]")).map(text => text.replace(" ×", ""))
}

pub fn turn_to(tab: BrowserTab, button: Str) { press(tab, "{button} specimen") }

pub fn reload(tab: BrowserTab) {
  tab.reload()
  settle()
}

pub fn set_reach(tab: BrowserTab, step: Int) {
  tab.type("Reach", "{step}")
  settle()
}

// The column at which each saved stroke starts.
pub fn saved_columns(tab: BrowserTab, specimen: Specimen) -> List<Int> {
  saved_strokes(tab, specimen).map(stroke => stroke.path[0].column)
}

pub fn press(tab: BrowserTab, button: Str) {
  tab.click(role(:button, button))
  settle()
}

// Each bone's volume, as the report gives it.
pub fn volumes(tab: BrowserTab) -> List<Text> { tab.texts(css(".bones .volume")) }

// The bones that the report offers to unlock.
pub fn locked_bones(tab: BrowserTab) -> List<Label> {
  labels.bones.filter(bone => tab.is_visible("Unlock {bone.title}"))
}

pub fn brief_notices(tab: BrowserTab) -> List<Text> { tab.texts(css("[data-kind=info]")) }

// On a newcomer's specimen, this runs from the rock above the skull to the rock inside it.
pub fn drag_rock_across_skull(tab: BrowserTab) {
  tab.click("Rock")
  drag_through(tab, :top, [(52, 5), (52, 30)])
}

pub fn dab_rock(tab: BrowserTab, column: Int, row: Int) {
  tab.click("Rock")
  drag_through(tab, :top, [(column, row)])
}

pub fn dab_bone_2(tab: BrowserTab) {
  tab.click("Bone 2")
  drag_through(tab, :top, [(19, 60)])
}

// Dabs by the keyboard, in the middle row of the top view, and waits for nothing.
pub fn dab_at(tab: BrowserTab, column: Int) {
  tab.type("Side slice", "{column + 1}")
  tab.press_in(stage(:top), "enter")
}

pub fn remove_at(tab: BrowserTab, column: Int, row: Int) {
  tab.press("x")
  drag_through(tab, :top, [(column, row)])
}

// How many of the scores are wholly inside a window that's this high.
pub fn scores_in_view(tab: BrowserTab, height: Int) -> Int {
  tab.bounding_boxes(css(".scores li")).count(box => 0.0 <= box.y <= F64(height) - box.height)
}

// The difference under each bone's volume, or "" where there's none.
pub fn differences_shown(tab: BrowserTab) -> List<Text> {
  labels.bones.map(
    bone => tab.texts(css(`.bones tr:has(.lock[aria-label$="` + bone.title + `"]) .difference`))
      .join("")
  )
}
