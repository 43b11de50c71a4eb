// Steps that the page tests share.
import test_tabs { BrowserTab, TestColor, css, open_tab, wait }
import ./colors { color_of }
import ./labels { Label }
import ./scan { shape }
import ./slices { Plane }

pub fn open_lab() -> BrowserTab {
  tab = open_tab("/")
  settle()
  tab
}

// Waits for the worker and for any animation.
pub fn settle() { wait(1s) }

pub fn stage(plane: Plane) -> Text { css(".plane-{plane.name} .stage svg") }

pub fn point_at_cell(tab: BrowserTab, plane: Plane, column: Int, row: Int) {
  tab.point_at(stage(plane), F64(column) + 0.5, F64(row) + 0.5)
}

// The slice that each view shows, counting from 1.
pub fn positions(tab: BrowserTab) -> List<Text> {
  Plane.all.map(plane => tab.value("{plane.title} slice"))
}

pub fn color_of_cell(tab: BrowserTab, plane: Plane, column: Int, row: Int) -> TestColor {
  canvas = css("#scan-{plane.name}")
  cell_width = tab.bounding_box(canvas).width / F64(plane.columns(shape))
  tab.color_at(canvas, (F64(column) + 0.5) * cell_width, (F64(row) + 0.5) * cell_width)
}

// Drags the pointer through some cells, each given by its column and row.
pub fn drag_through(tab: BrowserTab, plane: Plane, path: [(Int, Int)]) {
  for i, (column, row) in path {
    point_at_cell(tab, plane, column, row)
    if i == 0 { tab.pointer_down() }
  }

  tab.pointer_up()
  settle()
}

// The label that a cell is drawn as having been painted with, going by its color.
pub fn paint_on(tab: BrowserTab, plane: Plane, column: Int, row: Int) -> Label {
  seen = color_of_cell(tab, plane, column, row)
  Label.all.first_where(
    label => color_of(label).pixel().map(part => Int(part)) == [seen.r, seen.g, seen.b, 255]
  ) else :unlabeled
}
