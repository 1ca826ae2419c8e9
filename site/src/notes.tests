// These tests measure where the words under the picture lie. Columns and rows count from 1.
import test_tabs { BoundingBox, BrowserTab, css, wait }
import ./visiting { open_with_gpu, point_in, slide, title }

with test_tabs

fn is_inside(part: BoundingBox, whole: BoundingBox) -> Bool {
  whole.x <= part.x
    and part.x + part.width <= whole.x + whole.width
    and whole.y <= part.y
    and part.y + part.height <= whole.y + whole.height
}

fn window_of(width: Int, height: Int) -> BoundingBox {
  BoundingBox { x: 0, y: 0, width: F64(width), height: F64(height) }
}

// The page, the sensor and the picture.
fn fixtures(tab: BrowserTab) -> List<BoundingBox> {
  tab.bounding_boxes(css("main, #sensor, #picture"))
}

// Expects the words to lie inside `room`, whole, and clear of the sensor and the picture.
fn expect_words_inside(tab: BrowserTab, room: BoundingBox) {
  boxes = tab.bounding_boxes(css("#sensor, #picture, .notes, .notes :is(h3, li, p)"))
  [sensor, picture, words, ..] = boxes else panic("There are no words.")
  expect is_inside(words, room) and boxes[3..].all(line => is_inside(line, words))
  expect not words.overlaps(sensor) and not words.overlaps(picture)
}

// Drags a tool from column 8 to column 16, along each of these rows.
fn drag_along(tab: BrowserTab, tool: Str, rows: [Int]) {
  tab.click(tool)
  for row in rows { slide(tab, "#sensor", (8, row), (16, row)) }
}

fn read_with_the_shutter_open(tab: BrowserTab) {
  tab.click("Open shutter")
  wait(4s)
  tab.click("Read out")
  wait(7500ms)
  tab.click("Close shutter")
  wait(100ms)
}

fn point_at_pixel(tab: BrowserTab, column: Int, row: Int) {
  point_in(tab, "#picture", F64(column) - 0.5, F64(row) - 0.5)
  expect title(tab).starts_with("Column {column}, row {row} has ")
}

// Makes a corrected pixel that has as many lines as any can, and returns its column and row.
fn make_longest_account(tab: BrowserTab) -> (Int, Int) {
  drag_along(tab, "Scratch", [20, 30, 36])
  drag_along(tab, "Hot pixel", [12])
  tab.click("Take a dark")
  wait(11500ms)
  tab.click("Corrected")
  for _ in 0..2 { read_with_the_shutter_open(tab) }
  var longest = (0, 0), most_bytes = 0
  for column in 9..=12 {
    for row in 7..=10 {
      point_at_pixel(tab, column, row)
      lines = tab.texts(css(".notes li"))
      bytes = lines.sum(line => line.size)
      if lines.size == 9 and bytes > most_bytes { (longest, most_bytes) = ((column, row), bytes) }
    }
  }

  tab.hover(css("h1"))
  expect most_bytes > 600
  longest
}

test "in a short window, each account of a scratched picture is in view, and moves nothing" {
  set_time_limit(6m)
  (width, height) = each((1280, 585), (1366, 625))
  tab = open_with_gpu()
  tab.resize(width, height)
  drag_along(tab, "Scratch", [20, 30, 36])
  read_with_the_shutter_open(tab)
  before = fixtures(tab)
  expect before[0] == window_of(width, height)
  for column in 8..=16 {
    for row in 1..=20 {
      point_at_pixel(tab, column, row)
      expect_words_inside(tab, window_of(width, height))
      expect fixtures(tab) == before
    }
  }
}

test "in a short window, an account with all nine lines is in view, and moves nothing" {
  set_time_limit(6m)
  tab = open_with_gpu()
  (column, row) = make_longest_account(tab)
  for (width, height) in [(1280, 585), (1366, 625)] {
    tab.hover(css("h1"))
    tab.resize(width, height)
    wait(100ms)
    before = fixtures(tab)
    point_at_pixel(tab, column, row)
    expect_words_inside(tab, window_of(width, height))
    expect fixtures(tab) == before
  }
}
