// These tests measure where the words under the picture lie.
import test_tabs { BoundingBox, BrowserTab, becomes_true, css, wait }
import ./lessons { Lesson }
import ./visiting {
  Square, expect_all_in_view, hover_cell, open_idle, open_with_gpu, slide, tap_cell, title,
  wait_for_readout, wait_for_timed_frame,
}

with test_tabs

fn is_inside(part: BoundingBox, whole: BoundingBox) -> Bool {
  whole.x <= part.x
    and part.x + part.width <= whole.x + whole.width
    and whole.y <= part.y
    and part.y + part.height <= whole.y + whole.height
}

fn window_of(width: Int, height: Int) -> BoundingBox {
  BoundingBox { x: 0, y: 0, width: F64(width), height: F64(height) }
}

// The page, the sensor and the picture.
fn fixtures(tab: BrowserTab) -> List<BoundingBox> {
  tab.bounding_boxes(css("main, #sensor, #picture"))
}

// Expects the words to lie inside `room`, whole, and clear of the sensor and the picture.
fn expect_words_inside(tab: BrowserTab, room: BoundingBox) {
  boxes = tab.bounding_boxes(css("#sensor, #picture, .notes, .notes :is(h3, li, p)"))
  [sensor, picture, words, ..] = boxes else panic("There are no words.")
  expect is_inside(words, room) and boxes[3..].all(line => is_inside(line, words))
  expect not words.overlaps(sensor) and not words.overlaps(picture)
}

// Drags a tool from column 8 to column 16, along each of these rows.
fn drag_along(tab: BrowserTab, tool: Str, rows: [Int]) {
  tab.click(tool)
  for row in rows { slide(tab, "#sensor", (8, row), (16, row)) }
}

fn read_with_the_shutter_open(tab: BrowserTab) {
  tab.click("Open shutter")
  wait(4s)
  tab.click("Read out")
  wait_for_readout()
  tab.click("Close shutter")
  wait(100ms)
}

fn point_at_pixel(tab: BrowserTab, column: Int, row: Int) {
  hover_cell(tab, "#picture", (column, row))
  expect title(tab).starts_with("Column {column}, row {row} has ")
}

// Makes a corrected pixel that has as many lines as any can, and returns it.
fn make_longest_account(tab: BrowserTab) -> Square {
  drag_along(tab, "Scratch", [20, 30, 36])
  drag_along(tab, "Hot pixel", [12])
  tab.click("Take a dark")
  wait_for_timed_frame()
  tab.click("Corrected")
  for _ in 0..2 { read_with_the_shutter_open(tab) }
  var longest = (0, 0), most_bytes = 0
  for column in 9..=12 {
    for row in 7..=10 {
      point_at_pixel(tab, column, row)
      lines = tab.texts(css(".notes li"))
      bytes = lines.sum(line => line.size)
      if lines.size == 9 and bytes > most_bytes { (longest, most_bytes) = ((column, row), bytes) }
    }
  }

  tab.hover(css("h1"))
  expect most_bytes > 600
  longest
}

test "in a short window, each account of a scratched picture is in view, and moves nothing" {
  set_time_limit(15m)
  (width, height) = each((1280, 585), (1366, 625))
  tab = open_with_gpu()
  tab.resize(width, height)
  drag_along(tab, "Scratch", [20, 30, 36])
  read_with_the_shutter_open(tab)
  before = fixtures(tab)
  expect before[0] == window_of(width, height)
  for column in 8..=16 {
    for row in 1..=20 {
      point_at_pixel(tab, column, row)
      expect_words_inside(tab, window_of(width, height))
      expect fixtures(tab) == before
    }
  }
}

test "in a short window, an account with all nine lines is in view, and moves nothing" {
  set_time_limit(6m)
  tab = open_with_gpu()
  (column, row) = make_longest_account(tab)
  for (width, height) in [(1280, 585), (1366, 625)] {
    tab.hover(css("h1"))
    tab.resize(width, height)
    wait(100ms)
    before = fixtures(tab)
    point_at_pixel(tab, column, row)
    expect_words_inside(tab, window_of(width, height))
    expect fixtures(tab) == before
  }
}

// These lie on both sides of each change of layout, and include windows that the page just fits.
const windows: List<(Int, Int)> = [
  (320, 560), (390, 664), (390, 844), (500, 1400), (768, 1024), (860, 861), (861, 1200),
  (568, 280), (600, 590), (667, 375), (860, 780), (932, 430), (1280, 500),
  (861, 501), (861, 660), (1024, 600), (1024, 768), (1280, 501), (1280, 800), (1920, 950),
]

// Where the page, the sensor and the picture are in each window.
fn survey(tab: BrowserTab) -> List<List<BoundingBox>> {
  windows.map(((width, height)) => {
    tab.resize(width, height)
    wait(100ms)
    expect_words_inside(tab, tab.bounding_box(css("main")))
    fixtures(tab)
  })
}

// If the page keeps its size, no scroll bar comes or goes, and no scroll is cut short.
test "in any window, a pixel's words lie inside the page, and don't move or resize anything" {
  set_time_limit(8m)
  tab = open_with_gpu(has_touch_screen: true)
  tab.resize(1280, 1000)  // No control needs a scroll here, so each survey starts at the top.
  longest = make_longest_account(tab)
  with_a_hint = survey(tab)
  for (column, row) in [longest, (2, 39)] {
    tap_cell(tab, "#picture", (column, row))
    for k, found in survey(tab) { expect (windows[k], found) == (windows[k], with_a_hint[k]) }

    expect title(tab).starts_with("Column {column}, row {row} has ")
  }
}

// ## Upright phones

const phones: List<(Int, Int)> = [(390, 664), (390, 750), (390, 844)]

fn expect_bench_and_words_in_view(tab: BrowserTab, width: Int, height: Int) {
  tab.resize(width, height)
  expect_words_inside(tab, window_of(width, height))
  expect_all_in_view(tab, width, height)
  expect tab.bounding_box(css("#sensor")).width >= 224
}

// Plays the whole tour, and calls `look` for each thing that it says and each pixel that it points
// at.
fn play_tour(tab: BrowserTab, look: fn(is_pointing: Bool)) {
  tab.tap("Play the tour")
  var seen = Set<Text>()
  loop {
    wait(500ms)
    words = tab.texts(css(".notes h3, .notes p"))
    if seen.has(words.join(" ")) {
      if seen.size > 5 and words[0] == Lesson.buckets.title { break }
      continue
    }

    seen.add(words.join(" "))
    look(words.size == 1)
  }

  said = Lesson.all.sum(lesson => lesson.cues().count(cue => cue is :say(_)))
  expect seen.count(words => not words.starts_with("Column ")) == said
}

test "an upright phone shows the tour's words, the hint and a pixel's title with the whole bench" {
  set_time_limit(8m)
  tab = open_with_gpu(has_touch_screen: true)
  tab.resize(390, 664)
  play_tour(tab, is_pointing => {
    for (width, height) in phones {
      tab.resize(width, height)
      expect_all_in_view(tab, width, height)
      expect is_inside(tab.bounding_box(css(".notes h3")), window_of(width, height))
      if not is_pointing { expect_bench_and_words_in_view(tab, width, height) }
    }
  })

  tab.tap("Take over")
  for (width, height) in phones {
    expect title(tab) == "Collecting light"
    expect_bench_and_words_in_view(tab, width, height)
    place = tab.bounding_box(css(".notes h3"))
    tap_cell(tab, "#picture", (12, 7))
    expect title(tab).starts_with("Column 12, row 7 has ")
    expect tab.bounding_box(css(".notes h3")) == place
    tab.press("escape")
  }
}

// Plays the tour as far as the longest thing that it says, which is longer than any hint.
fn play_to_longest_words(tab: BrowserTab) {
  said = Lesson.all.flat_map(lesson => {
    lesson.cues().filter_map(cue => if cue is :say(words) { (lesson, words) } else { none })
  })

  (lesson, words) = said.max_by(saying => saying.1.size) else panic("The tour says nothing.")
  tab.click(lesson.label)
  expect becomes_true(60s, () => tab.texts(css(".notes p")) == [words])
}

test "any upright window of a phone's size or more shows the longest words with the whole bench" {
  set_time_limit(6m)
  (has_gpu, has_touch_screen) = each((true, true), (true, false), (false, true))
  tab = if has_gpu { open_with_gpu(has_touch_screen) } else { open_idle(has_touch_screen) }
  play_to_longest_words(tab)
  for width in [360, 375, 390, 430, 600, 768, 860] {
    for height in [664, 700, 750, 800, 844, 932, 1024, 1400] {
      if height > width { expect_bench_and_words_in_view(tab, width, height) }
    }
  }
}

test "on a small screen, the longest words cover no control" {
  set_time_limit(3m)
  tab = open_with_gpu(has_touch_screen: true)
  play_to_longest_words(tab)
  for (width, height) in windows.filter(((width, height)) => width <= 860 or height <= 500) {
    tab.resize(width, height)
    words = tab.bounding_box(css(".notes"))
    expect tab.bounding_boxes(css("nav, fieldset, footer")).filter(box => box.overlaps(words)) == []
  }
}
