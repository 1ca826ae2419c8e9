// These tests measure the page in windows of many sizes: what's in view, and what covers what.
import test_tabs { BoundingBox, BrowserTab, becomes_true, css, wait }
import ../draw/counter
import ../lessons { Lesson }
import ./visiting {
  Square, Words, color_in, drag, draw_frame, mark, open_idle, open_with_gpu, read_words, slide,
  tap_cell, touch_pixel, wait_for_readout, wait_for_timed_frame,
}

with test_tabs

fn is_inside(part: BoundingBox, whole: BoundingBox) -> Bool {
  whole.x <= part.x
    and part.x + part.width <= whole.x + whole.width
    and whole.y <= part.y
    and part.y + part.height <= whole.y + whole.height
}

fn window_of(width: Int, height: Int) -> BoundingBox {
  BoundingBox { x: 0, y: 0, width: F64(width), height: F64(height) }
}

// These lie on both sides of each change of layout, and include windows that the page just fits.
const windows: List<(Int, Int)> = [
  (320, 560), (390, 664), (390, 844), (500, 1400), (768, 1024), (860, 861), (861, 1200),
  (568, 280), (600, 590), (667, 375), (860, 780), (932, 430), (1280, 500),
  (861, 501), (861, 660), (1024, 600), (1024, 768), (1280, 501), (1280, 800), (1920, 950),
]

// Expects the sensor, register, counter, picture and camera buttons to lie wholly inside a window
// of this size, with nothing over them.
fn expect_all_in_view(tab: BrowserTab, width: Int, height: Int) {
  sensor = tab.bounding_box(css("#sensor"))
  (dial, radius) = (counter.dial_at, counter.dial_radius)
  drawn = [
    in_buckets(sensor, 0, counter.register_y - 0.85, 56, 1.7),
    in_buckets(sensor, dial.x - radius, dial.y - radius, radius * 2, radius * 2),
  ]

  parts = tab.bounding_boxes(css("#sensor, #picture, .caption.count, .camera button")) + drawn
  others = tab.bounding_boxes(css("h1, nav, .bench h2, .notes, fieldset:not(.camera), footer"))
  expect parts.size == 8
  for k, part in parts {
    expect is_inside(part, window_of(width, height))
    expect (parts[..k] + others).filter(other => other.overlaps(part)) == []
  }

  expect not tab.overflows_horizontally(css("html"))
}

fn in_buckets(sensor: BoundingBox, x: F32, y: F32, width: F32, height: F32) -> BoundingBox {
  bucket = sensor.width / 56
  BoundingBox {
    x: sensor.x + F64(x) * bucket,
    y: sensor.y + F64(y) * bucket,
    width: F64(width) * bucket,
    height: F64(height) * bucket,
  }
}

// Expects the words to lie inside `room`, whole, and clear of the sensor and the picture.
fn expect_words_inside(tab: BrowserTab, room: BoundingBox) {
  boxes = tab.bounding_boxes(css("#sensor, #picture, .notes, .notes :is(h3, li, p)"))
  [sensor, picture, words, ..] = boxes else panic("There are no words.")
  expect is_inside(words, room) and boxes[3..].all(line => is_inside(line, words))
  expect not words.overlaps(sensor) and not words.overlaps(picture)
}

test "each layout gives the sensor and the picture their widths" {
  set_time_limit(2m)
  tab = open_idle()
  for ((width, height), sensor, picture) in [
    ((1280, 800), 618.0, 508.0),
    ((1280, 585), 392.0, 322.0),
    ((1024, 768), 494.0, 406.0),
    ((844, 390), 367.0, 301.0),
    ((667, 375), 326.0, 267.0),
    ((390, 844), 330.0, 330.0),
    ((390, 664), 233.0, 233.0),
  ] {
    tab.resize(width, height)
    expect (tab.bounding_box(css("#sensor")).width - sensor).abs() <= 1
    expect (tab.bounding_box(css("#picture")).width - picture).abs() <= 1
  }
}

// ## Wide windows

// The sizes run from the smallest phone to a desktop, and lie on both sides of each change of
// layout.
test "any window that's wider than it's tall shows the whole bench and the camera's buttons" {
  set_time_limit(3m)
  tab = open_with_gpu()
  tab.click("Open shutter")
  tab.click("Pause")
  tab.click("Read out")
  wait(200ms)
  expect tab.is_visible("Marching with the shutter open")
  for width in [568, 667, 740, 844, 860, 861, 932, 1280] {
    for height in [280, 320, 375, 390, 430, 500, 501, 600, 800] {
      if height >= width { continue }
      tab.resize(width, height)
      expect_all_in_view(tab, width, height)
    }
  }
}

test "a sideways phone shows the whole bench and the camera's buttons at once" {
  set_time_limit(3m)
  (width, height) = each((844, 390), (667, 375))
  tab = open_with_gpu(has_touch_screen: true, window: (width, height), plays_tour: true)
  draw_frame(tab)
  expect_all_in_view(tab, width, height)
  expect color_in(tab, "#picture", 44.5, 11.5).r > 200

  picture = tab.bounding_box(css("#picture"))
  tap_cell(tab, "#picture", (12, 8))
  wait(1s)
  expect read_words(tab).title == "Column 12, row 8 has a full 255 units"
  expect tab.bounding_box(css("#picture")) == picture
  expect_all_in_view(tab, width, height)
}

test "that warning pushes nothing off a sideways phone" {
  set_time_limit(2m)
  tab = open_idle()
  tab.resize(667, 375)
  expect tab.is_visible("This page needs WebGPU to draw the sensor.")
  expect_all_in_view(tab, 667, 375)
}

test "the tools fit across a phone, and need no extra row on a short desktop" {
  set_time_limit(3m)
  tab = open_with_gpu()
  for (width, height) in [(320, 600), (390, 800), (568, 320), (667, 375), (1280, 720)] {
    tab.resize(width, height)
    page = tab.bounding_box(css("main"))
    within_a_scroll = BoundingBox { ..page, x: 0, width: F64(width) }
    expect tab.bounding_boxes(css(".controls button")).all(box => is_inside(box, within_a_scroll))
  }

  expect is_inside(tab.bounding_box(css("footer")), window_of(1280, 720))
}

// ## Upright phones

test "a phone has the picture below the sensor, and a tap on it stays" {
  set_time_limit(3m)
  tab = open_with_gpu(has_touch_screen: true, window: (390, 900), plays_tour: true)
  draw_frame(tab)
  (sensor, picture) = (tab.bounding_box(css("#sensor")), tab.bounding_box(css("#picture")))
  expect picture.y > sensor.y + sensor.height and not tab.overflows_horizontally(css("html"))
  expect color_in(tab, "#picture", 44.5, 11.5).r > 200

  tap_cell(tab, "#picture", (12, 5))
  wait(1s)
  expect read_words(tab).title.starts_with("Column 12, row 5 has")
    and tab.is_visible("Play the tour")
}

const phones: List<(Int, Int)> = [(390, 664), (390, 750), (390, 844)]

fn expect_bench_and_words_in_view(tab: BrowserTab, width: Int, height: Int) {
  tab.resize(width, height)
  expect_words_inside(tab, window_of(width, height))
  expect_all_in_view(tab, width, height)
  expect tab.bounding_box(css("#sensor")).width >= 224
}

// Plays the whole tour, and calls `look` for each thing that it says and each pixel that it points
// at.
fn play_tour(tab: BrowserTab, look: fn(is_pointing: Bool)) {
  tab.tap("Play the tour")
  var seen = Set<Words>()
  loop {
    wait(400ms)
    words = read_words(tab)
    if seen.has(words) {
      if seen.size > 5 and words.title == Lesson.buckets.title { break }
      continue
    }

    seen.add(words)
    look(words.title.starts_with("Column "))
  }

  said = Lesson.all.sum(lesson => lesson.cues().count(cue => cue is :say(_)))
  expect seen.count(words => not words.title.starts_with("Column ")) == said
}

test "an upright phone shows the tour's words, the hint and a pixel's title with the whole bench" {
  set_time_limit(32m)
  tab = open_with_gpu(has_touch_screen: true)
  tab.resize(390, 664)
  play_tour(tab, is_pointing => {
    for (width, height) in phones {
      tab.resize(width, height)
      expect_all_in_view(tab, width, height)
      expect is_inside(tab.bounding_box(css(".notes h3")), window_of(width, height))
      if not is_pointing { expect_bench_and_words_in_view(tab, width, height) }
    }
  })

  tab.tap("Take over")
  for (width, height) in phones {
    expect read_words(tab).title == "Collecting light"
    expect_bench_and_words_in_view(tab, width, height)
    place = tab.bounding_box(css(".notes h3"))
    tap_cell(tab, "#picture", (12, 7))
    expect read_words(tab).title.starts_with("Column 12, row 7 has ")
    expect tab.bounding_box(css(".notes h3")) == place
    tab.press("escape")
  }
}

// Plays the tour as far as the longest thing that it says, which is longer than any hint.
fn play_to_longest_words(tab: BrowserTab) {
  said = Lesson.all.flat_map(lesson => {
    lesson.cues().filter_map(cue => if cue is :say(words) { (lesson, words) } else { none })
  })

  (lesson, words) = said.max_by(saying => saying.1.size) else panic("The tour says nothing.")
  tab.click(lesson.label)
  expect becomes_true(60s, () => tab.texts(css(".notes p")) == [words])
}

test "any upright window of a phone's size or more shows the longest words with the whole bench" {
  set_time_limit(6m)
  (has_gpu, has_touch_screen) = each((true, true), (true, false), (false, true))
  tab = if has_gpu { open_with_gpu(has_touch_screen) } else { open_idle(has_touch_screen) }
  play_to_longest_words(tab)
  for width in [360, 375, 390, 430, 600, 768, 860] {
    for height in [664, 700, 750, 800, 844, 932, 1024, 1400] {
      if height > width { expect_bench_and_words_in_view(tab, width, height) }
    }
  }
}

test "on a small screen, the longest words cover no control" {
  set_time_limit(3m)
  tab = open_with_gpu(has_touch_screen: true)
  play_to_longest_words(tab)
  for (width, height) in windows.filter(((width, height)) => width <= 860 or height <= 500) {
    tab.resize(width, height)
    words = tab.bounding_box(css(".notes"))
    expect tab.bounding_boxes(css("nav, fieldset, footer")).filter(box => box.overlaps(words)) == []
  }
}

// ## A pixel's words at 1280 by 800

fn stroll_with_the_shutter_open(tab: BrowserTab, heading: Str = "Finished") {
  for button in ["Open shutter", "Stroll", "Read out"] { tab.click(button) }
  wait_for_readout(pace: :stroll)
  expect tab.is_visible(heading)
}

// Touches each pixel of column 12, whose words have to be in view, and returns their lines.
fn survey_column(tab: BrowserTab) -> List<List<Text>> {
  List.filled_by(40, k => {
    lines = touch_pixel(tab, (12, k + 1)).lines
    expect_words_inside(tab, window_of(1280, 800))
    lines
  })
}

test "a long crack is told in one line, which is inside the window" {
  set_time_limit(3m)
  tab = open_idle()
  tab.resize(1280, 800)
  drag(tab, "Crack", (12, 11), (12, 36))
  stroll_with_the_shutter_open(tab)
  lines = touch_pixel(tab, (12, 8)).lines
  expect_words_inside(tab, window_of(1280, 800))
  [told] = lines.filter(line => line.contains("crack")) else panic("not one line")
  expect told.contains(" cracks in column 12, rows 11 to 3")
}

test "no pixel of a ruined column has more than three lines about defects, or any out of view" {
  set_time_limit(3m)
  tab = open_idle()
  tab.resize(1280, 800)
  drag(tab, "Scratch", (12, 11), (12, 20))
  drag(tab, "Crack", (12, 21), (12, 36))
  stroll_with_the_shutter_open(tab)
  counts = survey_column(tab).map(lines => lines.count(line => line.contains(" in column 12, row")))
  expect counts.max() == 3
}

test "at 1280 by 800 every control is in view, and so is every line of a ruined, corrected column" {
  set_time_limit(12m)
  tab = open_with_gpu()
  tab.resize(1280, 800)
  for box in tab.bounding_boxes(css("h1, button, .ledger")) {
    expect is_inside(box, window_of(1280, 800))
  }

  tab.click("How it works")
  expect tab.bounding_box("Close").y < 750
  tab.click("Close")

  drag(tab, "Scratch", (12, 11), (12, 20))
  mark(tab, "Crack", (12, 21))
  drag(tab, "Hot pixel", (12, 24), (12, 29))
  drag(tab, "Scratch", (12, 30), (12, 34))
  tab.click("Take a dark")
  wait_for_timed_frame()
  tab.click("Corrected")
  stroll_with_the_shutter_open(tab, heading: "The picture wasn't timed")
  stories = survey_column(tab)
  expect stories.any(lines => lines.size >= 7 and lines[lines.size - 1].ends_with("light is lost."))
}

// ## Long accounts, where room is short

// The page, the sensor and the picture.
fn fixtures(tab: BrowserTab) -> List<BoundingBox> {
  tab.bounding_boxes(css("main, #sensor, #picture"))
}

// Drags a tool from column 8 to column 16, along each of these rows.
fn drag_along(tab: BrowserTab, tool: Str, rows: [Int]) {
  tab.click(tool)
  for row in rows { slide(tab, "#sensor", (8, row), (16, row)) }
}

fn read_with_the_shutter_open(tab: BrowserTab) {
  tab.click("Open shutter")
  wait(4s)
  tab.click("Read out")
  wait_for_readout()
  tab.click("Close shutter")
  wait(100ms)
}

// Makes a corrected pixel that has as many lines as any can, and returns it.
fn make_longest_account(tab: BrowserTab) -> Square {
  drag_along(tab, "Scratch", [20, 30, 36])
  drag_along(tab, "Hot pixel", [12])
  tab.click("Take a dark")
  wait_for_timed_frame()
  tab.click("Corrected")
  for _ in 0..2 { read_with_the_shutter_open(tab) }
  var longest = (0, 0), most_bytes = 0
  for column in 9..=12 {
    for row in 7..=10 {
      lines = touch_pixel(tab, (column, row)).lines
      bytes = lines.sum(line => line.size)
      if lines.size == 9 and bytes > most_bytes { (longest, most_bytes) = ((column, row), bytes) }
    }
  }

  tab.hover(css("h1"))
  expect most_bytes > 600
  longest
}

test "in a short window, each account of a scratched picture is in view, and moves nothing" {
  set_time_limit(15m)
  (width, height) = each((1280, 585), (1366, 625))
  tab = open_with_gpu()
  tab.resize(width, height)
  drag_along(tab, "Scratch", [20, 30, 36])
  read_with_the_shutter_open(tab)
  before = fixtures(tab)
  expect before[0] == window_of(width, height)
  for column in 8..=16 {
    for row in 1..=20 {
      _ = touch_pixel(tab, (column, row))
      expect_words_inside(tab, window_of(width, height))
      expect fixtures(tab) == before
    }
  }
}

test "in a short window, an account with all nine lines is in view, and moves nothing" {
  set_time_limit(6m)
  tab = open_with_gpu()
  longest = make_longest_account(tab)
  for (width, height) in [(1280, 585), (1366, 625)] {
    tab.hover(css("h1"))
    tab.resize(width, height)
    wait(100ms)
    before = fixtures(tab)
    _ = touch_pixel(tab, longest)
    expect_words_inside(tab, window_of(width, height))
    expect fixtures(tab) == before
  }
}

// Where the page, the sensor and the picture are in each window.
fn survey_windows(tab: BrowserTab) -> List<List<BoundingBox>> {
  windows.map(((width, height)) => {
    tab.resize(width, height)
    wait(100ms)
    expect_words_inside(tab, tab.bounding_box(css("main")))
    fixtures(tab)
  })
}

// If the page keeps its size, no scroll bar comes or goes, and no scroll is cut short.
test "in any window, a pixel's words lie inside the page, and don't move or resize anything" {
  set_time_limit(8m)
  tab = open_with_gpu(has_touch_screen: true)
  tab.resize(1280, 1000)  // No control needs a scroll here, so each survey starts at the top.
  longest = make_longest_account(tab)
  with_a_hint = survey_windows(tab)
  for (column, row) in [longest, (2, 39)] {
    tap_cell(tab, "#picture", (column, row))
    for k, found in survey_windows(tab) {
      expect (windows[k], found) == (windows[k], with_a_hint[k])
    }

    expect read_words(tab).title.starts_with("Column {column}, row {row} has ")
  }
}
