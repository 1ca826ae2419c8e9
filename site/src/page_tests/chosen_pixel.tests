// These tests choose a pixel, and see what lets go of it.
import random
import test_tabs { BoundingBox, BrowserTab, becomes_true, css, wait }
import ./visiting {
  Square, choices, color_in, draw_frame, hover_cell, middle_in_page, move_finger, open_idle,
  open_with_gpu, put_finger, read_words, slide, tap_cell, tap_over, wait_for_readout,
  wait_for_timed_frame,
}

with test_tabs

const chosen = "Column 12, row 7 has a full 255 units"
const idle = "The buckets are empty"

// ## A finger

type Way = by_tap | by_slide

fn choose(tab: BrowserTab, way: Way) {
  slide(tab, "#picture", if way == :by_slide { (20, 20) } else { (12, 7) }, (12, 7))
  expect read_words(tab).title == chosen
}

test "the hints come back after a finger has slid over the picture" {
  set_time_limit(2m)
  tab = open_idle(has_touch_screen: true)
  choose(tab, :by_slide)
  tab.tap("Cosmic ray")
  expect read_words(tab).title == idle

  tab.tap("Take a dark")
  tab.tap(css("#sensor"))
  expect read_words(tab).lines == ["A dark holds only heat here, so a cosmic ray can't strike it."]

  wait_for_timed_frame()
  tab.tap("Corrected")
  expect read_words(tab).title == "The dark is subtracted"
}

test "a slide that ends off the picture chooses no pixel, and doesn't bring back the last one" {
  set_time_limit(2m)
  tab = open_idle(has_touch_screen: true)
  choose(tab, :by_tap)
  put_finger(tab, "#picture", (20, 20))
  expect read_words(tab).title == "Column 20, row 20 has 43 units"
  move_finger(tab, "#picture", (20, -3))
  tab.finger_up()
  expect read_words(tab).title == idle
}

// Whether there's a gold ring round that pixel's cell of the sensor.
fn has_ring(tab: BrowserTab) -> Bool {
  draw_frame(tab)
  color = color_in(tab, "#sensor", 9.9, 6.5)
  color.r > 120 and color.r > color.b + 40
}

test "Escape, or a drag on the sensor, takes a chosen pixel's words and rings away" {
  set_time_limit(8m)
  way = each(Way.all)
  tab = open_with_gpu(has_touch_screen: true)
  for is_escape in [true, false] {
    choose(tab, way)
    expect has_ring(tab)
    if is_escape { tab.press("escape") } else { slide(tab, "#sensor", (30, 30), (40, 25)) }
    expect read_words(tab).title == idle and not has_ring(tab)
  }
}

test "Escape lets go of a pixel even while a tooltip is showing" {
  set_time_limit(2m)
  tab = open_idle(has_touch_screen: true)
  tab.tap("Flush")
  choose(tab, :by_slide)
  tab.press("6")
  wait(400ms)
  expect tab.is_visible("Drain all of the charge")
  tab.press("escape")
  expect read_words(tab).title == idle
}

test "scrolling the page by a drag on a pixel's words leaves it chosen" {
  set_time_limit(2m)
  tab = open_idle(has_touch_screen: true)
  tab.resize(667, 375)
  choose(tab, each(Way.all))
  top = tab.bounding_box(css("#picture")).y
  tab.finger_down(css(".picture"), 100.0, 260.0)
  tab.finger_move(css(".picture"), 100.0, 160.0)
  tab.finger_up()
  expect read_words(tab).title == chosen and tab.bounding_box(css("#picture")).y < top - 50
}

test "a tap on any control lets go of the pixel that a finger chose" {
  set_time_limit(6m)
  way = each(Way.all)
  tab = open_idle(has_touch_screen: true)
  tab.resize(1280, 900)
  tab.set_frame_rate(20)
  controls = css("button, label")
  for k in 0..tab.count(controls) {
    slide(tab, "#picture", if way == :by_slide { (20, 20) } else { (2, 39) }, (2, 39))
    expect read_words(tab).title.starts_with("Column 2, row 39 ")
    tap_over(tab, tab.bounding_boxes(controls)[k])
    expect not read_words(tab).title.starts_with("Column ")
  }
}

type Step =
  | tap_pixel
  | slide_to_pixel
  | tap_control
  | tap_sensor
  | drag_on_sensor
  | press_escape
  | tap_heading
  | hover_over_sensor
  | press_shortcut
  | scroll

// Takes the step, and returns the pixel that ought to be chosen after it.
fn Step.perform(self, tab: BrowserTab, cell: Square, before: Square?) -> Square? {
  match self {
    :tap_pixel => tap_cell(tab, "#picture", cell)
    :slide_to_pixel => slide(tab, "#picture", (50, 35), cell)
    :tap_control => tab.tap("Flush")
    :tap_sensor => tap_cell(tab, "#sensor", cell)
    :drag_on_sensor => slide(tab, "#sensor", (50, 35), cell)
    :press_escape => tab.press("escape")
    :tap_heading => tab.tap(css(".picture h2"))
    :hover_over_sensor => tab.hover(css("#sensor"))
    :press_shortcut => tab.press("6")
    :scroll => for y in [40.0, -40.0] { tab.scroll_by(css("h1"), 0, y) }
  }

  match self {
    :tap_pixel | :slide_to_pixel => cell
    :tap_control | :tap_sensor | :drag_on_sensor | :press_escape => none
    :tap_heading | :hover_over_sensor | :press_shortcut | :scroll => before
  }
}

test "whatever is done in whatever order, a finger's pixel stays until something lets go of it" {
  set_time_limit(8m)
  tab = open_idle(has_touch_screen: true)
  tab.resize(667, 375)
  tab.set_frame_rate(20)
  var rng = random.new(each(1, 2)), expected: Square? = none
  for _ in 0..80 {
    step = Step.all[rng.below(if expected is none { 3 } else { Step.all.size })]
    expected = step.perform(tab, (3 + rng.below(40), 25 + rng.below(8)), expected)
    start = if expected is some((column, row)) { "Column {column}, row {row} " } else { idle }
    expect (step, read_words(tab).title.first_bytes(start.size)) == (step, start)
  }
}

test "a pixel that's still being touched isn't let go of" {
  set_time_limit(2m)
  tab = open_idle(has_touch_screen: true)
  if each(true, false) {
    hover_cell(tab, "#picture", (12, 7))
  } else {
    put_finger(tab, "#picture", (31, 31), finger: 3)
    put_finger(tab, "#picture", (12, 7), finger: 2)
    tab.finger_up(finger: 3)
  }

  slide(tab, "#sensor", (30, 30), (40, 25))
  tab.press("escape")
  tab.press_in("Crack", "enter")
  expect read_words(tab).title == chosen
}

// ## The arrow keys

test "the arrows choose a pixel, and Escape or Tab lets go of it" {
  set_time_limit(2m)
  tab = open_idle()
  tab.focus(css("#picture"))
  expect read_words(tab).title == idle
  for (key, title) in [
    ("left", "Column 28, row 21 has 43 units"),
    ("escape", idle),
    ("up", "Column 28, row 20 has 40 units"),
    ("tab", idle),
  ] {
    tab.press(key)
    expect read_words(tab).title == title
  }
}

test "Escape closes a tooltip before it lets go of the pixel that the arrows chose" {
  set_time_limit(2m)
  tab = open_idle()
  tab.press_in(css("#picture"), "left")
  tab.hover("Flush")
  wait(400ms)
  expect tab.is_visible("Drain all of the charge")
  tab.press("escape")
  expect read_words(tab).title == "Column 28, row 21 has 43 units"
  expect not tab.is_visible("Drain all of the charge")
  tab.press("escape")
  expect read_words(tab).title == idle
}

// ## A pixel's words

fn pace(tab: BrowserTab) -> Text { choices(tab)[0] }

// A tablet with a picture whose column 12 has long accounts.
fn open_scratched_tablet() -> BrowserTab {
  tab = open_with_gpu(has_touch_screen: true)
  tab.resize(1024, 768)
  tab.tap("Scratch")
  slide(tab, "#sensor", (12, 33), (12, 35))
  tab.tap("Open shutter")
  wait(4s)
  tab.tap("Read out")
  wait_for_readout()
  tab
}

test "a tap on a pixel's words doesn't choose the pace that's under them" {
  set_time_limit(8m)
  tab = open_scratched_tablet()
  tap_cell(tab, "#picture", (12, 10))
  expect read_words(tab).title.starts_with("Column 12, row 10 ")
  pause = tab.bounding_box("Pause")
  expect tab.bounding_box(css(".notes")).overlaps(pause)
  draw_frame(tab)
  dimmed = color_in(tab, "#picture", 45.5, 11.5)

  tap_over(tab, pause)
  expect read_words(tab).title == "Collecting light" and pace(tab) == "March"
  draw_frame(tab)
  expect color_in(tab, "#picture", 45.5, 11.5).r > dimmed.r + 40
  tap_over(tab, pause)
  wait(100ms)
  expect pace(tab) == "Pause"
}

// The part of each control that the words cover. There has to be at least one.
fn covered(tab: BrowserTab) -> List<BoundingBox> {
  words = tab.bounding_box(css(".notes"))
  boxes = tab.bounding_boxes(css("button:enabled, label")).filter_map(box => {
    (x, y) = (max(box.x, words.x), max(box.y, words.y))
    width = min(box.x + box.width, words.x + words.width) - x
    height = min(box.y + box.height, words.y + words.height) - y
    if width > 2 and height > 2 { BoundingBox { x, y, width, height } } else { none }
  })

  expect not boxes.is_empty()
  boxes
}

fn settings(tab: BrowserTab) -> List<Text> {
  tab.texts(css("nav, .shutter, [aria-pressed=true], :disabled, label:has(:checked), dialog h2"))
}

type Presser = finger | mouse

// Holds a press on the middle of a box while something happens.
fn Presser.press(self, tab: BrowserTab, box: BoundingBox, meanwhile: fn()) {
  (x, y) = middle_in_page(tab, box)
  if self == :finger {
    tab.finger_down(css("main"), x, y)
    meanwhile()
    tab.finger_up()
  } else {
    tab.point_at(css("main"), x, y)
    tab.pointer_down()
    meanwhile()
    tab.pointer_up()
  }
}

test "a press on the words of the user's pixel lets go of it, and works no control that they cover" {
  set_time_limit(6m)
  (presser, is_by_keys) = (each(Presser.all), each(false, true))
  tab = open_scratched_tablet()
  tap_cell(tab, "#picture", (12, 10))
  wait(100ms)
  before = settings(tab)
  for box in covered(tab) {
    tap_cell(tab, "#picture", (12, if is_by_keys { 11 } else { 10 }))
    if is_by_keys { tab.press("up") }
    expect read_words(tab).title.starts_with("Column 12, row 10 ")
    presser.press(tab, box, () => wait(200ms))
    expect read_words(tab).title == "Collecting light" and settings(tab) == before
  }
}

test "a press on the words of the tour's pixel does nothing, even if they go before it ends" {
  set_time_limit(6m)
  presser = each(Presser.all)
  tab = open_with_gpu(has_touch_screen: true)
  tab.resize(1024, 600)
  tab.tap("Dark frames")
  expect becomes_true(60s, () => tab.count(css(".notes li")) > 0)
  (pixel, before, boxes) = (read_words(tab).title, settings(tab), covered(tab))
  for box in boxes {
    presser.press(tab, box, () => {})
    expect read_words(tab).title == pixel and settings(tab) == before
  }

  presser.press(tab, boxes[0], () => {
    expect becomes_true(6s, () => tab.count(css(".notes li")) == 0)
  })

  expect read_words(tab).title == "Taking the heat away" and settings(tab) == before
}
