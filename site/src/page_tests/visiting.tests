// Helpers for the tests that open the page. A pad is "#sensor" or "#picture".
import test_tabs { BoundingBox, BrowserTab, TestColor, css, open_blank_tab, wait }
import ../march { Pace }
import ../operating { since_opening }
import ../rules/helpers { Ledger }

// ## Opening the page

// Opens the page with no GPU. The tour doesn't start by itself for someone who prefers less motion.
pub fn open_idle(has_touch_screen: Bool = false) -> BrowserTab {
  tab = open_blank_tab()
  if has_touch_screen { tab.add_touch_screen() }
  tab.set_reduced_motion(true)
  tab.visit("/")
  wait(100ms)
  tab
}

// Drawing in software is slow, so it's off except when a test looks.
pub fn open_with_gpu(
  has_touch_screen: Bool = false,
  window: (Int, Int) = (936, 640),
  plays_tour: Bool = false,
) -> BrowserTab {
  tab = open_blank_tab()
  if has_touch_screen { tab.add_touch_screen() }
  tab.add_gpu()
  tab.set_reduced_motion(not plays_tour)
  tab.resize(window.0, window.1)
  tab.set_frame_rate(10)
  tab.visit("/")
  tab.set_gpu_drawing(false)
  tab
}

// ## The mouse and the fingers

// A cell's column and row. They count from 1 at the top left, as the page's words do.
pub type Square = (Int, Int)

// How far the middle of a cell is from its pad's top left corner, in screen pixels.
fn middle_of(tab: BrowserTab, pad: Str, cell: Square) -> (F64, F64) {
  size = tab.bounding_box(css(pad)).width / 56
  ((F64(cell.0) - 0.5) * size, (F64(cell.1) - 0.5) * size)
}

pub fn hover_cell(tab: BrowserTab, pad: Str, cell: Square) {
  (x, y) = middle_of(tab, pad, cell)
  tab.point_at(css(pad), x, y)
}

// Picks a tool, and drags the mouse across the sensor.
pub fn drag(tab: BrowserTab, tool: Str, from: Square, to: Square) {
  tab.click(tool)
  hover_cell(tab, "#sensor", from)
  tab.pointer_down()
  if to != from { hover_cell(tab, "#sensor", to) }
  tab.pointer_up()
}

pub fn mark(tab: BrowserTab, tool: Str, cell: Square) { drag(tab, tool, cell, cell) }

pub fn put_finger(tab: BrowserTab, pad: Str, cell: Square, finger: Int = 1) {
  (x, y) = middle_of(tab, pad, cell)
  tab.finger_down(css(pad), x, y, finger: finger)
}

pub fn move_finger(tab: BrowserTab, pad: Str, cell: Square) {
  (x, y) = middle_of(tab, pad, cell)
  tab.finger_move(css(pad), x, y)
}

// Slides a finger from one cell to another, and lifts it.
pub fn slide(tab: BrowserTab, pad: Str, from: Square, to: Square) {
  put_finger(tab, pad, from)
  if to != from { move_finger(tab, pad, to) }
  tab.finger_up()
}

pub fn tap_cell(tab: BrowserTab, pad: Str, cell: Square) { slide(tab, pad, cell, cell) }

// Taps whatever is at the middle of a box, even if that's disabled or covers what was meant.
pub fn tap_over(tab: BrowserTab, box: BoundingBox) {
  (x, y) = middle_in_page(tab, box)
  tab.finger_down(css("main"), x, y)
  tab.finger_up()
}

pub fn middle_in_page(tab: BrowserTab, box: BoundingBox) -> (F64, F64) {
  page = tab.bounding_box(css("main"))
  (box.x + box.width / 2 - page.x, box.y + box.height / 2 - page.y)
}

// ## The camera

pub fn expose_for(tab: BrowserTab, time: Duration) {
  tab.click("Open shutter")
  wait(time)
  tab.click("Close shutter")
  wait(500ms)  // The shutter's blades take a third of a second to close.
}

// Waits out a whole readout, which takes 2,280 ticks, with a little to spare.
pub fn wait_for_readout(pace: Pace = :march) {
  wait(match pace {
    :stroll => 24s
    :march => 7500ms
    :rush => 2500ms
    :pause | :crawl => panic("That's too long to wait.")
  })
}

// Waits out a timed shot or dark, and its readout.
pub fn wait_for_timed_frame(length: Duration = 4s, pace: Pace = :march) {
  wait(length)
  wait_for_readout(pace: pace)
}

// ## What the page says

// The words under the picture. `lines` has a pixel's lines, or else the one paragraph of the tour
// or the hint.
pub data Words { title: Text, lines: List<Text> }

// Reads them, once the page has caught up.
pub fn read_words(tab: BrowserTab) -> Words {
  wait(100ms)
  texts = tab.texts(css(".notes :is(h3, p, li)"))
  Words { title: texts[0], lines: texts[1..] }
}

// Rests the mouse on a pixel that has been read, and returns its words.
pub fn touch_pixel(tab: BrowserTab, pixel: Square) -> Words {
  hover_cell(tab, "#picture", pixel)
  words = read_words(tab)
  expect words.title.starts_with("Column {pixel.0}, row {pixel.1} has ")
  words
}

// What the sensor's heading says that it's doing.
pub fn sensor_says(tab: BrowserTab) -> Text { tab.texts(css(".sensor h2 span"))[0] }

// The picture's title and its heading.
pub fn picture_says(tab: BrowserTab) -> Text {
  heading = tab.texts(css(".picture h2 span"))[0]
  "{tab.texts(css(".picture h2"))[0].replace(" {heading}", "")}: {heading}"
}

// The pace, tool, length and view that are chosen, in that order.
pub fn choices(tab: BrowserTab) -> List<Text> { tab.texts(css(".controls [aria-pressed=true]")) }

// The ledger's figures, without the picture that the page opens with.
pub fn ledger(tab: BrowserTab) -> Ledger {
  [collected, on_sensor, read_out, drained] = tab.texts(css(".ledger dd")).map(figure => {
    figure.replace(",", "").to_int() else panic("That isn't a number.")
  }) else panic("The ledger should have four figures.")

  since_opening(Ledger { collected, on_sensor, read_out, drained })
}

// ## What the GPU draws
// Here `x` and `y` are distances, in buckets, from a pad's top left corner. So the middle of the
// first cell is at 0.5, 0.5.

pub fn draw_frame(tab: BrowserTab) {
  tab.set_gpu_drawing(true)
  wait(200ms)
  tab.set_gpu_drawing(false)
}

pub fn color_in(tab: BrowserTab, pad: Str, x: F64, y: F64) -> TestColor {
  (box, canvas) = (tab.bounding_box(css(pad)), tab.bounding_box(css("canvas")))
  bucket = box.width / 56
  tab.color_at(css("canvas"), box.x - canvas.x + x * bucket, box.y - canvas.y + y * bucket)
}

// Whether a thin gold thread crosses a vertical line on the bench, between two heights.
pub fn has_thread(tab: BrowserTab, x: F64, top: F64, bottom: F64) -> Bool {
  List
    .filled_by(40, k => color_in(tab, "#sensor", x, top + (bottom - top) * F64(k) / 40))
    .any(color => color.r > 110 and color.r > color.b)
}
