// Helpers for the tests that open the page.
import test_tabs { BoundingBox, BrowserTab, TestColor, css, open_blank_tab, wait }
import ./draw/counter
import ./world { World }

// The tour doesn't start by itself for someone who prefers less motion.
pub fn open_idle(has_touch_screen: Bool = false) -> BrowserTab {
  tab = open_blank_tab()
  if has_touch_screen { tab.add_touch_screen() }
  tab.set_reduced_motion(true)
  tab.visit("/")
  wait(100ms)
  tab
}

// Drawing in software is slow, so it's off except when a test looks.
pub fn open_with_gpu(has_touch_screen: Bool = false) -> BrowserTab {
  tab = open_blank_tab()
  if has_touch_screen { tab.add_touch_screen() }
  tab.add_gpu()
  tab.set_reduced_motion(true)
  tab.resize(936, 640)
  tab.set_frame_rate(10)
  tab.visit("/")
  tab.set_gpu_drawing(false)
  tab
}

pub fn draw_frame(tab: BrowserTab) {
  tab.set_gpu_drawing(true)
  wait(200ms)
  tab.set_gpu_drawing(false)
}

// Moves the pointer to a place that's measured in cells from an element's top left corner.
pub fn point_in(tab: BrowserTab, id: Str, x: F64, y: F64) {
  cell = tab.bounding_box(css(id)).width / 56
  tab.point_at(css(id), x * cell, y * cell)
}

// Slides a finger between the middles of two cells, and lifts it. Each is a column and a row, which
// count from 1, as the page's words do.
pub fn slide(tab: BrowserTab, id: Str, from: (Int, Int), to: (Int, Int)) {
  cell = tab.bounding_box(css(id)).width / 56
  tab.finger_down(css(id), (F64(from.0) - 0.5) * cell, (F64(from.1) - 0.5) * cell)
  if to != from {
    tab.finger_move(css(id), (F64(to.0) - 0.5) * cell, (F64(to.1) - 0.5) * cell)
  }

  tab.finger_up()
}

pub fn tap_cell(tab: BrowserTab, id: Str, cell: (Int, Int)) { slide(tab, id, cell, cell) }

// Taps whatever is at the middle of a box, even if that's disabled or covers what was meant.
pub fn tap_over(tab: BrowserTab, box: BoundingBox) {
  (x, y) = middle_in_page(tab, box)
  tab.finger_down(css("main"), x, y)
  tab.finger_up()
}

pub fn middle_in_page(tab: BrowserTab, box: BoundingBox) -> (F64, F64) {
  page = tab.bounding_box(css("main"))
  (box.x + box.width / 2 - page.x, box.y + box.height / 2 - page.y)
}

// The title of the words under the picture, once the page has caught up.
pub fn title(tab: BrowserTab) -> Text {
  wait(100ms)
  tab.texts(css(".notes h3"))[0]
}

// The color at a place that's measured in buckets from an element's top left corner.
pub fn color_in(tab: BrowserTab, id: Str, x: F64, y: F64) -> TestColor {
  (box, canvas) = (tab.bounding_box(css(id)), tab.bounding_box(css("canvas")))
  bucket = box.width / 56
  tab.color_at(css("canvas"), box.x - canvas.x + x * bucket, box.y - canvas.y + y * bucket)
}

// Whether a thin gold thread crosses a vertical line on the bench, between two heights.
pub fn has_thread(tab: BrowserTab, x: F64, top: F64, bottom: F64) -> Bool {
  List
    .filled_by(40, k => color_in(tab, "#sensor", x, top + (bottom - top) * F64(k) / 40))
    .any(color => color.r > 110 and color.r > color.b)
}

// Expects the sensor, register, counter, picture and camera buttons to lie wholly inside a window
// of this size, with nothing over them.
pub fn expect_all_in_view(tab: BrowserTab, width: Int, height: Int) {
  sensor = tab.bounding_box(css("#sensor"))
  (dial, radius) = (counter.dial_at, counter.dial_radius)
  drawn = [
    in_buckets(sensor, 0, counter.register_y - 0.85, 56, 1.7),
    in_buckets(sensor, dial.x - radius, dial.y - radius, radius * 2, radius * 2),
  ]

  parts = tab.bounding_boxes(css("#sensor, #picture, .caption.count, .camera button")) + drawn
  others = tab.bounding_boxes(css("h1, nav, .bench h2, .notes, fieldset:not(.camera), footer"))
  expect parts.size == 8
  for k, part in parts {
    expect 0 <= part.x and part.x + part.width <= F64(width)
    expect 0 <= part.y and part.y + part.height <= F64(height)
    expect (parts[..k] + others).filter(other => other.overlaps(part)) == []
  }

  expect not tab.overflows_horizontally(css("html"))
}

fn in_buckets(sensor: BoundingBox, x: F32, y: F32, width: F32, height: F32) -> BoundingBox {
  bucket = sensor.width / 56
  BoundingBox {
    x: sensor.x + F64(x) * bucket,
    y: sensor.y + F64(y) * bucket,
    width: F64(width) * bucket,
    height: F64(height) * bucket,
  }
}

// The ledger's figures: collected, on the sensor, read out and drained. They leave out the picture
// that the page opens with.
pub fn ledger(tab: BrowserTab) -> List<Int> {
  opening = World().sensor
  before = [opening.collected, 0, opening.read_out, opening.drained]
  shown = tab.texts(css(".ledger dd"))
  List.filled_by(4, k => (shown[k].replace(",", "").to_int() else panic("no number")) - before[k])
}

pub fn expose_for(tab: BrowserTab, time: Duration) {
  tab.click("Open shutter")
  wait(time)
  tab.click("Close shutter")
  wait(500ms)
}

// Drags a tool down column 12. Rows count from 1, as the page's words do.
pub fn drag_down(tab: BrowserTab, tool: Str, from_row: F64, to_row: F64) {
  tab.click(tool)
  point_in(tab, "#sensor", 11.5, from_row - 0.5)
  tab.pointer_down()
  point_in(tab, "#sensor", 11.5, to_row - 0.5)
  tab.pointer_up()
}

pub fn mark(tab: BrowserTab, tool: Str, x: F64, y: F64) {
  tab.click(tool)
  point_in(tab, "#sensor", x, y)
  tab.pointer_down()
  tab.pointer_up()
}
