// These tests choose a pixel with a finger, and see what lets go of it.
import test_tabs { BrowserTab, css, wait }
import ./visiting { color_in, draw_frame, open_idle, open_with_gpu, slide, tap_cell, title }

with test_tabs

const chosen = "Column 12, row 7 has a full 255 units"
const idle = "The buckets are empty"

type Way = by_tap | by_slide

fn choose(tab: BrowserTab, way: Way) {
  slide(tab, "#picture", if way == :by_slide { (20, 20) } else { (12, 7) }, (12, 7))
  expect title(tab) == chosen
}

test "the hints come back after a finger has slid over the picture" {
  set_time_limit(2m)
  tab = open_idle(has_touch_screen: true)
  choose(tab, :by_slide)
  tab.tap("Cosmic ray")
  expect title(tab) == idle

  tab.tap("Take a dark")
  tab.tap(css("#sensor"))
  wait(100ms)
  expect tab.texts(css(".notes p"))
    == ["A dark holds only heat here, so a cosmic ray can't strike it."]

  wait(11500ms)
  tab.tap("Corrected")
  expect title(tab) == "The dark is subtracted"
}

// Whether there's a gold ring round that pixel's cell of the sensor.
fn has_ring(tab: BrowserTab) -> Bool {
  draw_frame(tab)
  color = color_in(tab, "#sensor", 9.9, 6.5)
  color.r > 120 and color.r > color.b + 40
}

test "Escape, or a drag on the sensor, takes a chosen pixel's words and rings away" {
  set_time_limit(4m)
  way = each(Way.all)
  tab = open_with_gpu()
  for is_escape in [true, false] {
    choose(tab, way)
    expect has_ring(tab)
    if is_escape { tab.press("escape") } else { slide(tab, "#sensor", (30, 30), (40, 25)) }
    expect title(tab) == idle and not has_ring(tab)
  }
}

test "scrolling the page by a drag on a pixel's words leaves it chosen" {
  set_time_limit(2m)
  tab = open_idle(has_touch_screen: true)
  tab.resize(667, 375)
  choose(tab, each(Way.all))
  top = tab.bounding_box(css("#picture")).y
  tab.finger_down(css(".picture"), 100.0, 260.0)
  tab.finger_move(css(".picture"), 100.0, 160.0)
  tab.finger_up()
  expect title(tab) == chosen and tab.bounding_box(css("#picture")).y < top - 50
}
