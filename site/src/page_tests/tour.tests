// These tests start and stop the tour from the page. show.tests plays its lessons.
import test_tabs { css, open_tab, wait }
import ./visiting {
  hover_cell, ledger, open_idle, put_finger, read_words, sensor_says, touch_pixel,
}

with test_tabs

test "the tour starts by itself, and stops when a control is used" {
  tab = open_tab("/")
  wait(1s)
  expect tab.is_visible("How a picture is taken") and tab.is_visible("Close shutter")
  tab.click("Traps")
  wait(1s)
  expect tab.is_visible("Why stars grow tails") and not tab.is_disabled("Mend all")

  tab.click("Close shutter")
  wait(1s)
  expect tab.is_visible("The buckets are holding charge") and tab.is_visible("Play the tour")
}

test "a lamp that's held as a lesson begins doesn't shine into its picture" {
  set_time_limit(2m)
  tab = open_idle(has_touch_screen: true)
  put_finger(tab, "#sensor", (34, 31))
  tab.click("Haste")
  tab.finger_up()
  wait(10s)
  lines = touch_pixel(tab, (34, 31)).lines
  expect lines.filter(line => line.contains("the lamp")) == []
  expect lines.any(line => line.contains("the night's glow"))
}

test "the tour waits for a mouse that rests on the picture, and stops if it's clicked there" {
  set_time_limit(2m)
  tab = open_idle()
  tab.click("Hot and cracked")
  wait(1s)
  hover_cell(tab, "#picture", (12, 7))
  wait(10s)
  expect tab.is_visible("Take over") and sensor_says(tab) == "Shutter closed"
  expect ledger(tab).on_sensor == 0 and tab.is_disabled("Mend all")

  tab.pointer_down()
  tab.pointer_up()
  expect read_words(tab).title == "Column 12, row 7 has a full 255 units"
  expect tab.is_visible("Play the tour")
  tab.hover(css("h1"))
  expect read_words(tab).title == "The buckets are empty"
}
