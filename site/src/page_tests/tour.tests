// These tests start and stop the tour from the page. show.tests plays its lessons.
import test_tabs { open_tab, wait }
import ./visiting { open_idle, put_finger, touch_pixel }

with test_tabs

test "the tour starts by itself, and stops when a control is used" {
  tab = open_tab("/")
  wait(1s)
  expect tab.is_visible("How a picture is taken") and tab.is_visible("Close shutter")
  tab.click("Traps")
  wait(1s)
  expect tab.is_visible("Why stars grow tails") and not tab.is_disabled("Mend all")

  tab.click("Close shutter")
  wait(1s)
  expect tab.is_visible("The buckets are holding charge") and tab.is_visible("Play the tour")
}

test "a lamp that's held as a lesson begins doesn't shine into its picture" {
  set_time_limit(2m)
  tab = open_idle(has_touch_screen: true)
  put_finger(tab, "#sensor", (34, 31))
  tab.click("Haste")
  tab.finger_up()
  wait(10s)
  lines = touch_pixel(tab, (34, 31)).lines
  expect lines.filter(line => line.contains("the lamp")) == []
  expect lines.any(line => line.contains("the night's glow"))
}
