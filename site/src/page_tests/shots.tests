// These tests take timed shots and darks, and switch between the picture's views.
import test_tabs { css, wait }
import ./visiting {
  Words, open_idle, picture_says, read_words, sensor_says, touch_pixel, wait_for_timed_frame,
}

with test_tabs

test "a shot shows the time left, and locks its buttons and keys until its readout ends" {
  set_time_limit(2m)
  locked = ["Read out", "Take a shot", "Take a dark", "1 s", "2 s", "4 s", "8 s"]
  tab = open_idle()
  for button in ["2 s", "Rush", "Take a shot"] { tab.click(button) }
  wait(550ms)
  expect sensor_says(tab) == "Taking a shot, 1.5 s left"
  expect tab.texts(css("legend")).has("Taking a shot, 1.5 s left")
  expect tab.is_disabled("Close shutter") and locked.all(button => tab.is_disabled(button))
  for key in ["s", "r", "l", "t", "d"] { tab.press(key) }
  wait(1s)
  expect sensor_says(tab) == "Taking a shot, 0.5 s left"

  wait(1s)
  tab.press("s")
  wait(100ms)
  expect sensor_says(tab) == "Marching in the dark"
  expect tab.is_disabled("Open shutter") and locked.all(button => tab.is_disabled(button))

  wait(2s)
  expect tab.is_visible("An exact copy of what the buckets held")
  expect not tab.is_disabled("Open shutter") and not locked.any(button => tab.is_disabled(button))
  expect tab.attribute("2 s", "aria-pressed") == "true"
}

test "a dark has a view of its own, and leaves Raw's heading and words alone" {
  set_time_limit(2m)
  tab = open_idle()
  words = touch_pixel(tab, (12, 6))
  for key in ["]", "d", "v"] { tab.press(key) }
  wait(1050ms)
  expect sensor_says(tab) == "Taking a dark, 3.0 s left" and tab.is_disabled("Dark")
  expect picture_says(tab) == "Picture: An exact copy of what the buckets held"

  wait(4s)
  expect picture_says(tab).starts_with("Dark frame: 1,0") and not tab.is_disabled("Dark")
  tab.press("v")
  expect read_words(tab) == words
  expect picture_says(tab) == "Picture: An exact copy of what the buckets held"

  wait(2s)
  tab.press("v")
  expect read_words(tab) == Words { title: "Column 12, row 6 has 0 units", lines: [] }
  expect picture_says(tab) == "Dark frame: Finished"
}

test "Corrected is headed by whether its dark matches, and a lesson takes the dark away" {
  set_time_limit(2m)
  tab = open_idle()
  expect tab.is_disabled("Dark") and tab.is_disabled("Corrected")
  for button in ["1 s", "Rush", "Take a dark"] { tab.click(button) }
  wait_for_timed_frame(length: 1s, pace: :rush)
  tab.click("Corrected")
  wait(100ms)
  expect picture_says(tab) == "Corrected: The picture wasn't timed"
  tab.click("Take a shot")
  wait_for_timed_frame(length: 1s, pace: :rush)
  expect picture_says(tab) == "Corrected: Less a matching dark"

  tab.click("Take a dark")
  wait(100ms)
  tab.click("Traps")
  wait(100ms)
  expect picture_says(tab) == "Picture: An exact copy of what the buckets held"
  expect tab.is_disabled("Dark") and tab.is_disabled("Corrected")
  expect tab.attribute("4 s", "aria-pressed") == "true" and sensor_says(tab) == "Collecting light"
}
