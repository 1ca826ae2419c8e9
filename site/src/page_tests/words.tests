// These tests read the words under the picture. layout.tests measures where they lie.
import test_tabs { css, wait }
import ../rules/helpers { at }
import ../story
import ../world { World }
import ./visiting {
  Words, ledger, mark, open_idle, read_words, touch_pixel, wait_for_readout, wait_for_timed_frame,
}

with test_tabs

// ## A pixel's lines

test "the page shows each line of a pixel's story with its amount, and marks the strays" {
  set_time_limit(2m)
  tab = open_idle()
  shown = touch_pixel(tab, (12, 6)).lines
  lines = story.of_pixel(World().sensor.readout, at(12, 6)).lines
  told = lines.map(line => "{line.units} {line.text}")
  expect told.size == 2 and shown == told
  expect tab.texts(css(".notes li.stray")) == told.filter(line => line.contains("spilled in"))
}

test "an exact copy that follows a hasty readout tells of the charge that stayed behind" {
  set_time_limit(2m)
  tab = open_idle()
  for button in ["Open shutter", "Rush", "Read out"] { tab.click(button) }
  wait_for_readout(pace: :rush)
  for button in ["Close shutter", "Read out"] { tab.click(button) }
  wait_for_readout(pace: :rush)
  _ = touch_pixel(tab, (12, 31))
  expect tab.is_visible("An exact copy of what the buckets held")
  [stray] = tab.texts(css(".notes li.stray")) else panic("There should be one line about strays.")
  expect stray.contains(" stayed behind from an earlier readout. The main source is ")
}

// ## Hints

test "the hint says when a long exposure has flooded the sensor" {
  set_time_limit(2m)
  tab = open_idle()
  tab.set_frame_rate(10)
  tab.click("Open shutter")
  wait(5s)
  expect read_words(tab).title == "Collecting light"
  wait(20s)
  expect read_words(tab).title == "The sensor is flooding"
}

test "the hint explains Dark and Corrected while the camera is idle with its shutter closed" {
  set_time_limit(2m)
  tab = open_idle()
  mark(tab, "Hot pixel", (31, 31))
  for button in ["Take a shot", "Take a dark"] {
    tab.click(button)
    wait_for_timed_frame()
  }

  expect read_words(tab) == Words {
    title: "This is the dark frame",
    lines: [
      "It caught only heat, with the shutter closed. Choose Corrected to subtract it from your picture.",
    ],
  }

  tab.click("Corrected")
  expect read_words(tab) == Words {
    title: "The dark is subtracted",
    lines: [
      "Each pixel is Raw less the dark frame. If the two match, that cures a hot pixel's streak.",
    ],
  }

  tab.click("Raw")
  expect read_words(tab).title == "The buckets are holding charge"
}

test "the hint says why a ray can't strike, and only to someone who's holding that tool" {
  set_time_limit(2m)
  (button, title, reason) = each(
    ("Take a dark", "Taking a dark", "A dark holds only heat"),
    ("Read out", "Marching to the counter", "With the shutter closed and no hot pixel"),
  )

  tab = open_idle()
  tab.click(button)
  expect read_words(tab).title == title and not read_words(tab).lines[0].contains("cosmic ray")
  mark(tab, "Cosmic ray", (10, 30))
  expect read_words(tab).title == title
    and read_words(tab).lines[0].starts_with(reason)
    and ledger(tab).collected == 0

  for next in ["Flush", "Open shutter", "Read out"] { tab.click(next) }
  expect read_words(tab).lines[0]
    == "Light is landing on charge that has already moved, so it will smear."
}
