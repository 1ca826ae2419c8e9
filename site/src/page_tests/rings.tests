// These tests touch a pixel, and look for the rings and threads that go with its words.
import test_tabs { BrowserTab, TestColor, css, wait }
import ./visiting {
  Square, Words, color_in, drag, draw_frame, expose_for, has_thread, hover_cell, mark,
  open_with_gpu, read_words, touch_pixel, wait_for_readout,
}

with test_tabs

test "touching a streak shows where its charge began, and says so" {
  set_time_limit(12m)
  tab = open_with_gpu()
  expose_for(tab, 2s)
  mark(tab, "Hot pixel", (34, 31))
  tab.click("Read out")
  wait_for_readout()
  draw_frame(tab)
  (moon, streak) = (color_in(tab, "#picture", 45.5, 11.5), color_in(tab, "#picture", 33.5, 26.5))
  expect color_in(tab, "#sensor", 31.9, 30.5).r < 60 and not has_thread(tab, 50, 18, 23)

  expect touch_pixel(tab, (34, 3)).lines[0]
    .ends_with(" joined on the march. The main source is a hot pixel, 28 rows down.")
  draw_frame(tab)

  // The hot pixel is ringed in gold, and the picture fades everywhere but along its streak.
  for pad in ["#sensor", "#picture"] {
    ring = color_in(tab, pad, 31.9, 30.5)
    expect ring.r > 120 and ring.r > ring.b + 40
  }

  expect has_thread(tab, 50, 18, 23)
  expect color_in(tab, "#picture", 45.5, 11.5).r < moon.r - 40
  expect color_in(tab, "#picture", 33.5, 26.5).r >= streak.r

  tab.hover("Flush")
  wait(200ms)
  expect tab.count(css(".notes li")) == 0
}

// A bright star's pixel in column 12.
const star: Square = (12, 8)

// Whether column 12 has a blue ring in this row: on the sensor, and in the picture.
fn blue_rings(tab: BrowserTab, row: F64) -> List<Bool> {
  ["#sensor", "#picture"].map(pad => {
    color = color_in(tab, pad, 9.9, row - 0.5)
    color.b > 150 and color.b > color.r + 40
  })
}

test "a crack that's made after the picture isn't named or ringed" {
  set_time_limit(3m)
  tab = open_with_gpu()
  words = touch_pixel(tab, star)
  expect words.title == "Column 12, row 8 has a full 255 units"
  mark(tab, "Crack", (12, 31))
  expect touch_pixel(tab, star) == words and not tab.is_disabled("Mend all")
  draw_frame(tab)
  expect blue_rings(tab, 31) == [false, false]
}

test "a black line names and rings just the crack that made it, even once that's mended" {
  set_time_limit(12m)
  tab = open_with_gpu()
  expose_for(tab, 5s)
  for row in [20, 31] { mark(tab, "Crack", (12, row)) }
  tab.click("Rush")
  tab.click("Read out")
  wait(1500ms)
  hover_cell(tab, "#picture", star)
  draw_frame(tab)
  expect blue_rings(tab, 20) == [false, false]
  expect read_words(tab) == Words { title: "Column 12, row 8 hasn't been read", lines: [] }

  wait(1s)
  tab.click("Mend all")
  expect touch_pixel(tab, star) == Words {
    title: "Column 12, row 8 has 0 units",
    lines: ["A crack in column 12, row 20 drained 255 units on the march."],
  }

  draw_frame(tab)
  expect blue_rings(tab, 20) == [true, true] and blue_rings(tab, 31) == [false, false]
}

test "every crack that drained a pixel is ringed, and is named after the pixel's other lines" {
  set_time_limit(3m)
  tab = open_with_gpu()
  expose_for(tab, 5s)
  for row in [20, 31] { mark(tab, "Crack", (12, row)) }
  for row in [25, 36] { mark(tab, "Hot pixel", (12, row)) }
  tab.click("Rush")
  tab.click("Read out")
  wait_for_readout(pace: :rush)
  lines = touch_pixel(tab, star).lines
  expect lines.size == 3 and lines[0].contains("joined on the march")
  expect lines[1] == "A crack in column 12, row 20 drained 255 units on the march."
  expect lines[2].starts_with("A crack in column 12, row 31 drained ")
  draw_frame(tab)
  expect blue_rings(tab, 20) == [true, true] and blue_rings(tab, 31) == [true, true]
}

fn is_pink(color: TestColor) -> Bool {
  color.r > 150 and color.r > color.b and color.b > color.g + 25
}

test "a tail names its trap and rings it in pink, inside the gold ring, even once it's mended" {
  set_time_limit(3m)
  tab = open_with_gpu()
  expose_for(tab, 3s)
  mark(tab, "Scratch", (13, 32))
  tab.click("Rush")
  tab.click("Read out")
  wait_for_readout(pace: :rush)
  tab.click("Mend all")
  expect touch_pixel(tab, (13, 29)).lines == [
    "15 left a trap too late. The main source is the cabin's window, 3 rows down.",
    "4 began right here, chiefly from the night's glow.",
    "A trap in column 13, row 32 added 15 units on the march.",
  ]

  draw_frame(tab)
  for pad in ["#sensor", "#picture"] {
    (pink, gold) = (color_in(tab, pad, 10.95, 31.5), color_in(tab, pad, 10.45, 31.5))
    expect pink.r > 150 and pink.r > pink.b and pink.b > pink.g + 25
    expect gold.r > 150 and gold.g > gold.b + 40
  }
}

test "a run of traps is drawn with one outline, and no line across its cells" {
  set_time_limit(3m)
  tab = open_with_gpu()
  expose_for(tab, 3s)
  drag(tab, "Scratch", (12, 20), (12, 23))
  tab.click("Rush")
  tab.click("Read out")
  wait_for_readout(pace: :rush)
  tab.click("Mend all")
  lines = touch_pixel(tab, star).lines
  expect lines.any(line => line.starts_with("4 traps in column 12, rows 20 to 23,"))
  draw_frame(tab)
  for pad in ["#sensor", "#picture"] {
    expect [17.9, 24.1].all(y => is_pink(color_in(tab, pad, 11.5, y)))
    for k in 0..=12 {
      y = 19.5 + F64(k) / 4
      expect [9.95, 11.0, 11.5].map(x => is_pink(color_in(tab, pad, x, y))) == [true, false, false]
    }
  }
}
