// These tests look at what the GPU draws: the night, the sensor, the tools and the picture.
import test_tabs { TestColor, open_tab, wait }
import ../rules/helpers { Ledger }
import ./visiting {
  Words, color_in, draw_frame, expose_for, has_thread, hover_cell, ledger, mark, open_with_gpu,
  touch_pixel, wait_for_readout, wait_for_timed_frame,
}

with test_tabs

test "the night has a moon, stars, an aurora, mountains and a lit cabin" {
  set_time_limit(3m)
  tab = open_with_gpu()
  tab.click("Open shutter")
  wait(300ms)
  draw_frame(tab)
  expect color_in(tab, "#sensor", 45.0, 12.0).r > 200
  expect color_in(tab, "#sensor", 11.5, 6.5).b > 170

  aurora = color_in(tab, "#sensor", 9.0, 21.0)
  expect aurora.g > 80 and aurora.g > aurora.r + 30

  window = color_in(tab, "#sensor", 12.5, 31.5)
  expect window.r > 200 and window.r > window.b + 40

  (sky, mountain) = (color_in(tab, "#sensor", 59.0, 15.0), color_in(tab, "#sensor", 59.0, 28.5))
  expect sky.b > sky.r + 15 and sky.b > mountain.b + 15
}

test "the opening picture has caught a meteor and an aircraft's flashes" {
  set_time_limit(3m)
  tab = open_with_gpu()
  draw_frame(tab)
  expect color_in(tab, "#picture", 29.5, 9.5).g > color_in(tab, "#picture", 32.5, 7.5).g + 30

  (red, green) = (color_in(tab, "#picture", 51.5, 7.5), color_in(tab, "#picture", 54.5, 7.5))
  expect red.r > red.g + 30 and green.g > green.r + 30
}

test "the buckets keep the scene once the shutter hides it, until they're flushed" {
  set_time_limit(12m)
  tab = open_with_gpu()
  expose_for(tab, 6s)
  draw_frame(tab)
  expect color_in(tab, "#sensor", 45.5, 11.5).r > 200
  expect color_in(tab, "#sensor", 45.5, 28.5).r < 50

  collected = ledger(tab).collected
  expect collected > 50_000 and ledger(tab) == Ledger { collected, on_sensor: collected }

  tab.click("Flush")
  wait(500ms)
  draw_frame(tab)
  expect color_in(tab, "#sensor", 45.5, 11.5).r < 50
  expect ledger(tab) == Ledger { collected, drained: collected }
}

test "the rows march down through the register, and the picture builds from the bottom" {
  set_time_limit(12m)
  tab = open_with_gpu()
  expose_for(tab, 6s)
  tab.click("Read out")
  wait(3500ms)
  tab.click("Pause")
  draw_frame(tab)

  // Twenty-one rows have gone, so the moon is that much lower and only the land is in the picture.
  expect tab.is_visible("1,134 of 2,240 cells")
  expect color_in(tab, "#sensor", 45.5, 11.5).r < 50
    and color_in(tab, "#sensor", 45.5, 32.5).r > 200
  expect color_in(tab, "#picture", 12.5, 31.5).r > 200
    and color_in(tab, "#picture", 45.5, 11.5).r < 70

  // The register has what's left of a row of the aurora, and the counter's cup has the latest
  // packet.
  expect color_in(tab, "#sensor", 20.5, 42.45).g > 80
    and color_in(tab, "#sensor", 3.5, 42.45).g < 50
  expect color_in(tab, "#sensor", 59.7, 42.3).b > 70

  // The dial's first mark is lit, and a thread runs from it to the picture.
  expect has_thread(tab, 58.42, 42.9, 43.5) and has_thread(tab, 62.5, 36, 41)

  tab.click("Rush")
  wait(2s)
  draw_frame(tab)
  expect color_in(tab, "#picture", 45.5, 11.5).r > 200
    and color_in(tab, "#sensor", 45.5, 32.5).r < 50
  expect tab.is_visible("An exact copy of what the buckets held")
  collected = ledger(tab).collected
  expect ledger(tab) == Ledger { collected, read_out: collected }
}

test "the lamp glows where it's held, and floods its column" {
  set_time_limit(3m)
  tab = open_with_gpu()
  tab.click("Open shutter")
  hover_cell(tab, "#sensor", (34, 31))
  tab.pointer_down()
  wait(600ms)
  draw_frame(tab)
  expect color_in(tab, "#sensor", 35.0, 31.0).r > 120
    and color_in(tab, "#sensor", 40.0, 31.0).r < 60

  tab.pointer_up()
  tab.click("Close shutter")
  draw_frame(tab)
  expect color_in(tab, "#sensor", 33.5, 33.6).r > 200
    and color_in(tab, "#sensor", 37.5, 30.5).r < 60
}

test "each defect shows on the sensor, and leaves its own mark on the picture" {
  set_time_limit(12m)
  tab = open_with_gpu()
  expose_for(tab, 5s)
  mark(tab, "Scratch", (13, 36))
  mark(tab, "Hot pixel", (34, 32))
  mark(tab, "Crack", (46, 31))
  tab.click("Rush")
  tab.click("Read out")
  wait_for_readout(pace: :rush)
  draw_frame(tab)

  (trap, hot) = (color_in(tab, "#sensor", 12.5, 35.5), color_in(tab, "#sensor", 33.5, 31.5))
  expect trap.r > 180 and trap.b > trap.g + 40
  expect hot.r > 220 and hot.b < 100
  expect color_in(tab, "#sensor", 45.5, 30.5).g > 180

  // The cabin's window has a tail, the heat has drawn a red line, and the moon has lost a column.
  expect color_in(tab, "#picture", 12.5, 29.5).r > color_in(tab, "#picture", 14.5, 29.5).r + 50
  expect color_in(tab, "#picture", 33.5, 29.5).r > color_in(tab, "#picture", 34.5, 29.5).r + 10
  expect color_in(tab, "#picture", 45.5, 11.5).r == 0
    and color_in(tab, "#picture", 44.5, 11.5).r > 200

  expect touch_pixel(tab, (46, 12)).lines
    == ["A crack in column 46, row 31 drained 255 units on the march."]
  draw_frame(tab)
  expect color_in(tab, "#sensor", 43.9, 30.5).b > 150

  tab.click("Mend all")
  draw_frame(tab)
  expect color_in(tab, "#sensor", 45.5, 30.5).g < 60 and tab.is_disabled("Mend all")
}

test "Dark shows a streak alone, and Corrected is drawn without it, and rings its hot pixel in red" {
  set_time_limit(6m)
  tab = open_with_gpu()
  mark(tab, "Hot pixel", (31, 31))
  for button in ["Take a shot", "Take a dark"] {
    tab.click(button)
    wait_for_timed_frame()
  }

  // Each view has the streak where it crosses a mountain, the mountain beside it, and the moon.
  [raw, dark, corrected] = ["Raw", "Dark", "Corrected"].map(view => {
    tab.click(view)
    draw_frame(tab)
    [(30.5, 27.5), (31.5, 27.5), (45.5, 11.5)].map(((x, y)) => color_in(tab, "#picture", x, y))
  }) else panic("There are three views.")

  expect raw[0].r > raw[0].b + 20 and raw[2].r > 200
  expect dark[0].r > dark[0].b + 20 and dark[1].b == 0 and dark[2].r == 0
  expect corrected[0].r < corrected[0].b and corrected[1..] == raw[1..]

  words = touch_pixel(tab, (31, 28))
  expect words.title.ends_with(" left")
    and words.lines[2].starts_with("The dark frame takes away 2")
  draw_frame(tab)
  for pad in ["#sensor", "#picture"] {
    (red, gold) = (color_in(tab, pad, 28.95, 30.5), color_in(tab, pad, 28.45, 30.5))
    expect red.r > 150 and red.g < 100 and red.b < 100
    expect gold.r > 150 and gold.g > gold.b + 40 and gold.g > 120
  }
}

fn is_violet(color: TestColor) -> Bool {
  color.b > color.r + 10 and color.r > color.g + 10 and color.g > 90
}

test "a strike shows as four violet buckets, and then as four violet pixels" {
  set_time_limit(3m)
  tab = open_with_gpu()
  mark(tab, "Cosmic ray", (10, 10))
  for pad in ["#sensor", "#picture"] {
    if pad == "#picture" {
      for button in ["Rush", "Read out"] { tab.click(button) }
      wait_for_readout(pace: :rush)
    }

    draw_frame(tab)
    expect [8.5, 9.5, 10.5, 11.5, 12.5, 13.5].map(k => is_violet(color_in(tab, pad, k, k + 0.1)))
      == [false, true, true, true, true, false]
  }

  expect touch_pixel(tab, (13, 13)) == Words {
    title: "Column 13, row 13 has 120 units",
    lines: ["120 began right here, chiefly from a cosmic ray."],
  }

  draw_frame(tab)
  gold = color_in(tab, "#sensor", 10.9, 12.5)
  expect gold.r > 120 and gold.r > gold.b + 40
}

test "the loupe magnifies the buckets under it" {
  set_time_limit(3m)
  tab = open_with_gpu()
  mark(tab, "Hot pixel", (31, 21))
  tab.click("Loupe")
  hover_cell(tab, "#sensor", (30, 21))
  draw_frame(tab)

  // The empty bucket in the middle has a base, three times as far down as it would be.
  expect color_in(tab, "#sensor", 29.5, 21.76).b > color_in(tab, "#sensor", 29.5, 21.2).b + 15

  // The hot pixel is one cell from the middle of the glass, so it seems to be three away.
  expect color_in(tab, "#sensor", 32.5, 20.5).r > 220
    and color_in(tab, "#sensor", 30.5, 20.5).r < 120
}

test "drops run from a flooded bucket" {
  set_time_limit(3m)
  tab = open_with_gpu()
  tab.click("Overflow drains")
  tab.click("Open shutter")
  hover_cell(tab, "#sensor", (34, 30))
  tab.pointer_down()
  wait(500ms)
  tab.pointer_up()
  draw_frame(tab)

  // The lamp is amber and the mountain is dark, so only the drained drops are this blue.
  drops = color_in(tab, "#sensor", 33.5, 30.65)
  expect drops.b > 200 and drops.b >= drops.r
}

// ## With no GPU

test "a browser with no GPU is told so" {
  tab = open_tab("/")
  wait(100ms)
  expect tab.is_visible("This page needs WebGPU to draw the sensor.")
}

test "the world carries on when the GPU is lost, and is drawn again once there's another" {
  set_time_limit(3m)
  tab = open_with_gpu()
  expose_for(tab, 4s)
  tab.lose_gpu(missing_for: 1s)
  wait(3s)
  draw_frame(tab)
  expect color_in(tab, "#sensor", 45.5, 11.6).r > 180
}
