import test_tabs { BrowserTab, css, open_blank_tab, open_tab, wait }
import ./looking { color_in, draw_frame, open_idle, open_with_gpu, point_in }
import ./world { World }

with test_tabs

test "a browser with no GPU is told so" {
  tab = open_tab("/")
  wait(100ms)
  expect tab.is_visible("This page needs WebGPU to draw the sensor.")
}

test "the night has a moon, stars, an aurora, mountains and a lit cabin" {
  set_time_limit(3m)
  tab = open_with_gpu()
  tab.click("Open shutter")
  wait(300ms)
  draw_frame(tab)
  expect color_in(tab, "#sensor", 45.0, 12.0).r > 200
  expect color_in(tab, "#sensor", 11.5, 6.5).b > 170

  aurora = color_in(tab, "#sensor", 9.0, 21.0)
  expect aurora.g > 80 and aurora.g > aurora.r + 30

  window = color_in(tab, "#sensor", 12.5, 31.5)
  expect window.r > 200 and window.r > window.b + 40

  (sky, mountain) = (color_in(tab, "#sensor", 59.0, 15.0), color_in(tab, "#sensor", 59.0, 28.5))
  expect sky.b > sky.r + 15 and sky.b > mountain.b + 15
}

// The ledger's figures: collected, on the sensor, read out and drained. They leave out the picture
// that the page opens with.
fn ledger(tab: BrowserTab) -> List<Int> {
  opening = World().sensor
  before = [opening.collected, 0, opening.read_out, opening.drained]
  shown = tab.texts(css(".ledger dd"))
  List.filled_by(4, k => (shown[k].replace(",", "").to_int() else panic("no number")) - before[k])
}

fn expose_for(tab: BrowserTab, time: Duration) {
  tab.click("Open shutter")
  wait(time)
  tab.click("Close shutter")
  wait(500ms)
}

test "the buckets keep the scene once the shutter hides it, until they're flushed" {
  set_time_limit(3m)
  tab = open_with_gpu()
  expose_for(tab, 6s)
  draw_frame(tab)
  expect color_in(tab, "#sensor", 45.5, 11.5).r > 200
  expect color_in(tab, "#sensor", 45.5, 28.5).r < 50

  collected = ledger(tab)[0]
  expect collected > 50_000 and ledger(tab) == [collected, collected, 0, 0]

  tab.click("Flush")
  wait(500ms)
  draw_frame(tab)
  expect color_in(tab, "#sensor", 45.5, 11.5).r < 50
  expect ledger(tab) == [collected, 0, 0, collected]
}

test "overflow drains send spills to the drain" {
  tab = open_idle()
  tab.click("Overflow drains")
  expose_for(tab, 4s)
  expect tab.is_checked("Overflow drains") and ledger(tab)[3] > 500
}

test "the rows march down through the register, and the picture builds from the bottom" {
  set_time_limit(3m)
  tab = open_with_gpu()
  expose_for(tab, 6s)
  tab.click("Read out")
  wait(3500ms)
  tab.click("Pause")
  draw_frame(tab)

  // Twenty-one rows have gone, so the moon is that much lower and only the land is in the picture.
  expect tab.is_visible("1,134 of 2,240 cells")
  expect color_in(tab, "#sensor", 45.5, 11.5).r < 50
    and color_in(tab, "#sensor", 45.5, 32.5).r > 200
  expect color_in(tab, "#picture", 12.5, 31.5).r > 200
    and color_in(tab, "#picture", 45.5, 11.5).r < 70

  // The register has what's left of a row of the aurora, and the counter's cup has the latest
  // packet.
  expect color_in(tab, "#sensor", 20.5, 42.45).g > 80
    and color_in(tab, "#sensor", 3.5, 42.45).g < 50
  expect color_in(tab, "#sensor", 59.7, 42.3).b > 70

  tab.click("Rush")
  wait(2s)
  draw_frame(tab)
  expect color_in(tab, "#picture", 45.5, 11.5).r > 200
    and color_in(tab, "#sensor", 45.5, 32.5).r < 50
  expect tab.is_visible("An exact copy of what the buckets held")
  collected = ledger(tab)[0]
  expect ledger(tab) == [collected, 0, collected, 0]
}

test "a picture that's read with the shutter open isn't called exact" {
  tab = open_idle()
  tab.click("Open shutter")
  tab.click("Rush")
  tab.click("Read out")
  wait(1s)
  expect tab.is_visible("Marching with the shutter open") and tab.is_disabled("Read out")
  wait(2s)
  expect tab.is_visible("Finished") and ledger(tab)[1] > 0
}

fn mark(tab: BrowserTab, tool: Str, x: F64, y: F64) {
  tab.click(tool)
  point_in(tab, "#sensor", x, y)
  tab.pointer_down()
  tab.pointer_up()
}

test "the lamp glows where it's held, and floods its column" {
  set_time_limit(3m)
  tab = open_with_gpu()
  tab.click("Open shutter")
  point_in(tab, "#sensor", 33.5, 30.5)
  tab.pointer_down()
  wait(600ms)
  draw_frame(tab)
  expect color_in(tab, "#sensor", 35.0, 31.0).r > 120
    and color_in(tab, "#sensor", 40.0, 31.0).r < 60

  tab.pointer_up()
  tab.click("Close shutter")
  draw_frame(tab)
  expect color_in(tab, "#sensor", 33.5, 33.6).r > 200
    and color_in(tab, "#sensor", 37.5, 30.5).r < 60
}

test "each defect shows on the sensor, and leaves its own mark on the picture" {
  set_time_limit(3m)
  tab = open_with_gpu()
  expose_for(tab, 5s)
  mark(tab, "Scratch", 12.5, 35.5)
  mark(tab, "Hot pixel", 33.5, 31.5)
  mark(tab, "Crack", 45.5, 30.5)
  tab.click("Rush")
  tab.click("Read out")
  wait(3s)
  draw_frame(tab)

  (trap, hot) = (color_in(tab, "#sensor", 12.5, 35.5), color_in(tab, "#sensor", 33.5, 31.5))
  expect trap.r > 180 and trap.b > trap.g + 40
  expect hot.r > 220 and hot.b < 100
  expect color_in(tab, "#sensor", 45.5, 30.5).g > 180

  // The cabin's window has a tail, the heat has drawn a red line, and the moon has lost a column.
  expect color_in(tab, "#picture", 12.5, 29.5).r > color_in(tab, "#picture", 14.5, 29.5).r + 50
  expect color_in(tab, "#picture", 33.5, 29.5).r > color_in(tab, "#picture", 34.5, 29.5).r + 10
  expect color_in(tab, "#picture", 45.5, 11.5).r == 0
    and color_in(tab, "#picture", 44.5, 11.5).r > 200

  point_in(tab, "#picture", 45.5, 11.5)
  draw_frame(tab)
  expect tab.texts(css(".notes li")) == ["Charge from here has to pass a crack, which drains it."]
  expect color_in(tab, "#sensor", 43.9, 30.5).b > 150

  tab.click("Mend all")
  draw_frame(tab)
  expect color_in(tab, "#sensor", 45.5, 30.5).g < 60 and tab.is_disabled("Mend all")
}

test "the keyboard can use a tool too" {
  tab = open_idle()
  tab.click("Hot pixel")
  tab.focus(css("#sensor"))
  tab.press("left")
  wait(1s)
  expect tab.is_disabled("Mend all") and ledger(tab)[0] == 0
  tab.press("space")
  wait(1s)
  expect not tab.is_disabled("Mend all") and 120 < ledger(tab)[0] < 140
}

test "touching a streak shows where its charge began, and says so" {
  set_time_limit(3m)
  tab = open_with_gpu()
  expose_for(tab, 2s)
  mark(tab, "Hot pixel", 33.5, 30.5)
  tab.click("Read out")
  wait(8s)
  draw_frame(tab)
  (moon, streak) = (color_in(tab, "#picture", 45.5, 11.5), color_in(tab, "#picture", 33.5, 26.5))
  expect color_in(tab, "#sensor", 31.9, 30.5).r < 60

  point_in(tab, "#picture", 33.5, 2.5)
  draw_frame(tab)
  expect tab.texts(css(".notes li"))[0]
    .ends_with(" joined on the march. The main source is a hot pixel, 28 rows down.")

  // The hot pixel is ringed in gold, and the picture fades everywhere but along its streak.
  for id in ["#sensor", "#picture"] {
    ring = color_in(tab, id, 31.9, 30.5)
    expect ring.r > 120 and ring.r > ring.b + 40
  }

  expect color_in(tab, "#picture", 45.5, 11.5).r < moon.r - 40
  expect color_in(tab, "#picture", 33.5, 26.5).r >= streak.r

  tab.hover("Flush")
  wait(200ms)
  expect tab.count(css(".notes li")) == 0
}

test "the loupe magnifies the buckets under it" {
  set_time_limit(3m)
  tab = open_with_gpu()
  mark(tab, "Hot pixel", 30.5, 20.5)
  tab.click("Loupe")
  point_in(tab, "#sensor", 29.5, 20.5)
  draw_frame(tab)

  // The hot pixel is one cell from the middle of the glass, so it seems to be three away.
  expect color_in(tab, "#sensor", 32.5, 20.5).r > 220
    and color_in(tab, "#sensor", 30.5, 20.5).r < 120
}

test "drops run from a flooded bucket" {
  set_time_limit(3m)
  tab = open_with_gpu()
  tab.click("Overflow drains")
  tab.click("Open shutter")
  point_in(tab, "#sensor", 33.5, 29.5)
  tab.pointer_down()
  wait(500ms)
  tab.pointer_up()
  draw_frame(tab)

  // The lamp is amber and the mountain is dark, so only the drained drops are this blue.
  drops = color_in(tab, "#sensor", 33.5, 30.65)
  expect drops.b > 200 and drops.b >= drops.r
}

test "the tour starts by itself, and stops when a control is used" {
  tab = open_tab("/")
  wait(1s)
  expect tab.is_visible("How a picture is taken") and tab.is_visible("Close shutter")
  tab.click("Traps")
  wait(1s)
  expect tab.is_visible("Why stars grow tails") and not tab.is_disabled("Mend all")

  tab.click("Close shutter")
  wait(1s)
  expect tab.is_visible("The buckets are holding charge") and tab.is_visible("Play the tour")
}

test "keys work the camera, and the help lists them" {
  tab = open_idle()
  for key in ["s", "2", "]", "r"] { tab.press(key) }
  wait(100ms)
  expect tab.is_visible("Marching with the shutter open")
  expect tab.texts(css(".controls [aria-pressed=true]")) == ["Rush", "Scratch"]

  tab.click("How it works")
  expect tab.is_visible("Work the shutter")
  tab.click("Close")
  expect not tab.is_visible("Work the shutter")
}

test "a phone has the picture below the sensor, and a tap on it stays" {
  set_time_limit(3m)
  tab = open_blank_tab()
  tab.add_gpu()
  tab.add_touch_screen()
  tab.resize(390, 900)
  tab.set_frame_rate(10)
  tab.visit("/")
  draw_frame(tab)
  (sensor, picture) = (tab.bounding_box(css("#sensor")), tab.bounding_box(css("#picture")))
  expect picture.y > sensor.y + sensor.height and not tab.overflows_horizontally(css("html"))
  expect color_in(tab, "#picture", 44.5, 11.5).r > 200

  tab.finger_down(css("#picture"), picture.width * 11.5 / 56, picture.width * 4.5 / 56)
  tab.finger_up()
  wait(1s)
  expect tab.texts(css(".notes h3"))[0].starts_with("Column 12, row 5 has")
    and tab.is_visible("Play the tour")
}

test "the world carries on when the GPU is lost, and is drawn again once there's another" {
  set_time_limit(3m)
  tab = open_with_gpu()
  expose_for(tab, 4s)
  tab.lose_gpu(missing_for: 1s)
  wait(3s)
  draw_frame(tab)
  expect color_in(tab, "#sensor", 45.5, 11.6).r > 180
}

test "no run of clicks and keys breaks the page" {
  set_time_limit(3m)
  open_tab("/").run_random_steps(60)
}
