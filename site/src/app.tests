import test_tabs { open_tab, wait }
import ./looking { color_in, draw_frame, open_with_gpu }

with test_tabs

test "a browser with no GPU is told so" {
  tab = open_tab("/")
  wait(100ms)
  expect tab.is_visible("This page needs WebGPU to draw the sensor.")
}

test "the night has a moon, stars, an aurora, mountains and a lit cabin" {
  tab = open_with_gpu()
  draw_frame(tab)
  expect color_in(tab, "#sensor", 45.0, 12.0).r > 200
  expect color_in(tab, "#sensor", 8.5, 6.5).b > 200

  aurora = color_in(tab, "#sensor", 9.0, 21.0)
  expect aurora.g > 80 and aurora.g > aurora.r + 30

  window = color_in(tab, "#sensor", 12.5, 31.5)
  expect window.r > 200 and window.r > window.b + 40

  (sky, mountain) = (color_in(tab, "#sensor", 59.0, 15.0), color_in(tab, "#sensor", 59.0, 28.5))
  expect sky.b > sky.r + 15 and sky.b > mountain.b + 15
}
