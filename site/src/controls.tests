// These tests work the page's controls and read its words, in a browser that has no GPU.
import test_tabs { css, open_tab, wait }
import ./visiting { expect_all_in_view, expose_for, ledger, open_idle }

with test_tabs

test "a browser with no GPU is told so" {
  tab = open_tab("/")
  wait(100ms)
  expect tab.is_visible("This page needs WebGPU to draw the sensor.")
}

test "that warning pushes nothing off a sideways phone" {
  set_time_limit(2m)
  tab = open_idle()
  tab.resize(667, 375)
  expect tab.is_visible("This page needs WebGPU to draw the sensor.")
  expect_all_in_view(tab, 667, 375)
}

test "overflow drains send spills to the drain" {
  set_time_limit(2m)
  tab = open_idle()
  tab.click("Overflow drains")
  expose_for(tab, 4s)
  expect tab.is_checked("Overflow drains") and ledger(tab)[3] > 500
}

test "a picture that's read with the shutter open isn't called exact" {
  set_time_limit(2m)
  tab = open_idle()
  tab.click("Open shutter")
  tab.click("Rush")
  tab.click("Read out")
  wait(1s)
  expect tab.is_visible("Marching with the shutter open") and tab.is_disabled("Read out")
  wait(2s)
  expect tab.is_visible("Finished") and ledger(tab)[1] > 0
}

test "the keyboard can use a tool too" {
  set_time_limit(2m)
  tab = open_idle()
  tab.click("Hot pixel")
  tab.focus(css("#sensor"))
  tab.press("left")
  wait(1s)
  expect tab.is_disabled("Mend all") and ledger(tab)[0] == 0
  tab.press("space")
  wait(1s)
  expect not tab.is_disabled("Mend all") and 120 < ledger(tab)[0] < 140
}

test "the tour starts by itself, and stops when a control is used" {
  tab = open_tab("/")
  wait(1s)
  expect tab.is_visible("How a picture is taken") and tab.is_visible("Close shutter")
  tab.click("Traps")
  wait(1s)
  expect tab.is_visible("Why stars grow tails") and not tab.is_disabled("Mend all")

  tab.click("Close shutter")
  wait(1s)
  expect tab.is_visible("The buckets are holding charge") and tab.is_visible("Play the tour")
}

test "keys work the camera, and the help lists them" {
  set_time_limit(2m)
  tab = open_idle()
  for key in ["s", "2", "]", "r"] { tab.press(key) }
  wait(100ms)
  expect tab.is_visible("Marching with the shutter open")
  expect tab.texts(css(".controls [aria-pressed=true]")) == ["Rush", "Scratch"]

  tab.click("How it works")
  expect tab.is_visible("Work the shutter")
  tab.click("Close")
  expect not tab.is_visible("Work the shutter")
}

test "no run of clicks and keys breaks the page" {
  set_time_limit(3m)
  open_tab("/").run_random_steps(60)
}

test "the hint says when a long exposure has flooded the sensor" {
  set_time_limit(2m)
  tab = open_idle()
  tab.set_frame_rate(10)
  tab.click("Open shutter")
  wait(5s)
  expect tab.texts(css(".notes h3")) == ["Collecting light"]
  wait(20s)
  expect tab.texts(css(".notes h3")) == ["The sensor is flooding"]
}
