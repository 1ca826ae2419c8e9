// These tests use the keyboard: its shortcuts, and its place on the sensor.
import test_tabs { BrowserTab, css, open_tab, wait }
import ../help
import ../session { Status }
import ./visiting {
  Square, Words, choices, hover_cell, ledger, open_idle, picture_says, read_words, sensor_says,
  touch_pixel, wait_for_readout, wait_for_timed_frame,
}

with test_tabs

// ## Shortcuts

test "keys work the camera, and the help lists them" {
  set_time_limit(2m)
  tab = open_idle()
  for key in ["s", "2", "]", "r"] { tab.press(key) }
  wait(100ms)
  expect tab.is_visible("Marching with the shutter open")
  expect choices(tab) == ["Rush", "Scratch", "4 s", "Raw"]

  tab.click("How it works")
  expect tab.is_visible("Work the shutter") and tab.is_visible("Timed shots and dark frames")
  expect ["Next length", "Take a shot", "Take a dark", "Next view"].all(
    label => tab.texts(css(".help .shortcuts"))[0].contains(label)
  )
  tab.click("Close")
  expect not tab.is_visible("Work the shutter")
}

test "holding S opens the shutter, and leaves it open" {
  set_time_limit(2m)
  tab = open_idle()
  tab.key_down("s")
  for _ in 0..3 {
    tab.key_repeat("s")
    wait(50ms)
    expect sensor_says(tab) == "Collecting light"
  }
}

// Any order stops the tour, so the tour shows whether one was given.
test "each shortcut gives its order as its key goes down, and never again while it's held" {
  set_time_limit(2m)
  tab = open_idle()
  for command in help.commands_for(Status {}) {
    tab.click("Play the tour")
    wait(50ms)
    tab.key_down(command.keys)
    wait(50ms)
    tab.click("Play the tour")
    wait(50ms)
    tab.key_repeat(command.keys)
    tab.key_up(command.keys)
    wait(50ms)
    expect tab.is_visible("Take over")
    tab.click("Take over")
    wait(50ms)
  }
}

test "the keyboard can choose a length, take a shot and cancel it" {
  set_time_limit(2m)
  tab = open_idle()
  for seconds in [8, 1] {
    tab.press("l")
    wait(50ms)
    expect tab.attribute("{seconds} s", "aria-pressed") == "true"
  }

  // The button is locked while it has the focus, and the keys still have to be heard.
  if each(true, false) { tab.press("t") } else { tab.press_in("Take a shot", "enter") }
  wait(250ms)
  expect sensor_says(tab) == "Taking a shot, 0.8 s left"
  tab.press("f")
  wait(2s)
  expect sensor_says(tab) == "Shutter closed" and ledger(tab).read_out == 0
}

// Presses a key several times, a moment apart, and returns the choices after each.
fn choices_after(tab: BrowserTab, key: Str, times: Int) -> List<List<Text>> {
  List.filled_by(times, _ => {
    tab.press(key)
    wait(100ms)
    choices(tab)
  })
}

test "the brackets step through the paces, and stop at each end" {
  set_time_limit(2m)
  tab = open_idle()
  expect choices_after(tab, "[", 4).map(chosen => chosen[0])
    == ["Stroll", "Crawl", "Pause", "Pause"]
  tab.press("r")
  expect read_words(tab) == Words {
    title: "The march is paused",
    lines: ["Choose a pace to carry on, or flush the sensor to start again."],
  }

  expect picture_says(tab) == "Picture: 0 of 2,240 cells"
  expect choices_after(tab, "]", 5).map(chosen => chosen[0])
    == ["Crawl", "Stroll", "March", "Rush", "Rush"]
}

test "D takes a dark, V goes round the views, and T takes a shot" {
  set_time_limit(2m)
  tab = open_idle()
  tab.press("d")
  expect read_words(tab) == Words {
    title: "Taking a dark",
    lines: ["The shutter stays closed, so only heat can fill the buckets. Flush to cancel."],
  }

  wait_for_timed_frame()
  expect choices(tab)[3] == "Dark"
  expect choices_after(tab, "v", 3).map(chosen => chosen[3]) == ["Corrected", "Raw", "Dark"]
  tab.press("t")
  expect read_words(tab) == Words {
    title: "Taking a shot",
    lines: ["The shutter will close by itself, and the readout will follow. Flush to cancel."],
  }
}

test "no run of clicks and keys breaks the page" {
  set_time_limit(3m)
  open_tab("/").run_random_steps(60)
}

// ## On the sensor

test "the keyboard can use a tool too" {
  set_time_limit(2m)
  tab = open_idle()
  tab.click("Hot pixel")
  tab.focus(css("#sensor"))
  tab.press("left")
  wait(1s)
  expect tab.is_disabled("Mend all") and ledger(tab).collected == 0
  tab.press("space")
  wait(1s)
  expect not tab.is_disabled("Mend all") and 120 < ledger(tab).collected < 140
}

// The sensor's cell that's outlined for the keyboard.
fn aimed_at(tab: BrowserTab) -> Square? {
  if not tab.is_visible(css("#sensor .aim")) { return none }
  (sensor, aim) = (tab.bounding_box(css("#sensor")), tab.bounding_box(css("#sensor .aim")))
  cell = sensor.width / 56
  expect cell <= aim.width + 0.1 < cell * 2 and (aim.height - aim.width).abs() < 0.1
  (
    try ((aim.x + aim.width / 2 - sensor.x) / cell).ceil().to_int(),
    try ((aim.y + aim.height / 2 - sensor.y) / cell).ceil().to_int(),
  )
}

test "the keyboard's place on the sensor can be seen, for as long as it has the focus" {
  set_time_limit(2m)
  tab = open_idle()
  tab.click("Crack")
  expect aimed_at(tab) is none
  tab.focus(css("#sensor"))
  for key in ["left", "left", "up"] { tab.press(key) }
  expect aimed_at(tab) == (27, 20)
  tab.press("tab")
  expect aimed_at(tab) is none
}

type Approach = by_tab | by_arrows | into_a_corner | after_a_drag_off_the_edge | during_the_tour

test "however the keyboard came to its place, Space marks the cell that's outlined" {
  set_time_limit(2m)
  approach = each(Approach.all)
  tab = open_idle()
  tab.click("Hot pixel")
  tab.focus(css("#sensor"))
  match approach {
    :by_tab => for key in ["tab", "shift+tab"] { tab.press(key) }
    :by_arrows => for key in ["right", "down", "down", "left", "left"] { tab.press(key) }
    :into_a_corner => {
      bucket = tab.bounding_box(css("#sensor")).width / 56
      tab.point_at(css("#sensor"), 54.9 * bucket, 1.1 * bucket)
      for key in ["right", "right", "up", "up"] { tab.press(key) }
    }
    :after_a_drag_off_the_edge => {
      tab.press("6")
      hover_cell(tab, "#sensor", (55, 31))
      tab.pointer_down()
      hover_cell(tab, "#sensor", (59, 31))
      tab.pointer_up()
      tab.press("3")
    }
    :during_the_tour => {
      tab.click("Hot and cracked")
      tab.focus(css("#sensor"))
      tab.press("up")
    }
  }

  outlined = aimed_at(tab) else panic("No cell is outlined.")
  tab.press("space")
  wait(1s)
  for button in ["Mend all", "Rush", "Read out"] { tab.click(button) }
  wait_for_readout(pace: :rush)
  expect touch_pixel(tab, outlined).lines[0]
    .ends_with("began right here, chiefly from a hot pixel.")
}

test "Escape ends a press of Space, so the arrows then drag no tool" {
  set_time_limit(2m)
  tab = open_idle()
  tab.click("Cosmic ray")
  tab.focus(css("#sensor"))
  tab.key_down("space")
  for key in ["escape", "4", "left"] { tab.press(key) }
  wait(100ms)
  expect ledger(tab).collected == 480 and choices(tab)[1] == "Crack" and tab.is_disabled("Mend all")
}
