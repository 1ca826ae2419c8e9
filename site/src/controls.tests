// These tests work the page's controls and read its words, in a browser that has no GPU.
import test_tabs { BrowserTab, css, open_tab, wait }
import ./help
import ./rules/helpers { Ledger, at }
import ./session { Status }
import ./story
import ./world { World }
import ./page_tests/visiting {
  Square, expose_for, hover_cell, ledger, mark, move_finger, open_idle, put_finger,
  wait_for_readout, wait_for_timed_frame,
}

with test_tabs

test "overflow drains send spills to the drain" {
  set_time_limit(2m)
  tab = open_idle()
  tab.click("Overflow drains")
  expose_for(tab, 4s)
  expect tab.is_checked("Overflow drains") and ledger(tab).drained > 500
}

test "a picture that's read with the shutter open isn't called exact" {
  set_time_limit(2m)
  tab = open_idle()
  tab.click("Open shutter")
  tab.click("Rush")
  tab.click("Read out")
  wait(1s)
  expect tab.is_visible("Marching with the shutter open") and tab.is_disabled("Read out")
  wait(2s)
  expect tab.is_visible("Finished") and ledger(tab).on_sensor > 0
}

test "a picture isn't called exact if the shutter was open, or a cell cracked, for just a moment" {
  set_time_limit(2m)
  tab = open_idle()
  tab.click("Rush")
  tab.click("Read out")
  wait(500ms)
  if each(true, false) {
    tab.click("Open shutter")
    wait(100ms)
    tab.click("Close shutter")
  } else {
    mark(tab, "Crack", (12, 31))
    wait(100ms)
    tab.click("Mend all")
  }

  wait_for_readout(pace: :rush)
  expect tab.is_visible("Finished")
    and tab.is_visible("Shutter closed")
    and tab.is_disabled("Mend all")
}

test "the ledger adds up in the middle of a march through defects, and after a flush" {
  set_time_limit(2m)
  tab = open_idle()
  expose_for(tab, 2s)
  mark(tab, "Scratch", (13, 36))
  mark(tab, "Crack", (46, 31))
  tab.click("Read out")
  wait(2s)
  tab.click("Pause")
  wait(100ms)
  Ledger { collected, on_sensor, read_out, drained } = ledger(tab)
  expect on_sensor > 0 and read_out > 0 and drained > 0
  expect collected == on_sensor + read_out + drained

  tab.click("Flush")
  wait(100ms)
  expect ledger(tab) == Ledger { collected, read_out, drained: drained + on_sensor }
  expect tab.is_visible("Nothing read yet")
}

test "the counter shows the packet that it has just counted" {
  set_time_limit(2m)
  tab = open_idle()
  mark(tab, "Hot pixel", (54, 40))
  wait(500ms)
  tab.click("Mend all")
  tab.click("Crawl")
  tab.click("Read out")
  var shown = List<Text>()
  for _ in 0..20 {
    wait(50ms)
    count = tab.texts(css(".caption.count"))[0]
    if shown.last() != count { shown.push(count) }
  }

  expect ledger(tab).read_out > 50 and shown == ["0", "{ledger(tab).read_out}", "0"]
}

test "the page shows each line of a pixel's story with its amount, and marks the strays" {
  set_time_limit(2m)
  tab = open_idle()
  hover_cell(tab, "#picture", (12, 6))
  wait(100ms)
  lines = story.of_pixel(World().sensor.readout, at(12, 6)).lines
  told = lines.map(line => "{line.units} {line.text}")
  expect told.size == 2 and tab.texts(css(".notes li")) == told
  expect tab.texts(css(".notes li.stray")) == told.filter(line => line.contains("spilled in"))
}

test "an exact copy that follows a hasty readout tells of the charge that stayed behind" {
  set_time_limit(2m)
  tab = open_idle()
  for button in ["Open shutter", "Rush", "Read out"] { tab.click(button) }
  wait_for_readout(pace: :rush)
  for button in ["Close shutter", "Read out"] { tab.click(button) }
  wait_for_readout(pace: :rush)
  hover_cell(tab, "#picture", (12, 31))
  wait(100ms)
  expect tab.is_visible("An exact copy of what the buckets held")
  [stray] = tab.texts(css(".notes li.stray")) else panic("There should be one line about strays.")
  expect stray.contains(" stayed behind from an earlier readout. The main source is ")
}

// Each hot pixel makes 130 units a second.
fn hot_pixel_count(tab: BrowserTab) -> Int {
  wait(100ms)
  before = ledger(tab).collected
  wait(1s)
  (ledger(tab).collected - before + 65) / 130
}

test "the keyboard can use a tool too" {
  set_time_limit(2m)
  tab = open_idle()
  tab.click("Hot pixel")
  tab.focus(css("#sensor"))
  tab.press("left")
  wait(1s)
  expect tab.is_disabled("Mend all") and ledger(tab).collected == 0
  tab.press("space")
  wait(1s)
  expect not tab.is_disabled("Mend all") and 120 < ledger(tab).collected < 140
}

// The sensor's cell that's outlined for the keyboard.
fn aimed_at(tab: BrowserTab) -> Square? {
  if not tab.is_visible(css("#sensor .aim")) { return none }
  (sensor, aim) = (tab.bounding_box(css("#sensor")), tab.bounding_box(css("#sensor .aim")))
  cell = sensor.width / 56
  expect cell <= aim.width + 0.1 < cell * 2 and (aim.height - aim.width).abs() < 0.1
  (
    try ((aim.x + aim.width / 2 - sensor.x) / cell).ceil().to_int(),
    try ((aim.y + aim.height / 2 - sensor.y) / cell).ceil().to_int(),
  )
}

test "the keyboard's place on the sensor can be seen, for as long as it has the focus" {
  set_time_limit(2m)
  tab = open_idle()
  tab.click("Crack")
  expect aimed_at(tab) is none
  tab.focus(css("#sensor"))
  for key in ["left", "left", "up"] { tab.press(key) }
  expect aimed_at(tab) == (27, 20)
  tab.press("tab")
  expect aimed_at(tab) is none
}

type Approach = by_tab | by_arrows | into_a_corner | after_a_drag_off_the_edge | during_the_tour

test "however the keyboard came to its place, Space marks the cell that's outlined" {
  set_time_limit(2m)
  approach = each(Approach.all)
  tab = open_idle()
  tab.click("Hot pixel")
  tab.focus(css("#sensor"))
  match approach {
    :by_tab => for key in ["tab", "shift+tab"] { tab.press(key) }
    :by_arrows => for key in ["right", "down", "down", "left", "left"] { tab.press(key) }
    :into_a_corner => {
      bucket = tab.bounding_box(css("#sensor")).width / 56
      tab.point_at(css("#sensor"), 54.9 * bucket, 1.1 * bucket)
      for key in ["right", "right", "up", "up"] { tab.press(key) }
    }
    :after_a_drag_off_the_edge => {
      tab.press("6")
      hover_cell(tab, "#sensor", (55, 31))
      tab.pointer_down()
      hover_cell(tab, "#sensor", (59, 31))
      tab.pointer_up()
      tab.press("3")
    }
    :during_the_tour => {
      tab.click("Hot and cracked")
      tab.focus(css("#sensor"))
      tab.press("up")
    }
  }

  outlined = aimed_at(tab) else panic("No cell is outlined.")
  tab.press("space")
  wait(1s)
  for button in ["Mend all", "Rush", "Read out"] { tab.click(button) }
  wait_for_readout(pace: :rush)
  hover_cell(tab, "#picture", outlined)
  wait(100ms)
  expect tab.texts(css(".notes li"))[0].ends_with("began right here, chiefly from a hot pixel.")
}

test "two fingers on the sensor mark two cells, and nothing between them" {
  set_time_limit(2m)
  tab = open_idle(has_touch_screen: true)
  tab.click("Hot pixel")
  tab.finger_down(css("#sensor"), 50.0, 100.0, finger: 1)
  tab.finger_down(css("#sensor"), 300.0, 100.0, finger: 2)
  tab.finger_up(finger: 1)
  tab.finger_up(finger: 2)
  expect hot_pixel_count(tab) == 2
}

test "the tour starts by itself, and stops when a control is used" {
  tab = open_tab("/")
  wait(1s)
  expect tab.is_visible("How a picture is taken") and tab.is_visible("Close shutter")
  tab.click("Traps")
  wait(1s)
  expect tab.is_visible("Why stars grow tails") and not tab.is_disabled("Mend all")

  tab.click("Close shutter")
  wait(1s)
  expect tab.is_visible("The buckets are holding charge") and tab.is_visible("Play the tour")
}

test "a lamp that's held as a lesson begins doesn't shine into its picture" {
  set_time_limit(2m)
  tab = open_idle(has_touch_screen: true)
  put_finger(tab, "#sensor", (34, 31))
  tab.click("Haste")
  tab.finger_up()
  wait(10s)
  hover_cell(tab, "#picture", (34, 31))
  wait(100ms)
  expect tab.texts(css(".notes li")).filter(line => line.contains("the lamp")) == []
  expect tab.texts(css(".notes li")).any(line => line.contains("the night's glow"))
}

test "keys work the camera, and the help lists them" {
  set_time_limit(2m)
  tab = open_idle()
  for key in ["s", "2", "]", "r"] { tab.press(key) }
  wait(100ms)
  expect tab.is_visible("Marching with the shutter open")
  expect tab.texts(css(".controls [aria-pressed=true]")) == ["Rush", "Scratch", "4 s", "Raw"]

  tab.click("How it works")
  expect tab.is_visible("Work the shutter") and tab.is_visible("Timed shots and dark frames")
  expect ["Next length", "Take a shot", "Take a dark", "Next view"].all(
    label => tab.texts(css(".help .shortcuts"))[0].contains(label)
  )
  tab.click("Close")
  expect not tab.is_visible("Work the shutter")
}

test "holding S opens the shutter, and leaves it open" {
  set_time_limit(2m)
  tab = open_idle()
  tab.key_down("s")
  for _ in 0..3 {
    tab.key_repeat("s")
    wait(50ms)
    expect tab.texts(css(".sensor h2 span")) == ["Collecting light"]
  }
}

// Any order stops the tour, so the tour shows whether one was given.
test "each shortcut gives its order as its key goes down, and never again while it's held" {
  set_time_limit(2m)
  tab = open_idle()
  for command in help.commands_for(Status {}) {
    tab.click("Play the tour")
    wait(50ms)
    tab.key_down(command.keys)
    wait(50ms)
    tab.click("Play the tour")
    wait(50ms)
    tab.key_repeat(command.keys)
    tab.key_up(command.keys)
    wait(50ms)
    expect tab.is_visible("Take over")
    tab.click("Take over")
    wait(50ms)
  }
}

test "no run of clicks and keys breaks the page" {
  set_time_limit(3m)
  open_tab("/").run_random_steps(60)
}

test "the hint says when a long exposure has flooded the sensor" {
  set_time_limit(2m)
  tab = open_idle()
  tab.set_frame_rate(10)
  tab.click("Open shutter")
  wait(5s)
  expect tab.texts(css(".notes h3")) == ["Collecting light"]
  wait(20s)
  expect tab.texts(css(".notes h3")) == ["The sensor is flooding"]
}

// ## Timed shots

fn sensor_says(tab: BrowserTab) -> Text { tab.texts(css(".sensor h2 span"))[0] }

test "a shot shows the time left, and locks its buttons and keys until its readout ends" {
  set_time_limit(2m)
  locked = ["Read out", "Take a shot", "Take a dark", "1 s", "2 s", "4 s", "8 s"]
  tab = open_idle()
  for button in ["2 s", "Rush", "Take a shot"] { tab.click(button) }
  wait(550ms)
  expect sensor_says(tab) == "Taking a shot, 1.5 s left"
  expect tab.texts(css("legend")).has("Taking a shot, 1.5 s left")
  expect tab.is_disabled("Close shutter") and locked.all(button => tab.is_disabled(button))
  for key in ["s", "r", "l", "t", "d"] { tab.press(key) }
  wait(1s)
  expect sensor_says(tab) == "Taking a shot, 0.5 s left"

  wait(1s)
  tab.press("s")
  wait(100ms)
  expect sensor_says(tab) == "Marching in the dark"
  expect tab.is_disabled("Open shutter") and locked.all(button => tab.is_disabled(button))

  wait(2s)
  expect tab.is_visible("An exact copy of what the buckets held")
  expect not tab.is_disabled("Open shutter") and not locked.any(button => tab.is_disabled(button))
  expect tab.attribute("2 s", "aria-pressed") == "true"
}

test "the keyboard can choose a length, take a shot and cancel it" {
  set_time_limit(2m)
  tab = open_idle()
  for seconds in [8, 1] {
    tab.press("l")
    wait(50ms)
    expect tab.attribute("{seconds} s", "aria-pressed") == "true"
  }

  // The button is locked while it has the focus, and the keys still have to be heard.
  if each(true, false) { tab.press("t") } else { tab.press_in("Take a shot", "enter") }
  wait(250ms)
  expect sensor_says(tab) == "Taking a shot, 0.8 s left"
  tab.press("f")
  wait(2s)
  expect sensor_says(tab) == "Shutter closed" and ledger(tab).read_out == 0
}

// The picture's title and its heading.
fn picture_says(tab: BrowserTab) -> Text {
  heading = tab.texts(css(".picture h2 span"))[0]
  "{tab.texts(css(".picture h2"))[0].replace(" {heading}", "")}: {heading}"
}

test "a dark has a view of its own, and leaves Raw's heading and words alone" {
  set_time_limit(2m)
  tab = open_idle()
  hover_cell(tab, "#picture", (12, 6))
  wait(100ms)
  words = tab.texts(css(".notes h3, .notes li"))
  for key in ["]", "d", "v"] { tab.press(key) }
  wait(1050ms)
  expect sensor_says(tab) == "Taking a dark, 3.0 s left" and tab.is_disabled("Dark")
  expect picture_says(tab) == "Picture: An exact copy of what the buckets held"

  wait(4s)
  expect picture_says(tab).starts_with("Dark frame: 1,0") and not tab.is_disabled("Dark")
  tab.press("v")
  wait(100ms)
  expect picture_says(tab) == "Picture: An exact copy of what the buckets held"
  expect tab.texts(css(".notes h3, .notes li")) == words

  wait(2s)
  tab.press("v")
  wait(100ms)
  expect picture_says(tab) == "Dark frame: Finished"
  expect tab.texts(css(".notes h3, .notes li")) == ["Column 12, row 6 has 0 units"]
}

test "Corrected is headed by whether its dark matches, and a lesson takes the dark away" {
  set_time_limit(2m)
  tab = open_idle()
  expect tab.is_disabled("Dark") and tab.is_disabled("Corrected")
  for button in ["1 s", "Rush", "Take a dark"] { tab.click(button) }
  wait_for_timed_frame(length: 1s, pace: :rush)
  tab.click("Corrected")
  wait(100ms)
  expect picture_says(tab) == "Corrected: The picture wasn't timed"
  tab.click("Take a shot")
  wait_for_timed_frame(length: 1s, pace: :rush)
  expect picture_says(tab) == "Corrected: Less a matching dark"

  tab.click("Take a dark")
  wait(100ms)
  tab.click("Traps")
  wait(100ms)
  expect picture_says(tab) == "Picture: An exact copy of what the buckets held"
  expect tab.is_disabled("Dark") and tab.is_disabled("Corrected")
  expect tab.attribute("4 s", "aria-pressed") == "true" and sensor_says(tab) == "Collecting light"
}

fn hint(tab: BrowserTab) -> List<Text> {
  wait(100ms)
  tab.texts(css(".notes h3, .notes p"))
}

test "the hint explains Dark and Corrected while the camera is idle with its shutter closed" {
  set_time_limit(2m)
  tab = open_idle()
  mark(tab, "Hot pixel", (31, 31))
  for button in ["Take a shot", "Take a dark"] {
    tab.click(button)
    wait_for_timed_frame()
  }

  expect hint(tab) == [
    "This is the dark frame",
    "It caught only heat, with the shutter closed. Choose Corrected to subtract it from your picture.",
  ]

  tab.click("Corrected")
  expect hint(tab) == [
    "The dark is subtracted",
    "Each pixel is Raw less the dark frame. If the two match, that cures a hot pixel's streak.",
  ]

  tab.click("Raw")
  expect hint(tab)[0] == "The buckets are holding charge"
}

// ## Cosmic rays

type Press = by_mouse | by_finger | by_space

test "a press makes one strike, however long it's held and wherever it's dragged" {
  set_time_limit(2m)
  press = each(Press.all)
  tab = open_idle(has_touch_screen: press == :by_finger)
  tab.press("7")
  tab.focus(css("#sensor"))
  for strikes in 1..=2 {
    match press {
      :by_mouse => {
        hover_cell(tab, "#sensor", (10, 10))
        tab.pointer_down()
        wait(2s)
        hover_cell(tab, "#sensor", (30, 20))
        tab.pointer_up()
      }
      :by_finger => {
        put_finger(tab, "#sensor", (10, 10))
        wait(2s)
        move_finger(tab, "#sensor", (30, 20))
        tab.finger_up()
      }
      :by_space => {
        tab.key_down("space")
        wait(2s)
        tab.key_repeat("space")
        tab.press("right")
        tab.key_up("space")
      }
    }

    wait(100ms)
    expect ledger(tab) == Ledger { collected: 480 * strikes, on_sensor: 480 * strikes }
      and tab.is_disabled("Mend all")
  }
}

test "the hint says why a ray can't strike, and only to someone who's holding that tool" {
  set_time_limit(2m)
  (button, title, reason) = each(
    ("Take a dark", "Taking a dark", "A dark holds only heat"),
    ("Read out", "Marching to the counter", "With the shutter closed and no hot pixel"),
  )

  tab = open_idle()
  tab.click(button)
  expect hint(tab)[0] == title and not hint(tab)[1].contains("cosmic ray")
  mark(tab, "Cosmic ray", (10, 30))
  expect hint(tab)[0] == title and hint(tab)[1].starts_with(reason) and ledger(tab).collected == 0

  for next in ["Flush", "Open shutter", "Read out"] { tab.click(next) }
  expect hint(tab)[1] == "Light is landing on charge that has already moved, so it will smear."
}

test "Cosmic ray is the last tool, has a tip, and is explained in the help" {
  set_time_limit(2m)
  tab = open_idle()
  expect tab.texts(css(".segmented [data-tip]"))[5..] == ["Loupe", "Cosmic ray"]
  expect tab.attribute("Cosmic ray", "data-tip")?.contains("without any light") == true
  tab.click("How it works")
  expect tab.is_visible("Cosmic rays") and tab.has_text(css(".help .shortcuts"), "Cosmic ray")
}
