// These tests press on the sensor with a tool.
import test_tabs { BrowserTab, css, wait }
import ../rules/helpers { Ledger }
import ./visiting { hover_cell, ledger, move_finger, open_idle, put_finger }

with test_tabs

// Each hot pixel makes 130 units a second.
fn hot_pixel_count(tab: BrowserTab) -> Int {
  wait(100ms)
  before = ledger(tab).collected
  wait(1s)
  (ledger(tab).collected - before + 65) / 130
}

test "two fingers on the sensor mark two cells, and nothing between them" {
  set_time_limit(2m)
  tab = open_idle(has_touch_screen: true)
  tab.click("Hot pixel")
  tab.finger_down(css("#sensor"), 50.0, 100.0, finger: 1)
  tab.finger_down(css("#sensor"), 300.0, 100.0, finger: 2)
  tab.finger_up(finger: 1)
  tab.finger_up(finger: 2)
  expect hot_pixel_count(tab) == 2
}

type Press = by_mouse | by_finger | by_space

test "a press makes one strike, however long it's held and wherever it's dragged" {
  set_time_limit(2m)
  press = each(Press.all)
  tab = open_idle(has_touch_screen: press == :by_finger)
  tab.press("7")
  tab.focus(css("#sensor"))
  for strikes in 1..=2 {
    match press {
      :by_mouse => {
        hover_cell(tab, "#sensor", (10, 10))
        tab.pointer_down()
        wait(2s)
        hover_cell(tab, "#sensor", (30, 20))
        tab.pointer_up()
      }
      :by_finger => {
        put_finger(tab, "#sensor", (10, 10))
        wait(2s)
        move_finger(tab, "#sensor", (30, 20))
        tab.finger_up()
      }
      :by_space => {
        tab.key_down("space")
        wait(2s)
        tab.key_repeat("space")
        tab.press("right")
        tab.key_up("space")
      }
    }

    wait(100ms)
    expect ledger(tab) == Ledger { collected: 480 * strikes, on_sensor: 480 * strikes }
      and tab.is_disabled("Mend all")
  }
}

test "Cosmic ray is the last tool, has a tip, and is explained in the help" {
  set_time_limit(2m)
  tab = open_idle()
  expect tab.texts(css(".segmented [data-tip]"))[5..] == ["Loupe", "Cosmic ray"]
  expect tab.attribute("Cosmic ray", "data-tip")?.contains("without any light") == true
  tab.click("How it works")
  expect tab.is_visible("Cosmic rays") and tab.has_text(css(".help .shortcuts"), "Cosmic ray")
}
