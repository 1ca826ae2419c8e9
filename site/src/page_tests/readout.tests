// These tests expose and read out by hand, and read the ledger, the counter and the headings.
import test_tabs { css, wait }
import ../rules/helpers { Ledger }
import ./visiting { expose_for, ledger, mark, open_idle, wait_for_readout }

with test_tabs

test "overflow drains send spills to the drain" {
  set_time_limit(2m)
  tab = open_idle()
  tab.click("Overflow drains")
  expose_for(tab, 4s)
  expect tab.is_checked("Overflow drains") and ledger(tab).drained > 500
}

test "a picture that's read with the shutter open isn't called exact" {
  set_time_limit(2m)
  tab = open_idle()
  tab.click("Open shutter")
  tab.click("Rush")
  tab.click("Read out")
  wait(1s)
  expect tab.is_visible("Marching with the shutter open") and tab.is_disabled("Read out")
  wait(2s)
  expect tab.is_visible("Finished") and ledger(tab).on_sensor > 0
}

test "a picture isn't called exact if the shutter was open, or a cell cracked, for just a moment" {
  set_time_limit(2m)
  tab = open_idle()
  tab.click("Rush")
  tab.click("Read out")
  wait(500ms)
  if each(true, false) {
    tab.click("Open shutter")
    wait(100ms)
    tab.click("Close shutter")
  } else {
    mark(tab, "Crack", (12, 31))
    wait(100ms)
    tab.click("Mend all")
  }

  wait_for_readout(pace: :rush)
  expect tab.is_visible("Finished")
    and tab.is_visible("Shutter closed")
    and tab.is_disabled("Mend all")
}

test "the ledger adds up in the middle of a march through defects, and after a flush" {
  set_time_limit(2m)
  tab = open_idle()
  expose_for(tab, 2s)
  mark(tab, "Scratch", (13, 36))
  mark(tab, "Crack", (46, 31))
  tab.click("Read out")
  wait(2s)
  tab.click("Pause")
  wait(100ms)
  Ledger { collected, on_sensor, read_out, drained } = ledger(tab)
  expect on_sensor > 0 and read_out > 0 and drained > 0
  expect collected == on_sensor + read_out + drained

  tab.click("Flush")
  wait(100ms)
  expect ledger(tab) == Ledger { collected, read_out, drained: drained + on_sensor }
  expect tab.is_visible("Nothing read yet")
}

test "the counter shows the packet that it has just counted" {
  set_time_limit(2m)
  tab = open_idle()
  mark(tab, "Hot pixel", (54, 40))
  wait(500ms)
  tab.click("Mend all")
  tab.click("Crawl")
  tab.click("Read out")
  var shown = List<Text>()
  for _ in 0..20 {
    wait(50ms)
    count = tab.texts(css(".caption.count"))[0]
    if shown.last() != count { shown.push(count) }
  }

  expect ledger(tab).read_out > 50 and shown == ["0", "{ledger(tab).read_out}", "0"]
}
