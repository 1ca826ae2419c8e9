// This test follows "Make a streak" in README.md, step by step.
import test_tabs { wait }
import ./visiting { Words, mark, open_with_gpu, touch_pixel }

with test_tabs

test "the README's example gives the words that it shows, however long the tour has played" {
  set_time_limit(4m)
  tab = open_with_gpu(plays_tour: true)
  wait(each(1s, 12s))
  for button in ["Buckets", "Take over", "Close shutter", "Flush"] {
    tab.click(button)
    wait(500ms)
  }

  mark(tab, "Scratch", (29, 21))
  tab.press("7")
  tab.pointer_down()
  tab.pointer_up()
  tab.click("Read out")
  wait(7s)
  expect touch_pixel(tab, (29, 20)) == Words {
    title: "Column 29, row 20 has 30 units",
    lines: [
      "30 left a trap too late. The main source is a cosmic ray, 1 row down.",
      "A trap in column 29, row 21 added 30 units on the march.",
    ],
  }
}
