import test_tabs { BrowserTab, wait }
import ./helpers { open_slow_workshop, stage, tally }

with test_tabs

fn canvas_name(tab: BrowserTab) -> Text? { tab.attribute(stage(), "aria-label") }

test "the canvas's name tells a screen reader where the cloth is, at every step" {
  set_time_limit(120s)
  tab = open_slow_workshop()
  expect canvas_name(tab) == "The cloth, on a wooden table"
  for button in ["Dawn", "Dip it in the vat"] { tab.click(button) }
  expect canvas_name(tab) == "The bundle, in the green water of the vat as far as its waterline"
  wait(5s)
  tab.click("Lift it out")
  expect canvas_name(tab) == "The bundle, dripping over the vat"

  for button in ["Dip all of it", "Put it back"] { tab.click(button) }
  expect canvas_name(tab) == "The bundle, under the green water of the vat"
  wait(5s)
  for button in ["Lift it out", "Shake it open"] { tab.click(button) }
  expect canvas_name(tab) == "The bundle, coming undone"
  wait(1s)
  expect canvas_name(tab) == "The cloth, pegged on a line"
}

test "Enter takes hold and lets go, as Space does" {
  set_time_limit(120s)
  key = each("enter", "space")
  tab = open_slow_workshop()
  tab.click("Pleat")
  tab.press_in(stage(), key)
  for _ in 0..7 { tab.press("right") }
  tab.press(key)
  expect tally(tab) == "1 move, 4 layers thick"
}
