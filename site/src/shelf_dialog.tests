import test_tabs { BrowserTab, css, wait }
import ./helpers { color, is_blue, is_white, open_calm_workshop, tally, use_tool }

with test_tabs

// Leaves a cloth in the vat, with a block on its upper left quarter.
fn soak_a_cloth() -> BrowserTab {
  tab = open_calm_workshop()
  use_tool(tab, "Disc", (-130.0, -130.0), (-50.0, -130.0))
  tab.click("Dip it in the vat")
  wait(2s)
  tab
}

test "a cloth that's put aside outlasts a reload, and comes back with its dye" {
  set_time_limit(120s)
  tab = soak_a_cloth()
  tab.double_click("New cloth")
  wait(1s)
  expect tally(tab) == "Lying flat" and is_white(color(tab, (130.0, 130.0)))

  tab.reload()
  wait(500ms)
  tab.click("Shelf (1)")
  expect tab.texts(css(".shelf li p")) == ["1 dip"]
  tab.click("Dye it again")
  wait(14s)
  expect is_white(color(tab, (-130.0, -130.0))) and is_blue(color(tab, (130.0, 130.0)))
  tab.click("Dip it in the vat")
  expect tally(tab) == "Dip 2, 0 squeezes"
  wait(500ms)
  tab.click("New cloth")
  tab.click("Shelf (1)")
  expect tab.texts(css(".shelf li p")) == ["2 dips"]
}

test "a cloth is thrown away only after asking" {
  set_time_limit(120s)
  tab = soak_a_cloth()
  tab.click("New cloth")
  tab.click("Shelf (1)")
  tab.click("Throw it away")
  tab.click("Cancel")
  expect tab.count(css(".shelf li")) == 1
  tab.click("Throw it away")
  tab.click("Throw away")
  expect tab.count(css(".shelf li")) == 0 and tab.has_text(css(".shelf"), "nothing here yet")
}

test "the newest cloth is first, and changing to another keeps the one that was out" {
  set_time_limit(120s)
  tab = soak_a_cloth()
  tab.click("Lift it out")
  tab.click("Put it back")
  tab.click("New cloth")
  tab.click("Dip it in the vat")
  wait(1s)
  tab.click("Shelf (1)")
  tab.click("Dye it again")
  tab.click("Shelf (2)")
  expect tab.texts(css(".shelf li p")) == ["1 dip", "2 dips"]
}
