import json
import test_tabs { css, wait }
import ./helpers { open_slow_workshop }
import ./rules/grid { patch_count }
import ./rules/kept { Kept }

with test_tabs

test "a cloth is thrown away only after asking" {
  set_time_limit(120s)
  tab = open_slow_workshop()
  tab.click("Dip it in the vat")
  wait(2s)
  tab.click("New cloth")
  tab.click("Shelf (1)")
  tab.click("Throw it away")
  tab.click("Cancel")
  expect tab.count(css(".shelf li")) == 1
  tab.click("Throw it away")
  tab.click("Throw away")
  expect tab.count(css(".shelf li")) == 0 and tab.has_text(css(".shelf"), "nothing here yet")
}

test "a cloth whose dye is cut short can't be read, and can only be thrown away" {
  set_time_limit(120s)
  tab = open_slow_workshop()
  whole = Kept.of(List.filled(patch_count, Dye { blue: 9000 }), 1, Moment.epoch())
  tab.store_file("cloths/damaged", json.encode(Kept { ..whole, dyes: whole.dyes[..4000] }).bytes)
  wait(200ms)
  tab.click("Shelf (1)")
  expect tab.texts(css(".shelf li p")) == ["This one can't be read."]
  expect tab.count(css(".shelf li button")) == 1

  for button in ["Throw it away", "Throw away"] { tab.click(button) }
  expect tab.texts(css(".shelf p"))
    == ["There's nothing here yet. Each cloth that you dye is kept here, in this browser."]
}
