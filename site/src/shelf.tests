// These put a cloth in storage under a known key, so that they can read back every patch of it.
import json
import random
import test_tabs { BrowserTab, TestColor, css, wait }
import ./helpers { dips_on_shelf, open_slow_workshop, reload, take_out_newest }
import ./rules/dye { Dye }
import ./rules/grid { patch_count }

with test_tabs

const key = "cloths/known"

// It has the blue of an earlier dip, and the green of a second.
fn wet_cloth() -> List<Dye> {
  List.filled_by(patch_count, patch => Dye { green: patch * 7 % 10_001, blue: patch % 3000 })
}

// Saves the cloth as another tab would.
fn store(tab: BrowserTab, dyes: [Dye]) {
  tab.store_file(key, json.encode(Kept.of(dyes, 2, Moment.epoch())).bytes)
  wait(200ms)
}

fn stored(tab: BrowserTab) -> List<Dye> {
  file = tab.stored_file(key) else panic("the cloth is on the shelf")
  json.try_decode<Kept>(file.text())?.unpacked() else panic("the cloth can be read")
}

// Each tab ties the cloth its own way, so that it's ahead of the others in different patches.
test "however three tabs let a cloth turn, no patch on the shelf loses blue or changes its dye" {
  set_time_limit(400s)
  var rng = random.new(each(1, 2, 3))
  tabs = [open_slow_workshop(), open_slow_workshop(), open_slow_workshop()]
  var before = wet_cloth(), is_out = [false; 3]
  store(tabs[0], before)
  for _ in 0..14 {
    turn = rng.below(3)
    if is_out[turn] {
      tabs[turn].click("New cloth")
    } else {
      take_out_newest(tabs[turn])
      tabs[turn].click(["Clouds", "Moons", "Stars", "Dawn"][rng.below(4)])
    }

    is_out[turn] = not is_out[turn]
    wait(100ms * (1 + rng.below(8)))
    now = stored(tabs[turn])
    for patch, was in before {
      expect now[patch].blue >= was.blue
      expect now[patch].green + now[patch].blue == was.green + was.blue
    }

    before = now
  }

  expect before != wet_cloth()
  for tab in tabs { expect dips_on_shelf(tab) == ["2 dips"] }
}

// The wet cloth, with every `nth` patch turned.
fn partly_turned(nth: Int) -> List<Dye> {
  var dyes = wet_cloth()
  for patch in 0..patch_count by nth {
    dyes[patch] = Dye { blue: dyes[patch].blue + dyes[patch].green }
  }

  dyes
}

test "each patch is shelved as blue as it is in the bluer of two tabs" {
  set_time_limit(180s)
  tab = open_slow_workshop()
  theirs = partly_turned(3)
  results = [wet_cloth(), theirs].map(meanwhile => {
    // Otherwise the tab would put back the blue that it gave the cloth the last time.
    reload(tab)
    store(tab, wet_cloth())
    take_out_newest(tab)
    wait(800ms)
    store(tab, meanwhile)
    tab.click("New cloth")
    wait(1s)
    stored(tab)
  })

  (ours, both) = (results[0], results[1])
  expect ours[100].green > 0 and ours[100].blue > theirs[100].blue
  for patch, dye in both {
    expect dye == if patch % 3 == 0 { theirs[patch] } else { ours[patch] }
  }
}

// The other tab saves at the same moment as this one, and so hasn't heard what this one did.
test "a save that crosses with this tab's takes no blue from the shelf" {
  set_time_limit(120s)
  tab = open_slow_workshop()
  store(tab, wet_cloth())
  take_out_newest(tab)
  wait(800ms)
  tab.click("New cloth")
  wait(1s)
  (ours, theirs) = (stored(tab), partly_turned(3))
  store(tab, theirs)
  expect ours[100].blue > theirs[100].blue
  for patch, dye in stored(tab) {
    expect dye == if patch % 3 == 0 { theirs[patch] } else { ours[patch] }
  }
}

test "a crossed save doesn't bring back a copy that was thrown away, or replaced by a new dip" {
  set_time_limit(120s)
  is_dipped = each(false, true)
  tab = open_slow_workshop()
  store(tab, wet_cloth())
  if is_dipped {
    take_out_newest(tab)
    for button in ["Dip it in the vat", "New cloth"] { tab.click(button) }
  } else {
    for button in ["Shelf (1)", "Throw it away", "Throw away", "Close"] { tab.click(button) }
  }

  wait(1s)
  store(tab, partly_turned(3))
  expect tab.stored_file(key)?.name is none
  expect dips_on_shelf(tab).join(", ") == if is_dipped { "3 dips" } else { "" }
}

test "a cloth whose dye is cut short can't be read, and can only be thrown away" {
  set_time_limit(120s)
  tab = open_slow_workshop()
  whole = Kept.of(wet_cloth(), 2, Moment.epoch())
  tab.store_file(key, json.encode(Kept { ..whole, dyes: whole.dyes[..4000] }).bytes)
  wait(200ms)
  tab.click("Shelf (1)")
  expect tab.texts(css(".shelf li p")) == ["This one can't be read."]
  expect tab.count(css(".shelf li button")) == 1

  for button in ["Throw it away", "Throw away"] { tab.click(button) }
  expect tab.texts(css(".shelf p"))
    == ["There's nothing here yet. Each cloth that you dye is kept here, in this browser."]
}

// Putting the other tab's blue back makes a picture that neither tab has saved before.
test "an open shelf shows a copy that's mended after a crossed save" {
  set_time_limit(120s)
  tab = open_slow_workshop()
  store(tab, wet_cloth())
  take_out_newest(tab)
  wait(800ms)
  for button in ["New cloth", "Shelf (1)"] { tab.click(button) }
  before = swatch_colors(tab)
  store(tab, partly_turned(3))
  mended = swatch_colors(tab)
  for button in ["Close", "Shelf (1)"] { tab.click(button) }
  expect mended != before and mended == swatch_colors(tab)
}

fn swatch_colors(tab: BrowserTab) -> List<TestColor> {
  wait(1s)
  List.filled_by(9, i => tab.color_at(css(".shelf canvas"), 50.0 + F64(i), 50.0))
}
