// Everything about what's on the shelf, and when. shelf_dialog.tests has only its dialog.
import fnv
import json
import random
import test_tabs { BrowserTab, TestColor, becomes_true, css, wait }
import ./helpers {
  color, dip_and_lift, dips_on_shelf, follow, hang, is_all_blue, is_blue, is_green, is_white,
  open_calm_workshop, open_shelf, open_slow_workshop, percent, press_in_turn, reload,
  take_out_newest, tally, use_tool,
}
import ./rules/grid { patch_count }

with test_tabs

// This is the quickest way from one dip to the next.
fn dip_from_the_table(tab: BrowserTab) {
  tab.click("Lift it out")
  hang(tab)
  tab.click("Tie it a new way")
  tab.click("Dip it in the vat")
}

// Gives the cloth that's on the table some more dips, and puts it aside.
fn dip_and_put_aside(tab: BrowserTab, dips: Int) {
  tab.click("Dip it in the vat")
  wait(1s)
  for _ in 1..dips {
    dip_from_the_table(tab)
    wait(1s)
  }

  tab.click("New cloth")
  wait(1s)
}

fn throw_away_the_only_cloth(tab: BrowserTab, pause: Duration = 0s) {
  open_shelf(tab)
  tab.click("Throw it away")
  wait(pause)
  tab.click("Throw away")
  tab.click("Close")
}

// Leaves a cloth in the vat, with a block on its upper left quarter.
fn soak_a_cloth() -> BrowserTab {
  tab = open_calm_workshop()
  use_tool(tab, "Disc", (-130.0, -130.0), (-50.0, -130.0))
  tab.click("Dip it in the vat")
  wait(2s)
  tab
}

// A hash of the picture that the shelf saves of its newest cloth, which shows every patch.
fn newest_picture(tab: BrowserTab) -> u64 {
  saved = tab.downloads().size
  open_shelf(tab)
  tab.click(css(".shelf li:first-child [aria-label='Save a picture']"))
  expect becomes_true(5s, () => tab.downloads().size > saved)
  tab.click("Close")
  fnv.hash_64(tab.downloads()[saved].body)
}

// ---- When a cloth is shelved ----

test "a cloth that's put aside outlasts a reload, and comes back with its dye" {
  set_time_limit(120s)
  tab = soak_a_cloth()
  tab.double_click("New cloth")
  wait(1s)
  expect tally(tab) == "Lying flat" and is_white(color(tab, (130.0, 130.0)))

  reload(tab)
  tab.click("Shelf (1)")
  expect tab.texts(css(".shelf li p")) == ["1 dip"]
  tab.click("Dye it again")
  wait(14s)
  expect is_white(color(tab, (-130.0, -130.0))) and is_blue(color(tab, (130.0, 130.0)))
  tab.click("Dip it in the vat")
  expect tally(tab) == "Dip 2, 0 squeezes"
  wait(500ms)
  tab.click("New cloth")
  tab.click("Shelf (1)")
  expect tab.texts(css(".shelf li p")) == ["2 dips"]
}

test "the newest cloth is first, and changing to another keeps the one that was out" {
  set_time_limit(120s)
  tab = soak_a_cloth()
  dip_from_the_table(tab)
  tab.click("New cloth")
  tab.click("Dip it in the vat")
  wait(1s)
  tab.click("Shelf (1)")
  tab.click("Dye it again")
  tab.click("Shelf (2)")
  expect tab.texts(css(".shelf li p")) == ["1 dip", "2 dips"]
}

test "a cloth that's still turning on the line outlasts a reload" {
  set_time_limit(120s)
  tab = open_slow_workshop()
  dip_and_lift(tab, soak: 2s)
  tab.click("Shake it open")
  wait(2s)
  reload(tab)
  expect dips_on_shelf(tab) == ["1 dip"]

  take_out_newest(tab)
  wait(14s)
  expect is_blue(color(tab, (130.0, 130.0)))
}

// This goes on into a second dip, before the first has finished turning.
test "at every step of the round, a reload either keeps the work or asks first" {
  set_time_limit(300s)

  // Each button, whether the browser should then ask, and what should be on the shelf.
  round = [
    ("New cloth", false, ""),
    ("Clouds", true, ""),
    ("Dip it in the vat", true, ""),
    ("Lift it out", false, "1 dip"),
    ("Shake it open", false, "1 dip"),
    ("Dip it again", true, "1 dip"),
    ("Lift it out", false, "2 dips"),
  ]

  last = each(0..round.size)
  tab = open_slow_workshop()
  for (button, _, _) in round[..last + 1] {
    if button == "Dip it again" { expect becomes_true(12s, () => tab.is_enabled(button)) }
    tab.click(button)
    wait(1200ms)
  }

  reload(tab)
  (_, asks, dips) = round[last]
  expect (tab.browser_messages() == ["Leave site?"], dips_on_shelf(tab).join(", ")) == (asks, dips)
}

test "the shelf has a cloth that was turned at the vat" {
  set_time_limit(120s)
  tab = open_slow_workshop()
  dip_and_lift(tab)
  tab.click("Skip the wait")
  wait(1s)
  reload(tab)
  tab.click("Shelf (1)")
  expect is_all_blue(tab, css(".shelf canvas"))
}

test "a cloth that turns while it drips is shelved just as Skip the wait would have left it" {
  set_time_limit(300s)
  (sample, turned) = each((none, 100), (some("Clouds"), 44))
  tab = open_slow_workshop()
  pictures = [true, false].map(is_skipped => {
    tab.click("New cloth")
    if sample is some(name) { follow(tab, name) }
    dip_and_lift(tab)
    if is_skipped { tab.click("Skip the wait") } else { wait(35s) }
    expect percent(tab) == turned
    newest_picture(tab)
  })

  expect pictures[1] == pictures[0]
  reload(tab)
  expect dips_on_shelf(tab) == ["1 dip", "1 dip"] and newest_picture(tab) == pictures[0]
  open_shelf(tab)
  expect is_all_blue(tab, css(".shelf li:first-child canvas")) == (sample is none)
}

// Putting a cloth aside shelves it as it is, so the shelf was up to date if that changes nothing.
test "however a cloth left the vat, the shelf has it a second after the air is done with it" {
  set_time_limit(400s)
  (sample, buttons) = each<(Str, List<Text>)>(
    ("Dawn", []),
    ("Moons", []),
    ("Flowers", ["Skip the wait", "Put it back", "Lift it out"]),
    ("Whirlpool", ["Put it back", "Lift it out"]),
    ("Clouds", ["Shake it open"]),
    ("Clouds", ["Skip the wait", "Shake it open"]),
  )

  tab = open_slow_workshop()
  follow(tab, sample)
  dip_and_lift(tab)
  press_in_turn(tab, buttons)
  expect tab.is_enabled("Skip the wait")
  expect becomes_true(40s, () => tab.is_disabled("Skip the wait"))
  wait(1s)
  left_alone = newest_picture(tab)
  tab.click("New cloth")
  expect newest_picture(tab) == left_alone and dips_on_shelf(tab).size == 1
}

test "a cloth doesn't turn on the shelf, and finishes once it's taken out" {
  set_time_limit(180s)
  tab = open_slow_workshop()
  dip_and_lift(tab)
  tab.click("New cloth")
  wait(60s)
  open_shelf(tab)
  expect is_green(tab.color_at(css(".shelf canvas"), 50.0, 50.0))

  tab.click("Dye it again")
  wait(25s)
  open_shelf(tab)
  expect tab.texts(css(".shelf li p")) == ["1 dip"] and is_all_blue(tab, css(".shelf canvas"))
}

// ---- Saves that fail ----

test "a save that fails leaves the cloth's older copy on the shelf" {
  set_time_limit(120s)
  tab = open_slow_workshop()
  dip_and_put_aside(tab, 1)
  take_out_newest(tab)
  tab.set_storage_full(true)
  dip_and_put_aside(tab, 1)
  reload(tab)
  expect dips_on_shelf(tab) == ["1 dip"]
}

test "the shelf has the cloth as it turned, even if it couldn't be saved when it was lifted" {
  set_time_limit(180s)
  tab = open_slow_workshop()
  tab.set_storage_full(each(false, true))
  dip_and_lift(tab, soak: 2s)
  tab.click("Shake it open")
  wait(1s)
  tab.set_storage_full(false)
  wait(21s)
  reload(tab)
  tab.click("Shelf (1)")
  expect is_blue(tab.color_at(css(".shelf canvas"), 50.0, 50.0))
}

// ---- Throwing a cloth away ----

test "a cloth that's thrown away while it's turning stays off the shelf" {
  set_time_limit(180s)
  tab = open_slow_workshop()
  dip_and_lift(tab, soak: 2s)
  press_in_turn(tab, ["Shake it open"])
  throw_away_the_only_cloth(tab)
  wait(30s)
  expect dips_on_shelf(tab) == []
  tab.click("New cloth")
  wait(500ms)
  expect dips_on_shelf(tab) == []
  reload(tab)
  expect dips_on_shelf(tab) == []
}

test "a cloth that was thrown away is shelved once if it's dipped again" {
  set_time_limit(180s)
  tab = open_slow_workshop()
  dip_and_lift(tab, soak: 2s)
  press_in_turn(tab, ["Shake it open"])
  throw_away_the_only_cloth(tab)
  wait(30s)
  tab.click("Dip it again")
  wait(1s)
  expect dips_on_shelf(tab) == []
  tab.click("Lift it out")
  expect dips_on_shelf(tab) == ["2 dips"]
}

// The cloth comes off the shelf still green, so its dye is changing at each of these steps.
test "wherever the cloth is when it's thrown away, only going into the vat brings it back" {
  set_time_limit(300s)
  (before, after, expected) = each<(List<Text>, List<Text>, Str)>(
    ([], [], ""),
    ([], ["Dip it in the vat"], "2 dips"),
    (["Dip it in the vat"], ["Lift it out"], ""),
    (["Dip it in the vat", "Lift it out"], ["Shake it open"], ""),
    (["Dip it in the vat", "Lift it out"], ["Put it back"], "2 dips"),
    (["Dip it in the vat", "Lift it out", "Shake it open"], ["Tie it a new way", "Clouds"], ""),
  )

  tab = open_slow_workshop()
  dip_and_put_aside(tab, 1)
  take_out_newest(tab)
  press_in_turn(tab, before)
  throw_away_the_only_cloth(tab)
  press_in_turn(tab, after)
  press_in_turn(tab, ["New cloth"])
  expect dips_on_shelf(tab).join(", ") == expected
}

test "a cloth stays off the shelf if it turns during the question, or another tab throws it away" {
  set_time_limit(300s)
  (is_by_another, pause) = each((false, 20s), (true, 0s), (true, 20s))
  other = open_slow_workshop()
  tab = open_slow_workshop()
  dip_and_lift(tab, soak: 2s)
  press_in_turn(tab, ["Shake it open"])
  throw_away_the_only_cloth(if is_by_another { other } else { tab }, pause: pause)
  wait(21s - pause)
  expect percent(tab) == 100 and dips_on_shelf(tab) == [] and dips_on_shelf(other) == []
}

test "a wad that's thrown away as it drips stays off the shelf once its outside has turned" {
  set_time_limit(180s)
  tab = open_slow_workshop()
  dip_and_put_aside(tab, 1)
  first = newest_picture(tab)
  follow(tab, "Clouds")
  dip_and_lift(tab)
  open_shelf(tab)
  tab.click(css(".shelf li:first-child [aria-label='Throw it away']"))
  for button in ["Throw away", "Close"] { tab.click(button) }
  wait(40s)
  expect tab.is_disabled("Skip the wait") and dips_on_shelf(tab) == ["1 dip"]
  reload(tab)
  expect dips_on_shelf(tab) == ["1 dip"] and newest_picture(tab) == first
}

// ---- Several tabs ----

// A tab's first turn takes out the newest cloth, and its second dyes that and puts it aside. These
// are all the orders, and tab 0 dips twice where tab 1 dips once.
test "two tabs that dye the same cloth both keep their work, in any order" {
  set_time_limit(300s)
  (turns, expected) = each(
    ([0, 0, 1, 1], "4 dips"),
    ([0, 1, 0, 1], "2 dips, 3 dips"),
    ([0, 1, 1, 0], "3 dips, 2 dips"),
  )

  tabs = [open_slow_workshop(), open_slow_workshop()]
  dip_and_put_aside(tabs[0], 1)
  for at, turn in turns {
    if turns[..at].has(turn) {
      dip_and_put_aside(tabs[turn], 2 - turn)
    } else {
      take_out_newest(tabs[turn])
    }
  }

  for tab in tabs { expect dips_on_shelf(tab).join(", ") == expected }
}

test "a cloth that another tab has dyed comes off the shelf with that dye" {
  set_time_limit(180s)
  (first, second) = (open_slow_workshop(), open_slow_workshop())
  dip_and_put_aside(first, 1)
  for tab in [first, second] { take_out_newest(tab) }
  dip_and_put_aside(second, 2)
  take_out_newest(first)
  first.click("Dip it in the vat")
  expect tally(first) == "Dip 4, 0 squeezes"
}

test "a wad that's dripping in one tab doesn't undo the blue that it got in another" {
  set_time_limit(400s)
  (pause, buttons) = each<(Duration, List<Text>)>(
    (0s, ["New cloth"]),
    (30s, []),
    (0s, ["Shake it open", "New cloth"]),
  )
  (first, second) = (open_slow_workshop(), open_slow_workshop())
  follow(first, "Clouds")
  dip_and_lift(first)
  wait(500ms)
  take_out_newest(second)
  wait(25s)
  blue = newest_picture(second)

  wait(pause)
  for button in buttons { first.click(button) }
  wait(1s)
  for tab in [first, second] { expect newest_picture(tab) == blue }
  reload(first)
  expect newest_picture(first) == blue
  for tab in [first, second] { expect dips_on_shelf(tab) == ["1 dip"] }

  // That picture has no green, since it's also what a skip leaves of a wad that's shaken open.
  second.close()
  follow(first, "Clouds")
  dip_and_lift(first)
  for button in ["Shake it open", "Skip the wait"] { first.click(button) }
  expect percent(first) == 100 and newest_picture(first) == blue
}

// ---- Several tabs, patch by patch ----

// These put a cloth in storage under a known key, so that they can read back every patch of it.
const key = "cloths/known"

// It has the blue of an earlier dip, and the green of a second.
fn wet_cloth() -> List<Dye> {
  List.filled_by(patch_count, patch => Dye { green: patch * 7 % 10_001, blue: patch % 3000 })
}

// The wet cloth, with every `nth` patch turned.
fn partly_turned(nth: Int) -> List<Dye> {
  var dyes = wet_cloth()
  for patch in 0..patch_count by nth {
    dyes[patch] = Dye { blue: dyes[patch].blue + dyes[patch].green }
  }

  dyes
}

// Saves the cloth as another tab would.
fn store(tab: BrowserTab, dyes: [Dye]) {
  tab.store_file(key, json.encode(Kept.of(dyes, 2, Moment.epoch())).bytes)
  wait(200ms)
}

fn stored(tab: BrowserTab) -> List<Dye> {
  file = tab.stored_file(key) else panic("the cloth is on the shelf")
  json.try_decode<Kept>(file.text())?.unpacked() else panic("the cloth can be read")
}

// Each tab ties the cloth its own way, so that it's ahead of the others in different patches.
test "however three tabs let a cloth turn, no patch on the shelf loses blue or changes its dye" {
  set_time_limit(400s)
  var rng = random.new(each(1, 2, 3))
  tabs = [open_slow_workshop(), open_slow_workshop(), open_slow_workshop()]
  var before = wet_cloth(), is_out = [false; 3]
  store(tabs[0], before)
  for _ in 0..14 {
    turn = rng.below(3)
    if is_out[turn] {
      tabs[turn].click("New cloth")
    } else {
      take_out_newest(tabs[turn])
      tabs[turn].click(["Clouds", "Moons", "Stars", "Dawn"][rng.below(4)])
    }

    is_out[turn] = not is_out[turn]
    wait(100ms * (1 + rng.below(8)))
    now = stored(tabs[turn])
    for patch, was in before {
      expect now[patch].blue >= was.blue
      expect now[patch].green + now[patch].blue == was.green + was.blue
    }

    before = now
  }

  expect before != wet_cloth()
  for tab in tabs { expect dips_on_shelf(tab) == ["2 dips"] }
}

test "each patch is shelved as blue as it is in the bluer of two tabs" {
  set_time_limit(180s)
  tab = open_slow_workshop()
  theirs = partly_turned(3)
  results = [wet_cloth(), theirs].map(meanwhile => {
    // Otherwise the tab would put back the blue that it gave the cloth the last time.
    reload(tab)
    store(tab, wet_cloth())
    take_out_newest(tab)
    wait(800ms)
    store(tab, meanwhile)
    tab.click("New cloth")
    wait(1s)
    stored(tab)
  })

  (ours, both) = (results[0], results[1])
  expect ours[100].green > 0 and ours[100].blue > theirs[100].blue
  for patch, dye in both {
    expect dye == if patch % 3 == 0 { theirs[patch] } else { ours[patch] }
  }
}

// The other tab saves at the same moment as this one, and so hasn't heard what this one did.
test "a save that crosses with this tab's takes no blue from the shelf" {
  set_time_limit(120s)
  tab = open_slow_workshop()
  store(tab, wet_cloth())
  take_out_newest(tab)
  wait(800ms)
  tab.click("New cloth")
  wait(1s)
  (ours, theirs) = (stored(tab), partly_turned(3))
  store(tab, theirs)
  expect ours[100].blue > theirs[100].blue
  for patch, dye in stored(tab) {
    expect dye == if patch % 3 == 0 { theirs[patch] } else { ours[patch] }
  }
}

test "a crossed save doesn't bring back a copy that was thrown away, or replaced by a new dip" {
  set_time_limit(120s)
  is_dipped = each(false, true)
  tab = open_slow_workshop()
  store(tab, wet_cloth())
  if is_dipped {
    take_out_newest(tab)
    for button in ["Dip it in the vat", "New cloth"] { tab.click(button) }
  } else {
    for button in ["Shelf (1)", "Throw it away", "Throw away", "Close"] { tab.click(button) }
  }

  wait(1s)
  store(tab, partly_turned(3))
  expect tab.stored_file(key)?.name is none
  expect dips_on_shelf(tab).join(", ") == if is_dipped { "3 dips" } else { "" }
}

fn swatch_colors(tab: BrowserTab) -> List<TestColor> {
  wait(1s)
  List.filled_by(9, i => tab.color_at(css(".shelf canvas"), 50.0 + F64(i), 50.0))
}

// Putting this tab's blue back makes a picture that neither tab has saved before.
test "an open shelf shows a copy that's mended after a crossed save" {
  set_time_limit(120s)
  tab = open_slow_workshop()
  store(tab, wet_cloth())
  take_out_newest(tab)
  wait(800ms)
  for button in ["New cloth", "Shelf (1)"] { tab.click(button) }
  before = swatch_colors(tab)
  store(tab, partly_turned(3))
  mended = swatch_colors(tab)
  for button in ["Close", "Shelf (1)"] { tab.click(button) }
  expect mended != before and mended == swatch_colors(tab)
}
