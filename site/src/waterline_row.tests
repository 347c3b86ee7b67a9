import test_tabs { BrowserTab, TestColor, becomes_true, css, wait }
import ./helpers {
  color, dip_and_lift, follow, hang, hint, hold, is_blue, is_green, is_white, marked_shades, no_dye,
  on_flat, open_slow_workshop, panel_fits, percent, percent_under, point_at, set_waterline, stage,
  tally, use_tool, wait_until_turned,
}

with test_tabs

const none_under = "None of it would go in. Drag from the end that should."

// The colors down the middle of a flat cloth on the table.
fn colors_at(tab: BrowserTab, rows: [F64]) -> List<TestColor> {
  rows.map(row => color(tab, on_flat(63.5, row)))
}

test "the table shows the line and the fade, from the drag until Dip all of it" {
  set_time_limit(120s)
  tab = open_slow_workshop()
  rows = [30.0, 63.5, 80.0, 100.0, 120.0]
  bare = colors_at(tab, rows)
  expect percent_under(tab) is none and not tab.is_visible("Dip all of it")

  tab.click("Waterline")
  hold(tab, on_flat(63.5, 127.5), on_flat(63.5, 63.5))
  wait(1s)
  shown = colors_at(tab, rows)
  tints = List.filled_by(5, i => Int(bare[i].r) - Int(shown[i].r))
  expect 0 == tints[0] < tints[2] < tints[3] < tints[4] and tints[1] > tints[2]

  tab.pointer_up()
  wait(1s)
  expect tally(tab) == "Lying flat" and tab.is_visible("50% goes under")
  expect colors_at(tab, rows) == shown and tab.is_disabled("Undo")

  tab.click("Dip all of it")
  wait(1s)
  expect percent_under(tab) is none and colors_at(tab, rows) == bare and tab.is_focused("Waterline")
}

test "the keys can set a waterline, a new one replaces it, and Escape drops the drag" {
  set_time_limit(120s)
  tab = open_slow_workshop()
  tab.click("Waterline")
  for key in ["down", "space", "up", "space"] { tab.press_in(stage(), key) }
  expect percent_under(tab) == 50
  for key in ["space", "up", "up", "escape"] { tab.press(key) }
  expect percent_under(tab) == 50

  // This drag ends 15 patches above the middle.
  for key in ["space", "up", "space"] { tab.press(key) }
  expect percent_under(tab) == 62
}

test "a hem that's dipped comes out in a fade, and the next tying has no line" {
  set_time_limit(180s)
  tab = open_slow_workshop()
  set_waterline(tab, 127.5, 63.5)
  tab.click("Dip it in the vat")
  wait(5s)
  expect percent(tab) == 42
  tab.click("Lift it out")
  hang(tab)
  wait_until_turned(tab)
  expect marked_shades(tab) == ["Hanada"]

  tab.click("Tie it a new way")
  wait(4s)
  shown = colors_at(tab, [40.0, 96.0, 124.0])
  expect percent_under(tab) is none and is_white(shown[0]) and is_blue(shown[2])
  expect shown[0].r > shown[1].r + 50 and shown[1].r > shown[2].r + 30
}

// The bundle is drawn smaller once it has sunk.
fn color_in_vat(tab: BrowserTab, row: F64) -> TestColor {
  color(tab, on_flat(63.5, row, scale: 0.84))
}

// The water is so weak just under this line that the cloth there is still white.
test "in the vat, cloth that's out of the water is bright and cloth that's under it is murky" {
  set_time_limit(120s)
  tab = open_slow_workshop()
  dry = color(tab, on_flat(63.5, 60.0))
  set_waterline(tab, 127.5, 63.5)
  tab.click("Dip it in the vat")
  wait(5s)
  (above, below) = (color_in_vat(tab, 60.0), color_in_vat(tab, 67.0))
  expect (Int(above.b) - Int(dry.b)).abs() < 12 and below.b + 70 < above.b and below.g > below.r
  expect tab.count(css(".waterline")) == 0
}

test "a drag of 2 is taken, and a tap isn't" {
  set_time_limit(120s)
  tab = open_slow_workshop()
  for (end, share) in [(31.5, 75), (63.5, 50), (95.5, 25)] {
    set_waterline(tab, end + 2.0, end)
    expect percent_under(tab) == share
  }

  set_waterline(tab, 64.0, 63.5)
  expect hint(tab) == "Keep hold of the cloth, and drag." and percent_under(tab) == 25
}

test "the line stays through refusals and a band, and goes with a fold or the cloth" {
  set_time_limit(120s)
  tab = open_slow_workshop()
  set_waterline(tab, 127.5, 63.5)
  set_waterline(tab, 140.0, 130.0)
  expect hint(tab) == none_under and percent_under(tab) == 50

  use_tool(tab, "Band", (100.0, -20.0), (100.0, 20.0))
  expect tally(tab) == "1 move, 1 layer thick" and percent_under(tab) == 50
  use_tool(tab, "Fold", (-250.0, 0.0), (250.0, 0.0))
  expect hint(tab).starts_with("It's bound now.") and percent_under(tab) == 50
  tab.click("Undo")
  expect tally(tab) == "Lying flat" and percent_under(tab) == 50

  use_tool(tab, "Fold", (-250.0, 0.0), (250.0, 0.0))
  expect percent_under(tab) is none
  tab.click("Undo")
  expect percent_under(tab) is none

  use_tool(tab, "Waterline", (0.0, 200.0), (0.0, 100.0))
  expect percent_under(tab) is not none
  tab.click("New cloth")
  expect percent_under(tab) is none
}

test "Dawn and Flowers set their own lines, and another sample leaves none" {
  set_time_limit(120s)
  tab = open_slow_workshop()
  tab.click("Dawn")
  expect tally(tab) == "Lying flat" and percent_under(tab) == 94
  tab.click("Flowers")
  wait(2s)
  expect tally(tab) == "3 moves, 32 layers thick" and percent_under(tab) == 23
  tab.click("Stars")
  wait(2s)
  expect tally(tab) == "3 moves, 32 layers thick" and percent_under(tab) is none

  expect becomes_true(30s, () => tab.count(css(".sample canvas")) == 8)
  for (place, dyed, bare) in [(7, (0.5, 0.95), (0.5, 0.05)), (8, (0.75, 0.75), (0.5, 0.5))] {
    swatch = css(".sample:nth-child({place}) canvas")
    size = tab.bounding_box(swatch).width
    expect is_blue(tab.color_at(swatch, size * dyed.0, size * dyed.1))
    expect is_white(tab.color_at(swatch, size * bare.0, size * bare.1))
  }
}

test "the table's whole panel fits, on a laptop and on a phone" {
  set_time_limit(120s)
  tab = open_slow_workshop()
  set_waterline(tab, 2.0, -2.0)
  expect percent_under(tab) == 100
  for (width, height) in [(1168, 760), (390, 800)] {
    tab.resize(width, height)
    expect panel_fits(tab, height)
  }
}

// Drags straight up or down the middle of a flat cloth that has risen clear of the vat.
fn drag_while_dripping(tab: BrowserTab, from: F64, to: F64) {
  hold(tab, on_flat(63.5, from, scale: 0.95), on_flat(63.5, to, scale: 0.95))
  tab.pointer_up()
}

fn is_moving_line(tab: BrowserTab) -> Bool {
  tab.attribute("Move the waterline", "aria-pressed") == "true"
}

test "the other end can go in while the first turns blue, and is the end that's dipped again" {
  set_time_limit(300s)
  tab = open_slow_workshop()
  set_waterline(tab, 97.5, 95.5)
  dip_and_lift(tab)
  tab.click("Move the waterline")
  wait(2s)
  drag_while_dripping(tab, 29.5, 31.5)
  expect tab.is_visible("Dripping") and percent_under(tab) == 25 and not is_moving_line(tab)

  tab.click("Put it back")
  expect tally(tab) == "Dip 1, 0 squeezes"
  wait(30s)
  expect is_blue(color_in_vat(tab, 112.0)) and is_green(color_in_vat(tab, 10.0))
  expect is_white(color_in_vat(tab, 64.0))

  tab.click("Lift it out")
  hang(tab)
  wait_until_turned(tab)
  dip_and_lift(tab, button: "Dip it again")
  hang(tab)
  wait_until_turned(tab)
  tab.click("Tie it a new way")
  wait(4s)
  shown = colors_at(tab, [10.0, 64.0, 112.0])
  expect is_blue(shown[0]) and is_white(shown[1]) and shown[0].b + 30 < shown[2].b
}

test "moving the line waits out a refusal or a tap, and Escape or a second press gives up" {
  set_time_limit(120s)
  tab = open_slow_workshop()
  dip_and_lift(tab)
  tab.click("Move the waterline")
  wait(2s)
  drag_while_dripping(tab, 140.0, 130.0)
  expect hint(tab) == none_under
  drag_while_dripping(tab, 60.0, 60.0)
  expect is_moving_line(tab) and percent_under(tab) is none

  hold(tab, (0.0, 200.0), (0.0, 0.0))
  if each(true, false) { tab.press("escape") } else { tab.press_in("Move the waterline", "enter") }
  tab.pointer_up()
  expect tab.is_visible("Dripping") and not is_moving_line(tab) and percent_under(tab) is none

  tab.pointer_down()
  tab.pointer_up()
  expect not tab.is_visible("Dripping")
}

test "the keys can give a dripping bundle its first line, and it stays tied" {
  set_time_limit(120s)
  tab = open_slow_workshop()
  use_tool(tab, "Band", (100.0, -20.0), (100.0, 20.0))
  dip_and_lift(tab)
  wait(2s)
  band = color(tab, (95.0, -150.0))

  // Pressing the button takes the focus from the keys' hand, and that mustn't undo the press.
  tab.click("Move the waterline")
  tab.press_in(stage(), "space")
  tab.click("Move the waterline")
  expect not is_moving_line(tab)

  tab.click("Move the waterline")
  for key in ["down", "space", "up", "space"] { tab.press_in(stage(), key) }
  wait(2s)
  expect tab.is_visible("Dripping") and percent_under(tab) == 50
  expect band.r > band.g + 80 and color(tab, (95.0, -150.0)) == band
}

test "a drag that's under way when the bundle goes back sets no line" {
  set_time_limit(120s)
  tab = open_slow_workshop()
  dip_and_lift(tab)
  tab.click("Move the waterline")
  hold(tab, (0.0, 200.0), (0.0, 0.0))
  tab.press_in("Put it back", "enter")
  wait(1s)
  tab.press_in("Lift it out", "enter")
  tab.pointer_up()
  expect percent_under(tab) is none and not is_moving_line(tab)
}

test "a clamped corner takes no dye, and Dip all of it then starts dip 2" {
  set_time_limit(120s)
  tab = open_slow_workshop()
  use_tool(tab, "Disc", on_flat(127.0, 127.0), on_flat(87.0, 127.0))
  use_tool(tab, "Waterline", on_flat(127.0, 127.0), on_flat(115.0, 115.0))
  expect percent_under(tab) == 2
  dip_and_lift(tab)
  expect tab.is_visible(no_dye)

  tab.click("Dip all of it")
  tab.click("Put it back")
  wait(5s)

  // The disc covers 8% of the cloth.
  expect tally(tab) == "Dip 2, 0 squeezes" and percent(tab) == 91
}

test "the share follows a drag, and goes back if that's given up or refused" {
  set_time_limit(120s)
  tab = open_slow_workshop()
  is_dripping = each(false, true)
  if is_dripping { dip_and_lift(tab) }
  (button, scale) = if is_dripping { ("Move the waterline", 0.95) } else { ("Waterline", 1.0) }
  hem = on_flat(63.5, 127.5, scale: scale)

  tab.click(button)
  wait(2s)
  hold(tab, hem, on_flat(63.5, 63.5, scale: scale))
  expect percent_under(tab) == 50 and not tab.is_visible("Dip all of it")
  tab.pointer_up()

  tab.click(button)
  hold(tab, hem, on_flat(63.5, 95.5, scale: scale))
  expect percent_under(tab) == 25 and tab.is_visible("Dip all of it")
  point_at(tab, on_flat(63.5, 31.5, scale: scale))
  expect percent_under(tab) == 75
  tab.press("escape")
  expect percent_under(tab) == 50
  tab.pointer_up()

  tab.click(button)
  hold(tab, on_flat(63.5, 140.0, scale: scale), on_flat(63.5, 130.0, scale: scale))
  expect percent_under(tab) == 0
  tab.pointer_up()
  expect hint(tab) == none_under and percent_under(tab) == 50
}

test "the share follows the keys too, and a first line that's given up leaves none" {
  set_time_limit(120s)
  tab = open_slow_workshop()
  tab.click("Waterline")
  for key in ["down", "space", "up"] { tab.press_in(stage(), key) }
  expect percent_under(tab) == 50
  tab.focus("Waterline")
  expect tab.texts(css(".waterline p")) == ["to dip only a part"]
}

test "the hint doesn't ask for a shaping that would remove the waterline" {
  set_time_limit(180s)
  tab = open_slow_workshop()
  follow(tab, each("Dawn", "Flowers"))
  expect hint(tab) == "It's ready for the vat. Shaping it would remove the waterline."
  tab.click("Band")
  expect hint(tab) == "Drag across the cloth to tie a tight band. No dye gets under it."
  for button in ["Scrunch", "Dip all of it"] { tab.click(button) }
  expect hint(tab) == "Drag on the cloth to scrunch it. The further you drag, the tighter the wad."

  follow(tab, "Moons")
  use_tool(tab, "Waterline", (0.0, 100.0), (0.0, 0.0))
  tab.click("Scrunch")
  expect percent_under(tab) is not none and hint(tab) == "It's ready for the vat."
}
