import math { pi }
import test_tabs { BrowserTab, TestColor, css, wait }
import ./helpers {
  clamp_all, color, dip_and_lift, drag_long, follow, hang, hint, is_blue, is_green, is_white,
  no_dye, open_calm_workshop, open_slow_workshop, open_workshop, percent, point_at, tally, use_tool,
}

with test_tabs

test "the cloth stays green under water, and turns blue once it's lifted" {
  set_time_limit(120s)
  tab = open_workshop()
  use_tool(tab, "Square", (0.0, 0.0), (131.0, 131.0))
  tab.click("Dip it in the vat")
  wait(4s)

  // The block covers half of the cloth's width and half of its height.
  expect 73 <= percent(tab) <= 76
  expect is_green(color(tab, (-160.0, 0.0)))
  tab.click("Lift it out")
  expect percent(tab) == 0
  wait(11s)
  expect is_blue(color(tab, (-180.0, 0.0))) and percent(tab) > 70
}

test "a tap or the button squeezes the bundle, and the dye gets further in" {
  set_time_limit(120s)
  tab = open_workshop()
  use_tool(tab, "Pleat", (0.0, 0.0), (65.0, 0.0))
  tab.click("Dip it in the vat")
  wait(6s)
  unsqueezed = percent(tab)
  wait(1s)
  expect percent(tab) == unsqueezed and tally(tab) == "Dip 1, 0 squeezes"

  point_at(tab, (0.0, 0.0))
  tab.pointer_down()
  tab.pointer_up()
  tab.double_click("Squeeze")
  wait(2s)
  expect percent(tab) > unsqueezed + 3 and tally(tab) == "Dip 1, 3 squeezes"

  tab.click("Lift it out")
  tab.click("Put it back")
  expect tally(tab) == "Dip 1, 3 squeezes"
}

test "the peek starts off, shows the dye in every leaf, and can be turned off again" {
  set_time_limit(120s)
  tab = open_workshop()
  use_tool(tab, "Pleat", (0.0, 0.0), (65.0, 0.0))
  use_tool(tab, "Band", (-20.0, -130.0), (20.0, -130.0))
  tab.click("Dip it in the vat")
  expect tab.is_disabled("Lift it out")
  wait(2s)

  peek = css(".peek canvas")
  expect tab.count(peek) == 0 and not tab.is_checked("Peek inside")
  tab.click("Peek inside")

  // The band is a quarter of the way down, and the middle column is a crease.
  size = tab.bounding_box(peek).width
  for across in [0.1, 0.5, 0.9] {
    expect is_white(tab.color_at(peek, size * across, size * 0.25))
  }

  expect is_green(tab.color_at(peek, size * 0.5, size * 0.75))
  tab.click("Peek inside")
  expect tab.count(peek) == 0
}

test "a cloth that's put back carries on its dip, unless it has turned" {
  set_time_limit(120s)
  tab = open_workshop()
  tab.set_frame_rate(1)
  tab.click("Dip it in the vat")
  tab.double_click("Squeeze")
  wait(5s)
  tab.click("Lift it out")
  tab.click("Put it back")
  expect tally(tab) == "Dip 1, 2 squeezes"

  wait(5s)
  tab.click("Lift it out")
  wait(15s)
  expect percent(tab) > 90
  tab.click("Put it back")
  expect tally(tab) == "Dip 2, 0 squeezes"
}

test "a wad never turns enough to be put back for a new dip" {
  set_time_limit(120s)
  tab = open_workshop()
  tab.set_frame_rate(1)
  tab.click("Clouds")
  wait(1s)
  dip_and_lift(tab)
  wait(20s)
  expect percent(tab) == 44
  tab.click("Put it back")
  expect tally(tab) == "Dip 1, 0 squeezes"
}

const all_in_reach = "The air can get at all of the dye."

const inside_is_green =
  "Air can only get at the outside, so that's all that turns. The inside is still green."

const tap_it = "Tap the bundle to shake it open."
const turning_already = "The outside is turning already. Tap the bundle to shake it open."

fn lore(tab: BrowserTab) -> Text { tab.texts(css(".lore")).join(" ") }

test "a dripping cloth is said to be turning only until it stops, and only a wad to be green inside" {
  set_time_limit(180s)
  (sample, said, turned) =
    each<(Str?, Str, Int)>((none, all_in_reach, 100), (some("Clouds"), inside_is_green, 44))
  tab = open_slow_workshop()
  if sample is some(name) { follow(tab, name) }
  dip_and_lift(tab)
  expect lore(tab) == said and hint(tab) == turning_already
  wait(35s)
  expect percent(tab) == turned and lore(tab) == said and hint(tab) == tap_it
}

test "a green cloth that's clamped all over isn't said to be turning, and turns once it's open" {
  set_time_limit(180s)
  tab = open_slow_workshop()
  dip_and_lift(tab)
  hang(tab)
  tab.click("Tie it a new way")
  clamp_all(tab)
  dip_and_lift(tab)
  wait(3s)
  expect percent(tab) == 0 and tab.is_disabled("Skip the wait")
  expect lore(tab) == inside_is_green and hint(tab) == tap_it

  tab.click("Shake it open")
  wait(30s)
  expect percent(tab) == 100 and tally(tab) == "After 2 dips"
}

test "if no dye got in, nothing is said about what the air can get at" {
  set_time_limit(120s)
  tab = open_slow_workshop()
  clamp_all(tab)
  dip_and_lift(tab)
  expect tab.is_visible(no_dye)
  expect lore(tab) == "" and hint(tab) == tap_it
}

// The colors at 81 places, which are all on a twice-twisted wad.
fn face(tab: BrowserTab) -> List<TestColor> {
  List.filled_by(81, i => color(tab, (F64(i % 9 - 4) * 10.0, F64(i / 9 - 4) * 10.0)))
}

fn has_blue_hue(color: TestColor) -> Bool { color.b > color.g > color.r and color.b > color.r * 2 }

test "the face of a twisted wad is dyed in the vat, and turns blue once it's lifted" {
  set_time_limit(180s)
  tab = open_workshop()
  drag_long(tab, "Twist", times: 2)
  tab.set_frame_rate(1)
  tab.click("Dip it in the vat")
  wait(5s)

  // The wad's hollows are dark, so this asks only for the hue.
  expect face(tab).all(color => color.g > color.r and color.g * 2 > color.b * 3)
  tab.click("Lift it out")
  wait(25s)
  expect face(tab).all(has_blue_hue)
}

fn dip_and_let_drip(tab: BrowserTab) {
  tab.set_frame_rate(1)
  wait(2s)
  dip_and_lift(tab)
  wait(20s)
}

test "a wad's face is still blue when it's shaken, until it moves" {
  set_time_limit(180s)
  tab = open_calm_workshop()
  if each(true, false) { tab.click("Clouds") } else { drag_long(tab, "Twist", times: 2) }
  dip_and_let_drip(tab)

  // The first move is undone a tenth of a second after the press.
  tab.set_frame_rate(50)
  tab.click("Shake it open")
  wait(60ms)
  expect face(tab).count(has_blue_hue) * 100 / 81 >= 95
}

test "Whirlpool's face stays blue between its bands while they come off" {
  set_time_limit(180s)
  tab = open_calm_workshop()
  tab.click("Whirlpool")
  dip_and_let_drip(tab)
  tab.set_frame_rate(4)
  tab.click("Shake it open")

  // The bands leave six wedges, outside the white where they cross.
  wedges = List.filled_by(24, i => {
    (angle, radius) = (F64(i % 6) * pi / 3.0, F64(90 + i / 6 * 20))
    (radius * angle.cos(), radius * angle.sin())
  })

  for _ in 0..3 {
    wait(500ms)
    expect wedges.count(at => has_blue_hue(color(tab, at))) == 24
  }
}
