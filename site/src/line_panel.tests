import test_tabs { BrowserTab, becomes_true, css, wait }
import ./helpers {
  clamp_all, color, dip_and_lift, hang, hint, hold, is_blue, is_green, is_white, marked_shades,
  no_dye, open_calm_workshop, open_slow_workshop, percent, stage, tally, use_tool,
  wait_until_turned,
}

with test_tabs

test "an opened cloth turns from green to blue, with its white marks where the block held it" {
  set_time_limit(180s)
  tab = open_calm_workshop()
  use_tool(tab, "Fold", (-250.0, 0.0), (250.0, 0.0))
  use_tool(tab, "Disc", (20.0, -150.0), (70.0, -150.0))
  dip_and_lift(tab, soak: 2s)
  tab.click("Shake it open")
  expect hint(tab) == "Shaking it open…" and tab.is_disabled("Tie it a new way")
  wait(2s)
  expect is_green(color(tab, (0.0, -100.0))) and percent(tab) < 20

  wait(13s)
  expect percent(tab) > 90 and tally(tab) == "After 1 dip"
  for x in [-145.0, 145.0] {
    expect is_white(color(tab, (x, -170.0))) and is_blue(color(tab, (x, 130.0)))
  }

  expect is_blue(color(tab, (0.0, -170.0)))

  // The marks are in the same places when it's back on the table.
  tab.click("Tie it a new way")
  wait(1500ms)
  expect tally(tab) == "Lying flat"
  expect is_white(color(tab, (-150.0, -150.0))) and is_blue(color(tab, (-150.0, 150.0)))
}

test "the cloth moves with the hand, and flapping it turns it sooner" {
  set_time_limit(180s)
  turned = [false, true].map(is_flapped => {
    tab = open_calm_workshop()
    dip_and_lift(tab, soak: 2s)
    tab.click("Shake it open")
    wait(500ms)
    for x in [200.0, -200.0, 200.0, -200.0] {
      if is_flapped { hold(tab, (x, 200.0), (0.0, 50.0)) } else { wait(500ms) }
      if is_flapped { tab.pointer_up() }
    }

    figure = percent(tab)
    tab.close()
    figure
  })

  expect turned[1] > turned[0] + 5
}

test "a second dip is darker" {
  set_time_limit(180s)
  tab = open_calm_workshop()
  tab.set_frame_rate(2)
  blues = ["Dip it in the vat", "Dip it again"].map(button => {
    dip_and_lift(tab, button: button, soak: 2s)
    tab.click("Shake it open")
    wait_until_turned(tab)
    wait(1s)
    color(tab, (100.0, 100.0))
  })

  expect is_blue(blues[0]) and is_blue(blues[1]) and blues[1].b < blues[0].b - 30
  expect marked_shades(tab) == ["Ai"] and tab.is_visible("Shelf (1)")
  expect percent(tab) == 100 and tally(tab) == "After 2 dips"
}

test "a picture of the cloth can be saved" {
  set_time_limit(120s)
  tab = open_calm_workshop()
  dip_and_lift(tab, soak: 2s)
  tab.click("Shake it open")
  tab.click("Save a picture")
  expect becomes_true(5s, () => tab.downloads().size == 1)

  file = tab.downloads()[0]
  expect file.name == "indigo.png" and file.body[1..4] == "PNG".bytes
  expect (file.body.be32(16), file.body.be32(20)) == (some(1020), some(1020))
}

// The claims stop at the studio, so this tries the controls that could swap it for another.
test "no control but New cloth takes the dye out of the cloth" {
  set_time_limit(180s)
  tab = open_calm_workshop()
  tab.set_frame_rate(2)
  use_tool(tab, "Disc", (-130.0, -130.0), (-50.0, -130.0))
  dip_and_lift(tab, soak: 2s)
  tab.click("Shake it open")
  wait_until_turned(tab)
  tab.click("Tie it a new way")
  wait(2s)
  places = [(-130.0, -130.0), (130.0, -130.0), (130.0, 130.0)]
  dyed = places.map(at => color(tab, at))
  expect is_white(dyed[0]) and is_blue(dyed[1]) and is_blue(dyed[2])

  for key in ["ctrl+z", "escape"] { tab.press_in(stage(), key) }
  tab.click("Moons")
  wait(2s)
  for _ in 0..3 { tab.click("Undo") }
  tab.click("Shelf (1)")
  tab.click("Dye it again")
  wait(3s)
  expect tally(tab) == "Lying flat" and places.map(at => color(tab, at)) == dyed
}

test "the keys that shook the cloth open can go on to flap it" {
  set_time_limit(120s)
  tab = open_slow_workshop()
  dip_and_lift(tab, soak: 1s)
  tab.press_in(stage(), "space")
  wait(1s)
  tab.press("space")
  expect tally(tab) == "After 1 dip" and tab.count(css(".key-hand.closed")) == 1
}

// A sample is dipped by itself once it's tied, and an opened cloth turns by itself.
test "the next step takes the focus only if no other control has it" {
  set_time_limit(300s)
  tab = open_slow_workshop()
  chosen = each(none, some(stage()), some("New cloth"))
  for (buttons, next, delay) in [
    (["Moons", "Dip it in the vat"], "Squeeze", 3s),
    (["Lift it out", "Shake it open"], "Dip it again", 14s),
  ] {
    for button in buttons { tab.press_in(button, "enter") }
    if chosen is some(control) { tab.focus(control) }
    wait(delay)
    expect tab.is_enabled(next) and tab.is_focused(chosen else next)
  }
}

const let_it_turn = "Let it turn blue before the next dip. Flap it to hurry it."

test "Dip it again waits until the gauge reads 90%, and then darkens the cloth" {
  set_time_limit(180s)
  tab = open_slow_workshop()
  dip_and_lift(tab)
  tab.click("Shake it open")
  wait(5s)
  expect tab.is_disabled("Dip it again") and tab.is_enabled("Tie it a new way")
  expect 45 <= percent(tab) <= 55 and hint(tab) == let_it_turn

  wait(4s)
  while percent(tab) < 89 { wait(100ms) }
  expect percent(tab) == 89 and tab.is_disabled("Dip it again") and hint(tab) == let_it_turn
  while percent(tab) < 90 { wait(100ms) }
  expect percent(tab) == 90 and tab.is_enabled("Dip it again") and tab.is_focused("Dip it again")
  expect hint(tab) == "Grab the cloth and flap it. More air turns it sooner."

  tab.press("enter")
  wait(5s)
  for button in ["Lift it out", "Shake it open"] { tab.click(button) }
  wait(25s)
  expect percent(tab) == 100 and tally(tab) == "After 2 dips"
  expect marked_shades(tab) == ["Ai"]
}

test "a cloth that's all under a block says that no dye got in, and needn't wait" {
  set_time_limit(120s)
  tab = open_slow_workshop()
  use_tool(tab, "Disc", (0.0, 0.0), (390.0, 0.0))
  dip_and_lift(tab)
  expect tab.is_visible(no_dye) and not tab.has_text(css(".panel"), "Turned blue")
  hang(tab)
  expect tab.is_visible(no_dye) and tab.is_enabled("Dip it again")

  tab.click("Dip it again")
  wait(2s)
  tab.click("Squeeze")
  expect tally(tab) == "Dip 2, 1 squeeze"
  tab.click("Lift it out")
  tab.click("Put it back")
  expect tally(tab) == "Dip 3, 0 squeezes"
}

fn speaks_of_turning(tab: BrowserTab) -> Bool {
  words = "{tab.texts(css(".panel"))[0]} {hint(tab)}".lower_ascii()
  words.contains("green") or words.contains("turn")
}

// The first dip dyes the cloth or leaves it white, and the second does the other.
test "out of the vat, the page speaks of turning just when there was wet dye to turn" {
  set_time_limit(300s)
  tab = open_slow_workshop()
  for is_clamped in each([true, false], [false, true]) {
    if is_clamped { clamp_all(tab) }
    tab.click("Dip it in the vat")
    wait(1s)
    for button in ["Lift it out", "Shake it open"] {
      tab.click(button)
      for pause in [0s, 1s, 8s] {
        wait(pause)
        expect tab.is_visible(no_dye) == is_clamped and speaks_of_turning(tab) != is_clamped
        expect tab.count(css(".gauge")) == if is_clamped { 0 } else { 1 }
      }
    }

    tab.click("Tie it a new way")
    wait(12s)
  }
}

test "a cloth that took no dye hangs with no shade marked, and the hint says to tie it a new way" {
  set_time_limit(120s)
  tab = open_slow_workshop()
  clamp_all(tab)
  dip_and_lift(tab)
  hang(tab)
  expect tab.texts(css(".panel h2")) == ["In the air"] and tally(tab) == "After 1 dip"
  expect hint(tab) == "Tie it a new way, so that the dye can get in."
  expect tab.count(css(".shades li")) == 5 and marked_shades(tab) == []
}
