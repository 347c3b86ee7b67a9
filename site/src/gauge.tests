import test_tabs { becomes_true, css, wait }
import ./helpers {
  clamp_all, color, dip_and_lift, dips_on_shelf, follow, hang, is_all_blue, is_blue, is_green,
  is_white, marked_shades, no_dye, on_flat, open_calm_workshop, open_slow_workshop, panel_fits,
  percent, percent_under, reload, stage, tally, use_tool,
}

with test_tabs

const skip = "Skip the wait"

test "skipping the wait on the line turns all of the cloth, and the shelf has it so" {
  set_time_limit(120s)
  tab = open_calm_workshop()
  expect not tab.is_visible(skip)
  dip_and_lift(tab)
  hang(tab)
  expect is_green(color(tab, (0.0, 0.0))) and not tab.is_focused(skip)

  tab.press_in(skip, "enter")
  wait(1s)
  expect [-150.0, 0.0, 150.0].all(at => is_blue(color(tab, (at, at))))
  expect percent(tab) == 100 and tally(tab) == "After 1 dip" and marked_shades(tab) == ["Hanada"]
  expect tab.is_disabled(skip) and tab.is_focused("Dip it again")
  reload(tab)
  tab.click("Shelf (1)")
  expect is_all_blue(tab, css(".shelf canvas"))
}

test "five dips to Kachi, with the wait skipped at the vat after each" {
  set_time_limit(180s)
  tab = open_slow_workshop()
  for dip in 1..=5 {
    tab.click(if dip == 1 { "Dip it in the vat" } else { "Put it back" })
    expect tally(tab) == "Dip {dip}, 0 squeezes"
    if dip == 1 { tab.click("Peek inside") }
    wait(5s)
    tab.click("Lift it out")
    expect tab.is_focused("Shake it open") and not is_all_blue(tab, css(".peek canvas"))

    tab.click(skip)
    wait(1s)
    expect percent(tab) == 100 and is_all_blue(tab, css(".peek canvas"))
    expect tab.is_disabled(skip) and tab.is_focused("Shake it open")
  }

  hang(tab)
  expect tally(tab) == "After 5 dips" and marked_shades(tab) == ["Kachi"] and tab.is_disabled(skip)
}

test "Dawn turns while it drips, and keeps its waterline" {
  set_time_limit(120s)
  tab = open_slow_workshop()
  tab.click("Dawn")
  dip_and_lift(tab)
  tab.press_in(skip, "space")
  wait(1s)
  expect tab.is_visible("Dripping") and percent(tab) == 100 and percent_under(tab) == 94
  expect is_blue(color(tab, on_flat(63.5, 120.0, scale: 0.95)))
  expect is_white(color(tab, on_flat(63.5, 4.0, scale: 0.95)))
}

test "a wad turns only outside at the vat, and a skip as it comes undone turns the rest" {
  set_time_limit(120s)
  tab = open_slow_workshop()
  tab.click("Clouds")
  wait(1s)
  dip_and_lift(tab)
  tab.click(skip)
  expect percent(tab) == 44 and tab.is_disabled(skip) and tab.is_focused("Shake it open")

  tab.click("Shake it open")
  expect tab.is_disabled("Tie it a new way")
  tab.click(skip)
  expect percent(tab) == 100 and tab.is_disabled(skip) and tab.is_focused("Dip it again")
}

test "when time disables Skip the wait, the focus moves on only if it was there" {
  set_time_limit(300s)
  (is_hung, next) = each((false, "Shake it open"), (true, "Dip it again"))
  chosen = each(skip[..], stage()[..])
  tab = open_slow_workshop()
  dip_and_lift(tab)
  if is_hung { hang(tab) }
  tab.focus(chosen)
  wait(14s)
  expect 90 <= percent(tab) < 100 and tab.is_enabled(skip) and tab.is_focused(chosen)
  wait(16s)
  expect percent(tab) == 100 and tab.is_disabled(skip)
  expect tab.is_focused(if chosen == skip { next } else { chosen })
}

// Strings leave all of the cloth in the air, and take 5 seconds to come off.
test "if the last green turns as the bundle opens, Dip it again gets the focus once it hangs" {
  set_time_limit(300s)
  tab = open_slow_workshop()
  for _ in 0..10 { use_tool(tab, "String", (100.0, -20.0), (100.0, 20.0)) }
  dip_and_lift(tab)
  while percent(tab) < 99 { wait(1s) }
  wait(5s)
  tab.click("Shake it open")
  tab.focus(skip)
  expect tab.is_enabled(skip) and becomes_true(4s, () => tab.is_disabled(skip))
  expect tab.is_disabled("Dip it again")
  wait(5s)
  expect tab.is_focused("Dip it again")
}

test "with no dye in the cloth, there's no wait to skip" {
  set_time_limit(120s)
  tab = open_slow_workshop()
  clamp_all(tab)
  dip_and_lift(tab)
  expect tab.is_visible(no_dye) and not tab.is_visible(skip)
  hang(tab)
  expect tab.is_visible(no_dye) and not tab.is_visible(skip)
}

test "the vat's and the line's panels fit with Skip the wait, on a laptop and on a phone" {
  set_time_limit(120s)
  (width, height) = each((1168, 760), (390, 800))
  tab = open_slow_workshop()
  tab.resize(width, height)
  tab.click("Dawn")
  dip_and_lift(tab)
  tab.click("Peek inside")
  expect tab.is_visible(skip) and panel_fits(tab, height)
  hang(tab)
  expect tab.is_visible(skip) and panel_fits(tab, height)
  tab.click(skip)
  expect percent(tab) == 100 and panel_fits(tab, height)
}

test "Moons that's put back below 90% gathers two dips' blue in one dip" {
  set_time_limit(180s)
  (is_put_back, shade) = each((true, "Ai"), (false, "Hanada"))
  tab = open_slow_workshop()
  follow(tab, "Moons")
  dip_and_lift(tab)
  tab.click(skip)
  expect percent(tab) == 53
  if is_put_back {
    tab.click("Put it back")
    expect tally(tab) == "Dip 1, 0 squeezes"
    wait(5s)
    tab.click("Lift it out")
    expect percent(tab) == 0
  }

  for button in ["Shake it open", skip] { tab.click(button) }
  expect marked_shades(tab) == [shade]
    and tally(tab) == "After 1 dip"
    and dips_on_shelf(tab) == ["1 dip"]
}
