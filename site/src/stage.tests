import test_tabs { BrowserTab, wait }
import ./helpers {
  color, hint, hold, is_band, is_table, is_white, open_slow_workshop, open_workshop, stage, tally,
  use_tool,
}

with test_tabs

test "a fold follows the hand, and can be undone" {
  set_time_limit(120s)
  tab = open_workshop()
  expect tally(tab) == "Lying flat" and tab.is_disabled("Undo")
  expect is_white(color(tab, (-150.0, 0.0))) and is_table(color(tab, (-300.0, 0.0)))

  tab.click("Fold")
  hold(tab, (-250.0, 0.0), (250.0, 0.0))
  expect is_table(color(tab, (-150.0, 0.0))) and is_white(color(tab, (150.0, 0.0)))
  tab.pointer_up()
  expect tally(tab) == "1 move, 2 layers thick"

  use_tool(tab, "Pleat", (0.0, 0.0), (0.0, 135.0))
  expect tally(tab) == "2 moves, 8 layers thick"
  tab.click("Undo")
  tab.click("Undo")
  wait(2s)
  expect tally(tab) == "Lying flat" and is_white(color(tab, (-200.0, -200.0)))
}

test "a band and a block are drawn where they were put" {
  set_time_limit(120s)
  tab = open_workshop()
  use_tool(tab, "Band", (100.0, -20.0), (100.0, 20.0))
  use_tool(tab, "Disc", (-120.0, 0.0), (-60.0, 0.0))
  (band, block) = (color(tab, (100.0, 180.0)), color(tab, (-120.0, 40.0)))
  expect is_band(band) and block.r > block.b + 70
  expect is_white(color(tab, (140.0, 180.0))) and is_white(color(tab, (-120.0, 90.0)))
}

test "a stroke that does nothing says why" {
  set_time_limit(120s)
  tab = open_workshop()
  use_tool(tab, "Band", (0.0, 0.0), (1.0, 0.0))
  expect hint(tab) == "Keep hold of the cloth, and drag."
  use_tool(tab, "Band", (-330.0, 0.0), (-330.0, 90.0))
  expect hint(tab) == "That missed the cloth. Try again across it."
  use_tool(tab, "Band", (0.0, 0.0), (0.0, 90.0))
  use_tool(tab, "Fold", (-200.0, 0.0), (200.0, 0.0))
  expect hint(tab) == "It's bound now. Undo the bindings to shape it some more."
  expect tally(tab) == "1 move, 1 layer thick"
}

test "Escape drops a stroke" {
  set_time_limit(120s)
  tab = open_workshop()
  hold(tab, (0.0, 0.0), (200.0, 0.0))
  expect is_table(color(tab, (-220.0, -220.0)))
  tab.press("escape")
  tab.pointer_up()
  wait(1s)
  expect tally(tab) == "Lying flat" and is_white(color(tab, (-220.0, -220.0)))
}

test "a second finger is ignored, and a canceled touch makes no move" {
  set_time_limit(120s)
  tab = open_workshop()
  tab.click("Fold")
  tab.finger_down(stage(), 150.0, 380.0)
  tab.finger_move(stage(), 650.0, 380.0)
  tab.finger_down(stage(), 300.0, 200.0, finger: 2)
  tab.finger_up(finger: 2)
  expect tally(tab) == "Lying flat"
  tab.finger_up()
  expect tally(tab) == "1 move, 2 layers thick"

  tab.finger_down(stage(), 450.0, 150.0)
  tab.finger_move(stage(), 450.0, 600.0)
  tab.cancel_touch()
  expect tally(tab) == "1 move, 2 layers thick"
}

test "a sample ties itself, and keeps the hand off until it's done" {
  set_time_limit(120s)
  tab = open_workshop()
  tab.click("Moons")
  expect hint(tab) == "Tying it for you…"
  hold(tab, (0.0, 0.0), (200.0, 0.0))
  wait(1500ms)
  tab.pointer_up()
  expect tally(tab) == "3 moves, 9 layers thick" and hint(tab) == "It's ready for the vat."
}

test "the keys can tie the cloth, undo it and squeeze it" {
  set_time_limit(120s)
  tab = open_workshop()
  tab.click("Pleat")
  for key in ["space", "right", "right", "right", "escape", "space"] { tab.press_in(stage(), key) }
  expect tally(tab) == "Lying flat"

  // Seven steps are a little over a quarter of the cloth.
  for _ in 0..3 { tab.press("left") }
  tab.press("escape")
  tab.press("space")
  for _ in 0..7 { tab.press("right") }
  tab.press("space")
  expect tally(tab) == "1 move, 4 layers thick"
  tab.press("ctrl+z")
  expect tally(tab) == "Lying flat"

  tab.click("Dip it in the vat")
  for _ in 0..2 { tab.press_in(stage(), "space") }
  expect tally(tab) == "Dip 1, 2 squeezes"
}

test "Enter takes hold and lets go, as Space does" {
  set_time_limit(120s)
  key = each("enter", "space")
  tab = open_slow_workshop()
  tab.click("Pleat")
  tab.press_in(stage(), key)
  for _ in 0..7 { tab.press("right") }
  tab.press(key)
  expect tally(tab) == "1 move, 4 layers thick"
}

test "the keys can put a band between two of the hand's long steps" {
  set_time_limit(120s)
  tab = open_workshop()
  tab.click("Band")
  for _ in 0..5 { tab.press_in(stage(), "shift+right") }
  for key in ["space", "down", "space"] { tab.press(key) }
  wait(1s)
  expect [0.0, 10.0, 20.0].map(x => is_band(color(tab, (x, 180.0)))) == [false, true, false]
}

// Moves the keys' hand by an even number of pixels each way.
fn walk(tab: BrowserTab, by: (F64, F64)) {
  for (distance, back, forth) in [(by.0, "left", "right"), (by.1, "up", "down")] {
    (pixels, key) = (distance.abs().to_int_clamped(), if distance < 0.0 { back } else { forth })
    for _ in 0..pixels / 20 { tab.press_in(stage(), key) }
    for _ in 0..pixels % 20 / 2 { tab.press_in(stage(), "shift+{key}") }
  }
}

test "a stroke with the keys ties what the same stroke with the pointer does" {
  set_time_limit(300s)
  (tool, from, to) =
    each(("Fold", (-86.0, -28.0), (34.0, 46.0)), ("Triangle", (14.0, -6.0), (-48.0, -52.0)))

  pictures = [false, true].map(is_by_keys => {
    tab = open_workshop()
    if is_by_keys {
      tab.click(tool)
      walk(tab, from)
      tab.press("space")
      walk(tab, (to.0 - from.0, to.1 - from.1))
      tab.press("space")
    } else {
      use_tool(tab, tool, from, to)
    }

    wait(3s)
    expect tally(tab).starts_with("1 move")
    picture = List.filled_by(25, i => color(tab, (F64(i % 5 - 2) * 30.0, F64(i / 5 - 2) * 30.0)))
    tab.close()
    picture
  })

  expect pictures[0] == pictures[1]
}

fn canvas_name(tab: BrowserTab) -> Text? { tab.attribute(stage(), "aria-label") }

test "the canvas's name tells a screen reader where the cloth is, at every step" {
  set_time_limit(120s)
  tab = open_slow_workshop()
  expect canvas_name(tab) == "The cloth, on a wooden table"
  for button in ["Dawn", "Dip it in the vat"] { tab.click(button) }
  expect canvas_name(tab) == "The bundle, in the green water of the vat as far as its waterline"
  wait(5s)
  tab.click("Lift it out")
  expect canvas_name(tab) == "The bundle, dripping over the vat"

  for button in ["Dip all of it", "Put it back"] { tab.click(button) }
  expect canvas_name(tab) == "The bundle, under the green water of the vat"
  wait(5s)
  for button in ["Lift it out", "Shake it open"] { tab.click(button) }
  expect canvas_name(tab) == "The bundle, coming undone"
  wait(1s)
  expect canvas_name(tab) == "The cloth, pegged on a line"
}
