import test_tabs { BoundingBox, BrowserTab, css, wait }
import ./helpers {
  color, dip_and_lift, dips_on_shelf, follow, hint, hold, is_band, is_table, is_white,
  open_slow_workshop, open_workshop, press_in_turn, stage, tally, use_tool,
}

with test_tabs

test "a fold follows the hand, and can be undone" {
  set_time_limit(120s)
  tab = open_workshop()
  expect tally(tab) == "Lying flat" and tab.is_disabled("Undo")
  expect is_white(color(tab, (-150.0, 0.0))) and is_table(color(tab, (-300.0, 0.0)))

  tab.click("Fold")
  hold(tab, (-250.0, 0.0), (250.0, 0.0))
  expect is_table(color(tab, (-150.0, 0.0))) and is_white(color(tab, (150.0, 0.0)))
  tab.pointer_up()
  expect tally(tab) == "1 move, 2 layers thick"

  use_tool(tab, "Pleat", (0.0, 0.0), (0.0, 135.0))
  expect tally(tab) == "2 moves, 8 layers thick"
  tab.click("Undo")
  tab.click("Undo")
  wait(2s)
  expect tally(tab) == "Lying flat" and is_white(color(tab, (-200.0, -200.0)))
}

test "a band and a block are drawn where they were put" {
  set_time_limit(120s)
  tab = open_workshop()
  use_tool(tab, "Band", (100.0, -20.0), (100.0, 20.0))
  use_tool(tab, "Disc", (-120.0, 0.0), (-60.0, 0.0))
  (band, block) = (color(tab, (100.0, 180.0)), color(tab, (-120.0, 40.0)))
  expect is_band(band) and block.r > block.b + 70
  expect is_white(color(tab, (140.0, 180.0))) and is_white(color(tab, (-120.0, 90.0)))
}

test "a stroke that does nothing says why" {
  set_time_limit(120s)
  tab = open_workshop()
  use_tool(tab, "Band", (0.0, 0.0), (1.0, 0.0))
  expect hint(tab) == "Keep hold of the cloth, and drag."
  use_tool(tab, "Band", (-330.0, 0.0), (-330.0, 90.0))
  expect hint(tab) == "That missed the cloth. Try again across it."
  use_tool(tab, "Band", (0.0, 0.0), (0.0, 90.0))
  use_tool(tab, "Fold", (-200.0, 0.0), (200.0, 0.0))
  expect hint(tab) == "It's bound now. Undo the bindings to shape it some more."
  expect tally(tab) == "1 move, 1 layer thick"
}

test "Escape drops a stroke" {
  set_time_limit(120s)
  tab = open_workshop()
  hold(tab, (0.0, 0.0), (200.0, 0.0))
  expect is_table(color(tab, (-220.0, -220.0)))
  tab.press("escape")
  tab.pointer_up()
  wait(1s)
  expect tally(tab) == "Lying flat" and is_white(color(tab, (-220.0, -220.0)))
}

test "a second finger is ignored, and a canceled touch makes no move" {
  set_time_limit(120s)
  tab = open_workshop()
  tab.click("Fold")
  tab.finger_down(stage(), 150.0, 380.0)
  tab.finger_move(stage(), 650.0, 380.0)
  tab.finger_down(stage(), 300.0, 200.0, finger: 2)
  tab.finger_up(finger: 2)
  expect tally(tab) == "Lying flat"
  tab.finger_up()
  expect tally(tab) == "1 move, 2 layers thick"

  tab.finger_down(stage(), 450.0, 150.0)
  tab.finger_move(stage(), 450.0, 600.0)
  tab.cancel_touch()
  expect tally(tab) == "1 move, 2 layers thick"
}

test "a sample ties itself, and keeps the hand off until it's done" {
  set_time_limit(120s)
  tab = open_workshop()
  tab.click("Moons")
  expect hint(tab) == "Tying it for you…"
  hold(tab, (0.0, 0.0), (200.0, 0.0))
  wait(1500ms)
  tab.pointer_up()
  expect tally(tab) == "3 moves, 9 layers thick" and hint(tab) == "It's ready for the vat."
}

test "the keys can tie the cloth, undo it and squeeze it" {
  set_time_limit(120s)
  tab = open_workshop()
  tab.click("Pleat")
  for key in ["space", "right", "right", "right", "escape", "space"] { tab.press_in(stage(), key) }
  expect tally(tab) == "Lying flat"

  // Seven steps are a little over a quarter of the cloth.
  for _ in 0..3 { tab.press("left") }
  tab.press("escape")
  tab.press("space")
  for _ in 0..7 { tab.press("right") }
  tab.press("space")
  expect tally(tab) == "1 move, 4 layers thick"
  tab.press("ctrl+z")
  expect tally(tab) == "Lying flat"

  tab.click("Dip it in the vat")
  for _ in 0..2 { tab.press_in(stage(), "space") }
  expect tally(tab) == "Dip 1, 2 squeezes"
}

test "the keys can put a band between two of the hand's long steps" {
  set_time_limit(120s)
  tab = open_workshop()
  tab.click("Band")
  for _ in 0..5 { tab.press_in(stage(), "shift+right") }
  for key in ["space", "down", "space"] { tab.press(key) }
  wait(1s)
  expect [0.0, 10.0, 20.0].map(x => is_band(color(tab, (x, 180.0)))) == [false, true, false]
}

// Moves the keys' hand by an even number of pixels each way.
fn walk(tab: BrowserTab, by: (F64, F64)) {
  for (distance, back, forth) in [(by.0, "left", "right"), (by.1, "up", "down")] {
    (pixels, key) = (distance.abs().to_int_clamped(), if distance < 0.0 { back } else { forth })
    for _ in 0..pixels / 20 { tab.press_in(stage(), key) }
    for _ in 0..pixels % 20 / 2 { tab.press_in(stage(), "shift+{key}") }
  }
}

test "a stroke with the keys ties what the same stroke with the pointer does" {
  set_time_limit(300s)
  (tool, from, to) =
    each(("Fold", (-86.0, -28.0), (34.0, 46.0)), ("Triangle", (14.0, -6.0), (-48.0, -52.0)))

  pictures = [false, true].map(is_by_keys => {
    tab = open_workshop()
    if is_by_keys {
      tab.click(tool)
      walk(tab, from)
      tab.press("space")
      walk(tab, (to.0 - from.0, to.1 - from.1))
      tab.press("space")
    } else {
      use_tool(tab, tool, from, to)
    }

    wait(3s)
    expect tally(tab).starts_with("1 move")
    picture = List.filled_by(25, i => color(tab, (F64(i % 5 - 2) * 30.0, F64(i / 5 - 2) * 30.0)))
    tab.close()
    picture
  })

  expect pictures[0] == pictures[1]
}

test "on a phone, the cloth and the next step are both in view" {
  set_time_limit(120s)
  tab = open_workshop()
  for (width, height) in [(360, 640), (740, 360)] {
    tab.resize(width, height)
    expect not tab.overflows_horizontally(css("html"))
      and not tab.overflows_horizontally(css(".panel"))
    for target in [stage(), "Dip it in the vat"] {
      box = tab.bounding_box(target)
      expect box.y >= 0.0 and box.y + box.height <= F64(height)
    }
  }
}

test "in a small, wide window, the pointer can take a cloth all the way to the shelf" {
  set_time_limit(300s)
  (width, height) = each((320, 256), (360, 340), (390, 380), (480, 320))
  tab = open_slow_workshop()
  tab.resize(width, height)
  wait(1s)
  box = tab.bounding_box(stage())
  expect box.width >= 150.0 and box.height >= 150.0 and not tab.overflows_horizontally(css("html"))

  tab.click("Fold")
  reach = min(box.width, box.height) * 250.0 / 760.0
  tab.point_at(stage(), box.width / 2.0 - reach, box.height / 2.0)
  tab.pointer_down()
  tab.point_at(stage(), box.width / 2.0 + reach, box.height / 2.0)
  tab.pointer_up()
  expect tally(tab) == "1 move, 2 layers thick"
  dip_and_lift(tab)
  for button in ["Shake it open", "Skip the wait"] { tab.click(button) }
  expect tab.is_visible("Indigo") and dips_on_shelf(tab) == ["1 dip"]
}

// Hovering scrolls to a target, and fails if something else is over it.
fn expect_reachable(tab: BrowserTab, targets: [Text]) {
  for target in targets { tab.hover(target) }
  for box in ["html", ".panel", "dialog"] {
    expect tab.count(css(box)) == 0 or not tab.overflows_horizontally(css(box))
  }
}

// The pointer goes through the hint and the keys' help, so these go by where they're drawn.
fn expect_clear_stage(tab: BrowserTab) {
  tab.press_in(stage(), "escape")
  canvas = tab.bounding_box(stage())
  expect canvas.width >= 150.0 and canvas.height >= 150.0

  (x, y) = (canvas.x + canvas.width / 2.0, canvas.y + canvas.height / 2.0)
  var taken = tab.bounding_boxes(css("h1, .panel"))
  taken.push(BoundingBox { x: x - 4.0, y: y - 4.0, width: 8.0, height: 8.0 })
  for box in tab.bounding_boxes(css(".cloth-buttons button, .hint, #key-help")) {
    expect not taken.any(other => other.overlaps(box))
    taken.push(box)
  }
}

// These are the smallest windows, and those on each side of where the style sheet changes.
const window_sizes = [
  (320, 256), (320, 320), (320, 400), (320, 401), (320, 568), (320, 1000), (402, 401), (559, 256),
  (559, 401), (559, 558), (560, 256), (560, 513), (608, 256), (672, 513), (673, 256), (673, 513),
  (736, 737), (737, 738), (1920, 256),
]

test "in any window, at any step, the cloth's middle, the title and every control are uncovered" {
  set_time_limit(400s)
  buttons = each<List<Text>>(
    ["Scrunch"],
    ["Dip it in the vat", "Peek inside"],
    ["Dip it in the vat", "Peek inside", "Lift it out"],
    ["Dip it in the vat", "Lift it out", "Shake it open"],
  )

  tab = open_slow_workshop()
  follow(tab, "Dawn")
  press_in_turn(tab, buttons)
  for (width, height) in window_sizes {
    tab.resize(width, height)
    expect_clear_stage(tab)
    expect_reachable(tab, [css("h1"), stage()] + tab.texts(css("button, label")))
  }
}

test "in any window, the shelf's controls and a question's are uncovered" {
  set_time_limit(300s)
  tab = open_slow_workshop()
  dip_and_lift(tab)
  tab.click("Shelf (1)")
  for (width, height) in window_sizes {
    tab.resize(width, height)
    expect_reachable(tab, ["Close", "Dye it again", "Save a picture"])
    tab.click("Throw it away")
    expect_reachable(tab, ["Throw away"])
    tab.click("Cancel")
  }
}

test "on a laptop and on a phone, the canvas has exactly this place and size" {
  set_time_limit(120s)
  tab = open_slow_workshop()
  expect tab.bounding_box(stage()) == BoundingBox { x: 0.0, y: 0.0, width: 800.0, height: 760.0 }
  tab.resize(390, 800)
  box = tab.bounding_box(stage())
  expect (box.x, box.y.round(), box.width, box.height) == (0.0, 40.0, 390.0, 384.0)
}

test "a new cloth stops whatever was under way" {
  set_time_limit(120s)
  tab = open_workshop()
  tab.click("Spiderweb")
  tab.click("Dip it in the vat")
  wait(1s)
  tab.click("New cloth")
  wait(3s)
  expect tally(tab) == "Lying flat" and is_white(color(tab, (-200.0, -200.0)))
}

test "pressing things at random breaks nothing" {
  set_time_limit(300s)
  open_workshop().run_random_steps(40)
}
