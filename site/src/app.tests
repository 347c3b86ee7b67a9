import test_tabs { BoundingBox, BrowserTab, css, wait }
import ./helpers {
  color, dip_and_lift, dips_on_shelf, follow, is_white, marked_shades, open_slow_workshop,
  open_workshop, percent, press_in_turn, stage, tally,
}

with test_tabs

fn heading(tab: BrowserTab) -> Text { tab.texts(css(".panel h2"))[0] }

// A reader may well leave the cloth in the vat for longer than five seconds.
test "README.md's first cloth goes as it's shown" {
  set_time_limit(180s)
  tab = open_slow_workshop()
  follow(tab, "Moons")
  expect tally(tab) == "3 moves, 9 layers thick"
  tab.click("Dip it in the vat")
  expect heading(tab) == "In the vat" and tally(tab) == "Dip 1, 0 squeezes"
  wait(each(5s, 30s))
  tab.click("Lift it out")
  expect heading(tab) == "Dripping"
  tab.click("Skip the wait")
  expect percent(tab) == 53

  for button in ["Shake it open", "Skip the wait"] { tab.click(button) }
  expect heading(tab) == "Indigo" and percent(tab) == 100 and tally(tab) == "After 1 dip"
  expect marked_shades(tab) == ["Hanada"] and dips_on_shelf(tab) == ["1 dip"]
}

test "on a phone, the cloth and the next step are both in view" {
  set_time_limit(120s)
  tab = open_workshop()
  for (width, height) in [(360, 640), (740, 360)] {
    tab.resize(width, height)
    expect not tab.overflows_horizontally(css("html"))
      and not tab.overflows_horizontally(css(".panel"))
    for target in [stage(), "Dip it in the vat"] {
      box = tab.bounding_box(target)
      expect box.y >= 0.0 and box.y + box.height <= F64(height)
    }
  }
}

test "in a small, wide window, the pointer can take a cloth all the way to the shelf" {
  set_time_limit(300s)
  (width, height) = each((320, 256), (360, 340), (390, 380), (480, 320))
  tab = open_slow_workshop()
  tab.resize(width, height)
  wait(1s)
  box = tab.bounding_box(stage())
  expect box.width >= 150.0 and box.height >= 150.0 and not tab.overflows_horizontally(css("html"))

  tab.click("Fold")
  reach = min(box.width, box.height) * 250.0 / 760.0
  tab.point_at(stage(), box.width / 2.0 - reach, box.height / 2.0)
  tab.pointer_down()
  tab.point_at(stage(), box.width / 2.0 + reach, box.height / 2.0)
  tab.pointer_up()
  expect tally(tab) == "1 move, 2 layers thick"
  dip_and_lift(tab)
  for button in ["Shake it open", "Skip the wait"] { tab.click(button) }
  expect tab.is_visible("Indigo") and dips_on_shelf(tab) == ["1 dip"]
}

// Hovering scrolls to a target, and fails if something else is over it.
fn expect_reachable(tab: BrowserTab, targets: [Text]) {
  for target in targets { tab.hover(target) }
  for box in ["html", ".panel", "dialog"] {
    expect tab.count(css(box)) == 0 or not tab.overflows_horizontally(css(box))
  }
}

// The pointer goes through the hint and the keys' help, so these go by where they're drawn.
fn expect_clear_stage(tab: BrowserTab) {
  tab.press_in(stage(), "escape")
  canvas = tab.bounding_box(stage())
  expect canvas.width >= 150.0 and canvas.height >= 150.0

  (x, y) = (canvas.x + canvas.width / 2.0, canvas.y + canvas.height / 2.0)
  var taken = tab.bounding_boxes(css("h1, .panel"))
  taken.push(BoundingBox { x: x - 4.0, y: y - 4.0, width: 8.0, height: 8.0 })
  for box in tab.bounding_boxes(css(".cloth-buttons button, .hint, #key-help")) {
    expect not taken.any(other => other.overlaps(box))
    taken.push(box)
  }
}

// These are the smallest windows, and those on each side of the limits in site/style.css.
const window_sizes = [
  (320, 256), (320, 320), (320, 400), (320, 401), (320, 568), (320, 1000), (402, 401), (559, 256),
  (559, 401), (559, 558), (560, 256), (560, 513), (608, 256), (672, 513), (673, 256), (673, 513),
  (736, 737), (737, 738), (1920, 256),
]

type PageLayout = roomy | compact | stacked

fn layout_of(tab: BrowserTab) -> PageLayout {
  if tab.bounding_box(css(".panel")).x == 0.0 { return :stacked }
  if tab.is_visible(css(".workshop > header p")) { :roomy } else { :compact }
}

test "each window gets the layout that the style sheet says, on both sides of each limit" {
  set_time_limit(120s)
  tab = open_slow_workshop()
  for (width, height, layout, rows_of_samples) in [
    (673, 513, PageLayout.roomy, 2),
    (737, 738, PageLayout.roomy, 2),
    (736, 735, PageLayout.roomy, 2),
    (673, 512, PageLayout.compact, 2),
    (672, 513, PageLayout.compact, 2),
    (560, 559, PageLayout.compact, 2),
    (560, 560, PageLayout.stacked, 1),
    (559, 256, PageLayout.stacked, 1),
    (736, 736, PageLayout.stacked, 1),
    (352, 568, PageLayout.stacked, 1),
    (351, 568, PageLayout.stacked, 2),
  ] {
    tab.resize(width, height)
    rows = Set.of(tab.bounding_boxes(css(".sample")).map(box => box.y.to_int_clamped())).size
    expect (width, height, layout_of(tab), rows) == (width, height, layout, rows_of_samples)
  }
}

test "in any window, at any step, the cloth's middle, the title and every control are uncovered" {
  set_time_limit(400s)
  buttons = each<List<Text>>(
    ["Scrunch"],
    ["Dip it in the vat", "Peek inside"],
    ["Dip it in the vat", "Peek inside", "Lift it out"],
    ["Dip it in the vat", "Lift it out", "Shake it open"],
  )

  tab = open_slow_workshop()
  follow(tab, "Dawn")
  press_in_turn(tab, buttons)
  for (width, height) in window_sizes {
    tab.resize(width, height)
    expect_clear_stage(tab)
    expect_reachable(tab, [css("h1"), stage()] + tab.texts(css("button, label")))
  }
}

test "in any window, the shelf's controls and a question's are uncovered" {
  set_time_limit(300s)
  tab = open_slow_workshop()
  dip_and_lift(tab)
  tab.click("Shelf (1)")
  for (width, height) in window_sizes {
    tab.resize(width, height)
    expect_reachable(tab, ["Close", "Dye it again", "Save a picture"])
    tab.click("Throw it away")
    expect_reachable(tab, ["Throw away"])
    tab.click("Cancel")
  }
}

test "on a laptop and on a phone, the canvas has exactly this place and size" {
  set_time_limit(120s)
  tab = open_slow_workshop()
  expect tab.bounding_box(stage()) == BoundingBox { x: 0.0, y: 0.0, width: 800.0, height: 760.0 }
  tab.resize(390, 800)
  box = tab.bounding_box(stage())
  expect (box.x, box.y.round(), box.width, box.height) == (0.0, 40.0, 390.0, 384.0)
}

test "a new cloth stops whatever was under way" {
  set_time_limit(120s)
  tab = open_workshop()
  tab.click("Spiderweb")
  tab.click("Dip it in the vat")
  wait(1s)
  tab.click("New cloth")
  wait(3s)
  expect tally(tab) == "Lying flat" and is_white(color(tab, (-200.0, -200.0)))
}

test "pressing things at random breaks nothing" {
  set_time_limit(300s)
  open_workshop().run_random_steps(40)
}
