import math { pi }
import test_tabs { BrowserTab, TestColor, css, wait }
import ./helpers {
  color, dip_and_lift, hint, hold, is_green, on_flat, open_calm_workshop, open_slow_workshop,
  open_workshop, percent, point_at, tally, use_tool,
}

with test_tabs

const too_thick = "That would make it too thick. Try a shorter drag, or bind it and dip it."

// The figures below depend on the pause, since the camera is still closing in on the new shape.
fn drag_long(tab: BrowserTab, tool: Str, times: Int = 1) {
  tab.click(tool)
  for _ in 0..times {
    hold(tab, (0.0, 0.0), (350.0, 0.0))
    tab.pointer_up()
    wait(1s)
  }
}

// The colors along a line through the middle of the stage.
fn cross_section(tab: BrowserTab) -> List<TestColor> {
  List.filled_by(9, i => color(tab, (F64(i - 4) * 40.0, 0.0)))
}

test "a third long scrunch is refused, and the wad keeps its white" {
  set_time_limit(120s)
  tab = open_workshop()
  drag_long(tab, "Scrunch", times: 2)
  expect tally(tab) == "2 moves, 286 layers thick" and hint(tab) != too_thick
  drag_long(tab, "Scrunch")
  expect tally(tab) == "2 moves, 286 layers thick" and hint(tab) == too_thick

  drag_long(tab, "Scrunch", times: 2)
  tab.click("Dip it in the vat")
  wait(5s)
  expect percent(tab) == 66
}

test "six long twists leave a wad that stays green inside" {
  set_time_limit(120s)
  tab = open_workshop()
  drag_long(tab, "Twist", times: 6)
  expect tally(tab) == "2 moves, 77 layers thick"
  tab.click("Dip it in the vat")
  wait(5s)
  expect percent(tab) == 77
  tab.click("Lift it out")
  wait(25s)
  expect percent(tab) == 16

  tab.click("Peek inside")
  peek = css(".peek canvas")
  size = tab.bounding_box(peek).width
  expect is_green(tab.color_at(peek, size * 0.5, size * 0.5))
}

test "a second long pinch is refused" {
  set_time_limit(120s)
  tab = open_workshop()
  drag_long(tab, "Pinch", times: 2)
  expect tally(tab) == "1 move, 22 layers thick" and hint(tab) == too_thick
}

test "Undo after a refused scrunch takes back the one before it" {
  set_time_limit(120s)
  tab = open_workshop()
  drag_long(tab, "Scrunch", times: 3)
  tab.click("Undo")
  expect tally(tab) == "1 move, 27 layers thick"
}

test "a wad that's too thick to scrunch can still be bound" {
  set_time_limit(120s)
  tab = open_workshop()
  drag_long(tab, "Scrunch", times: 3)
  drag_long(tab, "Band")
  expect tally(tab) == "3 moves, 286 layers thick"
  drag_long(tab, "Scrunch")
  expect hint(tab) == "It's bound now. Undo the bindings to shape it some more."
}

test "the cloth follows a drag only while it's thin enough" {
  set_time_limit(120s)
  tab = open_workshop()
  drag_long(tab, "Twist", times: 2)
  wait(1s)
  at_rest = cross_section(tab)

  hold(tab, (0.0, 0.0), (40.0, 0.0))
  expect cross_section(tab) != at_rest
  point_at(tab, (350.0, 0.0))
  wait(500ms)
  expect cross_section(tab) == at_rest
  point_at(tab, (40.0, 0.0))
  wait(500ms)
  expect cross_section(tab) != at_rest
  tab.pointer_up()
  expect tally(tab).starts_with("3 moves")
}

test "the cloth follows a drag only while it's wide enough, and says when it isn't" {
  set_time_limit(120s)
  tab = open_workshop()

  // The narrowest pleats make a strip that's about 40 pixels wide.
  use_tool(tab, "Pleat", (0.0, 0.0), (20.0, 0.0))
  use_tool(tab, "Fold", (20.0, 0.0), (-20.0, 0.0))
  wait(1s)
  places = List.filled_by(9, i => (F64(i - 4) * 4.0, 0.0))
  (at_rest, moves) = (places.map(at => color(tab, at)), tally(tab))
  expect moves.starts_with("2 moves")

  // A crease beyond the strip turns it over, and one down its middle would halve it.
  hold(tab, (40.0, 0.0), (-100.0, 0.0))
  expect places.map(at => color(tab, at)) != at_rest
  point_at(tab, (-40.0, 0.0))
  wait(500ms)
  expect places.map(at => color(tab, at)) == at_rest
  tab.pointer_up()
  expect hint(tab) == "That would make it too narrow. Shape it another way, or bind it and dip it."
  expect tally(tab) == moves
}

// The colors at 81 places, which are all on a twice-twisted wad.
fn face(tab: BrowserTab) -> List<TestColor> {
  List.filled_by(81, i => color(tab, (F64(i % 9 - 4) * 10.0, F64(i / 9 - 4) * 10.0)))
}

fn has_blue_hue(color: TestColor) -> Bool { color.b > color.g > color.r and color.b > color.r * 2 }

test "the face of a twisted wad is dyed in the vat, and turns blue once it's lifted" {
  set_time_limit(180s)
  tab = open_workshop()
  drag_long(tab, "Twist", times: 2)
  tab.set_frame_rate(1)
  tab.click("Dip it in the vat")
  wait(5s)

  // The wad's hollows are dark, so this asks only for the hue.
  expect face(tab).all(color => color.g > color.r and color.g * 2 > color.b * 3)
  tab.click("Lift it out")
  wait(25s)
  expect face(tab).all(has_blue_hue)
}

fn dip_and_let_drip(tab: BrowserTab) {
  tab.set_frame_rate(1)
  wait(2s)
  dip_and_lift(tab)
  wait(20s)
}

test "a wad's face is still blue when it's shaken, until it moves" {
  set_time_limit(180s)
  tab = open_calm_workshop()
  if each(true, false) { tab.click("Clouds") } else { drag_long(tab, "Twist", times: 2) }
  dip_and_let_drip(tab)

  // The first move is undone a tenth of a second after the press.
  tab.set_frame_rate(50)
  tab.click("Shake it open")
  wait(60ms)
  expect face(tab).count(has_blue_hue) * 100 / 81 >= 95
}

test "Whirlpool's face stays blue between its bands while they come off" {
  set_time_limit(180s)
  tab = open_calm_workshop()
  tab.click("Whirlpool")
  dip_and_let_drip(tab)
  tab.set_frame_rate(4)
  tab.click("Shake it open")

  // The bands leave six wedges, outside the white where they cross.
  wedges = List.filled_by(24, i => {
    (angle, radius) = (F64(i % 6) * pi / 3.0, F64(90 + i / 6 * 20))
    (radius * angle.cos(), radius * angle.sin())
  })

  for _ in 0..3 {
    wait(500ms)
    expect wedges.count(at => has_blue_hue(color(tab, at))) == 24
  }
}

test "a twist has to start on the cloth, and a 21st move is refused until one is undone" {
  set_time_limit(180s)
  tab = open_slow_workshop()
  use_tool(tab, "Twist", on_flat(-20.0, 63.5), on_flat(63.5, 63.5))
  expect hint(tab) == "Start on the cloth itself, and drag from there."
  expect tally(tab) == "Lying flat"

  for band in 0..21 {
    across = 13.5 + F64(band) * 5.0
    use_tool(tab, "Band", on_flat(across, 50.0), on_flat(across, 77.0))
  }

  expect hint(tab) == "20 moves are all that this cloth will take. Undo one, or dip it."
  expect tally(tab) == "20 moves, 1 layer thick"
  tab.click("Undo")
  expect tally(tab) == "19 moves, 1 layer thick"
  expect hint(tab) == "Drag across the cloth to tie a tight band. No dye gets under it."
}
