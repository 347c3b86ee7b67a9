import test_tabs { BrowserTab, TestColor, css, wait }
import ./helpers {
  color, drag_long, hint, hold, is_green, on_flat, open_slow_workshop, open_workshop, percent,
  point_at, tally, use_tool,
}

with test_tabs

const too_thick = "That would make it too thick. Try a shorter drag, or bind it and dip it."

// The colors along a line through the middle of the stage.
fn cross_section(tab: BrowserTab) -> List<TestColor> {
  List.filled_by(9, i => color(tab, (F64(i - 4) * 40.0, 0.0)))
}

test "a third long scrunch is refused, and the wad keeps its white" {
  set_time_limit(120s)
  tab = open_workshop()
  drag_long(tab, "Scrunch", times: 2)
  expect tally(tab) == "2 moves, 286 layers thick" and hint(tab) != too_thick
  drag_long(tab, "Scrunch")
  expect tally(tab) == "2 moves, 286 layers thick" and hint(tab) == too_thick

  drag_long(tab, "Scrunch", times: 2)
  tab.click("Dip it in the vat")
  wait(5s)
  expect percent(tab) == 66
}

test "six long twists leave a wad that stays green inside" {
  set_time_limit(120s)
  tab = open_workshop()
  drag_long(tab, "Twist", times: 6)
  expect tally(tab) == "2 moves, 77 layers thick"
  tab.click("Dip it in the vat")
  wait(5s)
  expect percent(tab) == 77
  tab.click("Lift it out")
  wait(25s)
  expect percent(tab) == 16

  tab.click("Peek inside")
  peek = css(".peek canvas")
  size = tab.bounding_box(peek).width
  expect is_green(tab.color_at(peek, size * 0.5, size * 0.5))
}

test "a second long pinch is refused" {
  set_time_limit(120s)
  tab = open_workshop()
  drag_long(tab, "Pinch", times: 2)
  expect tally(tab) == "1 move, 22 layers thick" and hint(tab) == too_thick
}

test "Undo after a refused scrunch takes back the one before it" {
  set_time_limit(120s)
  tab = open_workshop()
  drag_long(tab, "Scrunch", times: 3)
  tab.click("Undo")
  expect tally(tab) == "1 move, 27 layers thick"
}

test "a wad that's too thick to scrunch can still be bound" {
  set_time_limit(120s)
  tab = open_workshop()
  drag_long(tab, "Scrunch", times: 3)
  drag_long(tab, "Band")
  expect tally(tab) == "3 moves, 286 layers thick"
  drag_long(tab, "Scrunch")
  expect hint(tab) == "It's bound now. Undo the bindings to shape it some more."
}

test "the cloth follows a drag only while it's thin enough" {
  set_time_limit(120s)
  tab = open_workshop()
  drag_long(tab, "Twist", times: 2)
  wait(1s)
  at_rest = cross_section(tab)

  hold(tab, (0.0, 0.0), (40.0, 0.0))
  expect cross_section(tab) != at_rest
  point_at(tab, (350.0, 0.0))
  wait(500ms)
  expect cross_section(tab) == at_rest
  point_at(tab, (40.0, 0.0))
  wait(500ms)
  expect cross_section(tab) != at_rest
  tab.pointer_up()
  expect tally(tab).starts_with("3 moves")
}

test "the cloth follows a drag only while it's wide enough, and says when it isn't" {
  set_time_limit(120s)
  tab = open_workshop()

  // The narrowest pleats make a strip that's about 40 pixels wide.
  use_tool(tab, "Pleat", (0.0, 0.0), (20.0, 0.0))
  use_tool(tab, "Fold", (20.0, 0.0), (-20.0, 0.0))
  wait(1s)
  places = List.filled_by(9, i => (F64(i - 4) * 4.0, 0.0))
  (at_rest, moves) = (places.map(at => color(tab, at)), tally(tab))
  expect moves.starts_with("2 moves")

  // A crease beyond the strip turns it over, and one down its middle would halve it.
  hold(tab, (40.0, 0.0), (-100.0, 0.0))
  expect places.map(at => color(tab, at)) != at_rest
  point_at(tab, (-40.0, 0.0))
  wait(500ms)
  expect places.map(at => color(tab, at)) == at_rest
  tab.pointer_up()
  expect hint(tab) == "That would make it too narrow. Shape it another way, or bind it and dip it."
  expect tally(tab) == moves
}

test "a twist has to start on the cloth, and a 21st move is refused until one is undone" {
  set_time_limit(180s)
  tab = open_slow_workshop()
  use_tool(tab, "Twist", on_flat(-20.0, 63.5), on_flat(63.5, 63.5))
  expect hint(tab) == "Start on the cloth itself, and drag from there."
  expect tally(tab) == "Lying flat"

  for band in 0..21 {
    across = 13.5 + F64(band) * 5.0
    use_tool(tab, "Band", on_flat(across, 50.0), on_flat(across, 77.0))
  }

  expect hint(tab) == "20 moves are all that this cloth will take. Undo one, or dip it."
  expect tally(tab) == "20 moves, 1 layer thick"
  tab.click("Undo")
  expect tally(tab) == "19 moves, 1 layer thick"
  expect hint(tab) == "Drag across the cloth to tie a tight band. No dye gets under it."
}
