import test_tabs { BrowserTab, css, wait }
import ./helpers { color, open_slow_workshop, percent_under, tally, use_tool }

with test_tabs

const question = "Undo your tying?"

// Folds the cloth roughly in half, across and down by turns.
fn fold_by_hand(tab: BrowserTab, times: Int) {
  for i in 0..times {
    (x, y) = if i % 2 == 0 { (150.0, 0.0) } else { (0.0, 150.0) }
    use_tool(tab, "Fold", (-x, -y), (x, y))
  }
}

test "a sample asks before it replaces three folds, and Cancel keeps each of them" {
  set_time_limit(120s)
  tab = open_slow_workshop()
  fold_by_hand(tab, 3)
  tab.click("Stars")
  expect tab.is_visible(question)
  tab.click("Cancel")
  wait(2s)
  for left in ["3 moves, 8 layers thick", "2 moves, 4 layers thick", "1 move, 2 layers thick"] {
    expect tally(tab) == left
    tab.click("Undo")
  }

  expect tally(tab) == "Lying flat"
}

fn expect_moons_unasked(tab: BrowserTab) {
  tab.click("Moons")
  expect not tab.is_visible(question)
  wait(2s)
  expect tally(tab) == "3 moves, 9 layers thick"
}

test "Untie it goes ahead, and the sample's own moves don't count" {
  set_time_limit(120s)
  tab = open_slow_workshop()
  fold_by_hand(tab, 3)
  tab.click("Stars")
  tab.click("Untie it")
  wait(2s)
  expect tally(tab) == "3 moves, 32 layers thick"
  expect_moons_unasked(tab)

  tab.click("Stars")
  wait(4s)
  use_tool(tab, "Band", (0.0, 0.0), (0.0, 90.0))
  expect tally(tab) == "4 moves, 32 layers thick"
  expect_moons_unasked(tab)
}

test "nothing is asked about two folds, even if a third was undone" {
  set_time_limit(120s)
  tab = open_slow_workshop()
  folds = each(2, 3)
  fold_by_hand(tab, folds)
  if folds == 3 { tab.click("Undo") }
  expect_moons_unasked(tab)
}

test "nothing is asked about two folds and a waterline, which the sample removes" {
  set_time_limit(120s)
  tab = open_slow_workshop()
  fold_by_hand(tab, 2)
  use_tool(tab, "Waterline", (0.0, 200.0), (0.0, 100.0))
  expect percent_under(tab) is not none
  expect_moons_unasked(tab)
  expect percent_under(tab) is none
}

// Leaves a dyed cloth on the shelf, and a new one on the table with three folds in it.
fn shelve_one_and_fold_another() -> BrowserTab {
  tab = open_slow_workshop()
  tab.click("Dip it in the vat")
  wait(1s)
  tab.click("New cloth")
  fold_by_hand(tab, 3)
  tab
}

// This finds the buttons on the page, so it also tries any that's added.
test "no button but Undo or the vat's changes a tying by hand, unless it's told to go ahead" {
  set_time_limit(180s)
  tab = shelve_one_and_fold_another()
  wait(8s)
  places = List.filled_by(5, i => (F64(i - 2) * 130.0, 0.0))
  picture = places.map(at => color(tab, at))
  is_by_escape = each(false, true)
  buttons = tab.texts(css("button"))
    .filter(button => button is not ("Undo" | "Dip it in the vat" | "Shelf (1)"))

  var questions = 0
  for button in buttons + ["Shelf (1)", "Dye it again"] {
    tab.click(button)
    if tab.is_visible(question) {
      questions += 1
      tab.press("ctrl+z")
      if is_by_escape { tab.press("escape") } else { tab.click("Cancel") }
      expect tab.is_focused(button)
    }

    wait(1s)
    expect tally(tab) == "3 moves, 8 layers thick" and places.map(at => color(tab, at)) == picture
  }

  expect questions == 10
}

test "Untie it goes ahead with a new cloth, or with one from the shelf" {
  set_time_limit(120s)
  tab = shelve_one_and_fold_another()
  is_new = each(true, false)
  if not is_new { tab.click("Shelf (1)") }
  tab.click(if is_new { "New cloth" } else { "Dye it again" })
  tab.click("Untie it")
  expect tally(tab) == "Lying flat" and tab.count(css("dialog")) == 0
  tab.click("Dip it in the vat")
  expect tally(tab) == "Dip {if is_new { 1 } else { 2 }}, 0 squeezes"
}

test "nothing is asked for the cloth that's already out, or once it has left the table" {
  set_time_limit(120s)
  tab = open_slow_workshop()
  for button in ["Dip it in the vat", "New cloth", "Shelf (1)", "Dye it again"] {
    tab.click(button)
  }

  fold_by_hand(tab, 3)
  for button in ["Shelf (1)", "Dye it again"] { tab.click(button) }
  expect tab.count(css("dialog")) == 0 and tally(tab) == "3 moves, 8 layers thick"
  for button in ["Dip it in the vat", "New cloth"] { tab.click(button) }
  expect tab.count(css("dialog")) == 0 and tally(tab) == "Lying flat"
}
