import page

// Some steps come by themselves, and mustn't take the keys from a control that's being used.
pub fn offer_focus(id: Str) {
  await next_draw()
  if not page.exists(":is(button, input, canvas):focus") { Window.focus(id) }
}
