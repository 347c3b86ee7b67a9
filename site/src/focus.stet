import browser
import page

// Some steps come by themselves, and mustn't take the keys from a control that's being used.
pub fn offer_focus(id: Str) {
  await next_draw()
  if not page.exists(":is(button, input, canvas):focus") { Window.focus(id) }
}

// Moves the focus only if `from` has it, or will have when the person comes back to this window.
pub fn pass_focus(from: Str, to: Str) {
  if document.active_element?.id == from { Window.focus(to) }
}
