import browser

// A field is saved when it's left, and not if it's removed while it has the focus. So call this
// ahead of anything that takes the editor away without moving the focus.
pub fn finish_typing() {
  if document.active_element is some(field) { field.blur() }
}
