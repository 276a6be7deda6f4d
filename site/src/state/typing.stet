import browser

// What's typed in the editor is saved when its field is left, but not if the field is removed while
// it has the focus. So call this ahead of anything that takes the editor away without a blur.
pub fn finish_typing() {
  if document.active_element is some(field) { field.blur() }
}
