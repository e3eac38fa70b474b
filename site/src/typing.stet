// A field that's removed while it has the focus never sends what was typed in it. A mouse moves the
// focus first, but a finger or a turn of the screen doesn't.
import browser

// Enters whatever is being typed in the workspace. Await this before its fields are replaced.
pub fn finish() {
  field = document.query_selector("main input:focus") else return
  field.blur()
  await next_draw()
}
