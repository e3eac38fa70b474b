// What's being typed in the workspace is entered before anything else acts. A click enters it, and
// then acts on what was pressed, even if that has moved. If that has gone, the click does no more.
//
// `watch_presses` sees to this for every control, so long as the views do their part:
// - Key a list of controls by what they act on. A control counts as gone only if its element is
//   removed, so one that's reused for another subject would act on that.
// - Use a `ButtonForSeen` for a control that acts on a whole list, which the text may add to.
// - Await `finish` before replacing fields for any other reason than a click.
import browser

const field_in_use = "main input:focus"
const focusable = "button, input, summary, [tabindex]"

// These need the focus as soon as they're pressed, and a click adds nothing.
const other_fields = "input:not([type=checkbox]), select"

var has_unentered_text = false
var last_entered_at = 0.0
var is_focus_kept = false

// A field that's removed while it has the focus never sends what was typed in it. A mouse moves the
// focus first, but a finger or a turn of the screen doesn't. So await this before replacing fields.
pub fn finish() {
  field = document.query_selector(field_in_use) else return
  field.blur()
  await next_draw()
}

// A press would enter the text by taking the focus, and that can move what was pressed from under
// the pointer. So the focus only moves once the click is on its way. The page is redrawn after each
// listener, and so before the click arrives.
pub fn watch_presses(page: HTMLElement) {
  page.on_input(_ => @has_unentered_text = true)
  page.on_change(change => (@has_unentered_text, @last_entered_at) = (false, change.time_stamp))
  page.on_pointerdown(press => hold_pointer(press), capture: true)
  page.on_mousedown(press => keep_focus(press), capture: true)
  page.on_click(click => pass_focus(click), capture: true)
  page.on_click(click => stop_if_gone(click), capture: true)
}

// A press on something that can be dragged, such as the outline, has entered the text before it
// gets here. What was pressed may have moved, but it gets the click if it holds the pointer.
fn hold_pointer(press: browser.PointerEvent) {
  if @last_entered_at >= press.time_stamp {
    press.target_element?.set_pointer_capture(press.pointer_id)
  }
}

fn keep_focus(press: browser.MouseEvent) {
  @is_focus_kept = @has_unentered_text
    and press.button == 0
    and document.query_selector(field_in_use) is not none
    and press.target_element?.closest(other_fields) is none
  if @is_focus_kept { press.prevent_default() }
}

fn pass_focus(click: browser.MouseEvent) {
  if not replace(edit @is_focus_kept, false) { return }
  document.query_selector(field_in_use)?.blur()
  click.target_element?.closest(focusable)?.focus(focus_visible: false, prevent_scroll: true)
}

// The path is the one that the click set out on, so it still has a button whose icon was redrawn.
fn stop_if_gone(click: browser.MouseEvent) {
  button = click.composed_path().filter_map(it => it.as<HTMLButtonElement>()).first() else return
  if not button.is_connected or button.disabled { click.stop_propagation() }
}

// Sends `shown` as it was when the button was pressed, which is before the text is entered. A click
// by the keyboard has no such press.
pub view ButtonForSeen<T: Copy + Owned>(shown: T, on.act: T, children: view(), ...button) {
  var seen: T? = none

  fn act(click: PointerEvent) {
    on.act(if click.click_count > 0 and @seen is some(seen) { seen } else { copy shown })
  }

  <button on.mousedown={@seen = shown} on.click={act(event)} ...>children()</button>
}
