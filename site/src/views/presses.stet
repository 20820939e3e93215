// Makes the press that leaves a field save its entry first, and then act on what was pressed.
//
// A browser leaves a field as the pointer goes down, and clicks only if it comes up on the same
// control. Saving can move that control in between, so the field is kept until the pointer is up.
// By then the browser has settled what the click is for, and it has yet to send it.
import browser

const controls = "button, input, label, select, [role=button], .multi-select"
const entry_fields = "input:not([type=checkbox], [type=radio], [type=range], [role=combobox])"

// These act as the pointer goes down, so it doesn't matter where it comes up.
const needing_no_click = "{entry_fields}, [type=range], select"

// The control that the pointer is down on, while a field is being kept.
var pressed: HTMLElement? = none

pub fn watch_presses() {
  document.on_mousedown(event => keep_field(event), capture: true)
  document.on_mouseup(_ => leave_field_for(@pressed.take() else return), capture: true)

  // A finger moves a slider with no mousedown, and without taking the focus.
  document.on_pointerdown(event => {
    if control_at(event) is some(control) and control.matches("[type=range]") {
      leave_field_for(control)
    }
  }, capture: true)
}

fn keep_field(event: MouseEvent) {
  @pressed = none
  control = control_at(event) else return
  if event.button != 0 or field_in_use() is none or control.matches(needing_no_click) { return }
  event.prevent_default()
  @pressed = control
}

fn leave_field_for(control: HTMLElement) {
  field = field_in_use() else return
  field.blur()
  control.focus(prevent_scroll: true, focus_visible: false)
}

fn field_in_use() -> HTMLElement? {
  focused = try document.active_element
  if focused.matches(entry_fields) { focused.as<HTMLElement>() } else { none }
}

fn control_at(event: Event) -> HTMLElement? {
  target = try event.target_element
  (try target.closest(controls)).as<HTMLElement>()
}
