// What happens to an entry between being typed and being saved.
//
// Each field in entry_fields.stet saves its own entry, at Enter or when it's left. Until then, the
// browser asks before the page is closed. A press that leaves a field saves the entry first, and
// then acts on what was pressed.
import browser
import router

const controls = "button, input, label, select, [role=button], .multi-select"

// The fields that can hold an unsaved entry. A checkbox, a radio button and a slider save at once,
// and what's typed in a combobox is only a search, which is never saved.
const entry_fields = "input:not([type=checkbox], [type=radio], [type=range], [role=combobox])"

// These act as the pointer goes down, so it doesn't matter where it comes up.
const needing_no_click = "{entry_fields}, [type=range], select"

// The control that the pointer is down on, while a field is being kept.
var pressed: HTMLElement? = none

// It goes round the whole page, and hears every field, so that none has to opt in.
pub view EntryWatcher(children: view(), ...div) {
  var is_typing = false

  <div
    on.mount={watch_presses()}
    on.input={@is_typing = true}
    on.change={@is_typing = false}
    on.focusout={@is_typing = false}
    on.focusin={@is_typing = false}
    ...
  >
    <LeaveGuard is_unsaved={@is_typing}/>
    children()
  </div>
}

// It draws nothing. `EntryWatcher` takes a change to mean that the entry is saved, so a field that
// reports a change and still holds its entry back needs one of these too, as a date's does.
pub view LeaveGuard(is_unsaved: Bool) {
  task ask {
    run while is_unsaved

    await router.ask_before_leaving("Leave without saving what you typed?")
  }
}

// A browser leaves a field as the pointer goes down, and clicks only if it comes up on the same
// control. Saving can move that control in between, so the field is kept until the pointer is up.
// By then the browser has settled what the click is for, and it has yet to send it.
fn watch_presses() {
  document.on_mousedown(event => keep_field(event), capture: true)
  document.on_mouseup(_ => leave_field_for(@pressed.take() else return), capture: true)

  // A finger moves a slider with no mousedown, and without taking the focus.
  document.on_pointerdown(event => {
    if control_at(event) is some(control) and control.matches("[type=range]") {
      leave_field_for(control)
    }
  }, capture: true)
}

fn keep_field(event: MouseEvent) {
  @pressed = none
  control = control_at(event) else return
  if event.button != 0 or field_in_use() is none or control.matches(needing_no_click) { return }
  event.prevent_default()
  @pressed = control
}

fn leave_field_for(control: HTMLElement) {
  field = field_in_use() else return
  field.blur()
  control.focus(prevent_scroll: true, focus_visible: false)
}

fn field_in_use() -> HTMLElement? {
  focused = try document.active_element
  if focused.matches(entry_fields) { focused.as<HTMLElement>() } else { none }
}

fn control_at(event: Event) -> HTMLElement? {
  target = try event.target_element
  (try target.closest(controls)).as<HTMLElement>()
}
