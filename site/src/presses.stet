// Decides when a press elsewhere makes a figure that's being typed take effect.
import browser

// A finger moves the estate without taking the focus from a field, as a mouse would have. This runs
// before the control's own handlers, which so go by the figure that the field shows.
task leave_the_field_before_the_estate_moves {
  document.on_pointerdown(press => leave_field_for(press, ".scale input"), capture: true)
  document.on_mousedown(press => leave_field_for(press, ".growth"), capture: true)
}

action leave_field_for(press: MouseEvent, control: Text) {
  overlap if running

  field = document.active_element?.as<HTMLInputElement>() else return
  if field.matches(control) or press.target?.as<Element>()?.closest(control) is none { return }
  field.blur()

  // Stet doesn't count that as the student leaving, so by itself it wouldn't refuse a claim of 0.
  _ = await field.dispatch_event(FocusEvent("focusout", bubbles: true))
}

// Keeps a button, or the switch, still while it's pressed.
//
// A browser takes the focus from a field as soon as a press begins elsewhere. A number that was
// typed there would take effect, the words that follow it would wrap afresh, and the button would
// move away before the press ended. So the focus moves only once the press has become a click.
task move_the_focus_at_the_click {
  document.on_mousedown(press => {
    if button_after_number(press) is not none { press.prevent_default() }
  })

  // This runs before the button's own handler, which so finds the number in effect.
  document.on_click(click => button_after_number(click)?.focus(prevent_scroll: true), capture: true)
}

// The button that's pressed, if the focus is in a field that holds a share or a valid whole number.
// Any other text moves nothing, and is left in the usual way, so that its notice says what's wrong
// with it.
fn button_after_number(press: MouseEvent) -> HTMLElement? {
  field = try document.active_element?.as<HTMLInputElement>()
  has_number = field.matches("[type=number]:valid") and field.value.to_int() is not none
  if not has_number and not field.matches(".share input") { return none }
  try press.target?.as<Element>()?.closest("button, .coin-switch")?.as<HTMLElement>()
}
