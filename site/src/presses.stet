// Keeps a button, or the switch, still while it's pressed.
//
// A browser takes the focus from a field as soon as a press begins elsewhere. A number that was
// typed there would take effect, the words that follow it would wrap afresh, and the button would
// move away before the press ended. So the focus moves only once the press has become a click.
import browser

task move_the_focus_at_the_click {
  document.on_mousedown(press => {
    if button_after_number(press) is not none { press.prevent_default() }
  })

  // This runs before the button's own handler, which so finds the number in effect.
  document.on_click(click => button_after_number(click)?.focus(prevent_scroll: true), capture: true)
}

// The button that's pressed, if the focus is in a field that holds a share or a valid whole number.
// Any other text moves nothing, and is left in the usual way, so that its notice says what's wrong
// with it.
fn button_after_number(press: MouseEvent) -> HTMLElement? {
  field = try document.active_element?.as<HTMLInputElement>()
  has_number = field.matches("[type=number]:valid") and field.value.to_int() is not none
  if not has_number and not field.matches(".share input") { return none }
  try press.target?.as<Element>()?.closest("button, .coin-switch")?.as<HTMLElement>()
}
