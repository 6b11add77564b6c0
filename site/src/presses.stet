// Decides when a press elsewhere makes a figure that's being typed take effect. Every button takes
// part. Any other control or field joins in by carrying one of these attributes.
import browser

// A control that moves the estate, at the event that's named.
const moves_at_pointerdown = "[data-moves-estate-at=pointerdown]"
const moves_at_mousedown = "[data-moves-estate-at=mousedown]"

// A control that has to stay still while it's pressed.
const kept_still = "button, [data-keep-still]"

// A text field that holds a figure. One of type number needs no attribute.
const figure_field = "[data-figure]"

// A finger moves the estate without taking the focus from a field, as a mouse would have. So this
// leaves the field at the very event that moves the estate. It runs before the control's own
// handlers, which so go by the figure that the field shows.
//
// The slider moves as soon as a finger lands, at pointerdown. A finger on the chart may only be
// scrolling, which should leave the field alone, so GrowthChart waits for the mousedown that a
// browser sends after a tap.
task leave_the_field_before_the_estate_moves {
  document.on_pointerdown(press => leave_field_for(press, moves_at_pointerdown), capture: true)
  document.on_mousedown(press => leave_field_for(press, moves_at_mousedown), capture: true)
}

action leave_field_for(press: MouseEvent, control: Text) {
  overlap if running

  field = document.active_element?.as<HTMLInputElement>() else return
  if field.matches(control) or press.target?.as<Element>()?.closest(control) is none { return }
  field.blur()

  // Stet doesn't count that as the student leaving, so by itself it wouldn't refuse a claim of 0.
  _ = await field.dispatch_event(FocusEvent("focusout", bubbles: true))
}

// Keeps a button, or the switch, still while it's pressed.
//
// A browser takes the focus from a field as soon as a press begins elsewhere. A figure that was
// typed there would take effect, the words that follow it would wrap afresh, and the control would
// move away before the press ended. So the focus moves only once the press has become a click.
task move_the_focus_at_the_click {
  document.on_mousedown(press => {
    if control_to_keep_still(press) is not none { press.prevent_default() }
  })

  // This runs before the control's own handler, which so finds the figure in effect.
  document.on_click(
    click => control_to_keep_still(click)?.focus(prevent_scroll: true),
    capture: true,
  )
}

// The control that's pressed, if the focus is in a field that holds a share or a valid whole
// number. Any other text moves nothing, and is left in the usual way, so that its notice says
// what's wrong with it.
fn control_to_keep_still(press: MouseEvent) -> HTMLElement? {
  field = try document.active_element?.as<HTMLInputElement>()
  has_number = field.matches("[type=number]:valid") and field.value.to_int() is not none
  if not has_number and not field.matches(figure_field) { return none }
  try press.target?.as<Element>()?.closest(kept_still)?.as<HTMLElement>()
}
