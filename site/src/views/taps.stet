// A browser sends a finger's click to whatever is there once it has lifted. By then the tap itself,
// the postmaster or another tab may have put a button under it, which it mustn't press.
import browser

// The button, if any, that a finger came down on.
type Press = none_by_finger | by_finger(HTMLElement?)

var press = Press.none_by_finger

pub fn guard_buttons(page: HTMLElement) {
  page.on_pointerdown(
    event => @press = if event.pointer_type == "mouse" {
      :none_by_finger
    } else {
      :by_finger(button_of(event))
    },
    capture: true,
  )

  // The first of these would move the focus.
  page.on_mousedown(event => stop_if_stray(event), capture: true)
  page.on_click(event => {
    stop_if_stray(event)
    @press = :none_by_finger
  }, capture: true)
}

fn stop_if_stray(event: MouseEvent) {
  (:by_finger(touched), some(button)) = (copy @press, button_of(event)) else return

  // A click that's made by a key has a count of 0.
  if event.detail > 0 and not button.is_same_node(touched) {
    event.prevent_default()
    event.stop_immediate_propagation()
  }
}

fn button_of(event: Event) -> HTMLElement? { event.target?.as<Element>()?.closest("button") }
