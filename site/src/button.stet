// A button that a finger can tap while others are down, when a browser sends no click.

pub view Button(on.press, children: view(), ...button) {
  var was_lifted_here = false

  <button
    ...
    on.click={on.press()}
    on.pointerdown={@was_lifted_here = false}
    on.pointerup={@was_lifted_here = is_inside(event)}
    on.touchend={
      if @was_lifted_here {
        // Otherwise a lone finger's click would press it again.
        event.prevent_default()
        on.press()
      }
    }
  >
    children()
  </button>
}

fn is_inside(event: PointerEvent) -> Bool {
  0.0 <= event.x <= event.width and 0.0 <= event.y <= event.height
}
