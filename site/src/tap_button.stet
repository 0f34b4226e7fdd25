// A button that answers one finger while another is down.
import browser

fn is_lifted_from(touch: Touch, button: HTMLButtonElement) -> Bool {
  box = button.get_bounding_client_rect()
  box.left <= touch.client_x <= box.right and box.top <= touch.client_y <= box.bottom
}

// A finger makes no click while another is steering. So this acts as a finger lifts from it, and
// stops the click that a lone finger would then make.
pub view TapButton(children: view(), on.press, ...button) {
  fn heed_fingers(button: HTMLButtonElement) {
    button.on_touchend(event => {
      if not button.disabled and event.changed_touches.any(touch => is_lifted_from(touch, button)) {
        event.prevent_default()
        on.press()
      }
    })
  }

  <button class="ghost icon" on.click={on.press()} on.mount={heed_fingers(element)} ...>
    children()
  </button>
}
