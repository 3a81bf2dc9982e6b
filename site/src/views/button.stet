// A button that takes a tap whatever another finger is doing, which a bare <button> doesn't. A
// browser sends no click for a touch that has had company, so such a tap counts as its finger
// lifts.
import browser
import ../steering

// Whether a second finger has come down since the screen was last untouched.
var is_crowded = false

pub fn note_touch(event: PointerEvent) {
  if not event.touch { return }
  touch = browser.event_of(event.handle)?.as<browser.PointerEvent>() else return
  @is_crowded = not touch.is_primary
}

// A lone tap is left to its click, which would otherwise land on whatever the press had brought up.
// A button that stays in place can say `takes_any_lift`, and then a long or wobbly tap counts too.
pub view Button(on.press: PointerEvent, takes_any_lift: Bool = false, children: view(), ...button) {
  var fingers = Set<Int>()
  var is_click_ignored = false

  fn end_press(event: PointerEvent) {
    is_inside = 0.0 <= event.x <= event.width and 0.0 <= event.y <= event.height
    is_tap = @fingers.has(event.id) and is_inside
    @fingers.swap_remove(event.id)
    @is_click_ignored = event.touch and (takes_any_lift or @is_crowded)
    if is_tap and @is_click_ignored {
      // The press may start the clock, and it would then be too late to note this.
      steering.note_lift(event)
      on.press(event)
    }
  }

  fn click(event: PointerEvent) {
    is_by_keyboard = event.click_count == 0
    if is_by_keyboard or not @is_click_ignored { on.press(event) }
  }

  <button
    ...
    on.pointerdown={if event.touch { @fingers.add(event.id) }}
    on.pointerup={end_press(event)}
    on.pointercancel={@fingers.swap_remove(event.id)}
    on.click={click(event)}
  >
    children()
  </button>
}
