// What a press that ends at `x`, on a control that's 40 pixels square, counts as. The browser is
// taken to send a click afterward, which it doesn't always do.
fn counted(control: Control, is_touch: Bool, x: F64, has_company: Bool) -> List<Way> {
  var presses = Presses(control)
  event = PointerEvent { x, y: 20.0, width: 40.0, height: 40.0, touch: is_touch }
  presses.begin(event)
  lift = presses.lift(event, has_company)
  [lift, presses.click(PointerEvent { ..event, click_count: 1 })].filter_map(way => way)
}

test "a press counts once: a mouse's by its click, and a finger's as it lifts, unless it's alone on a button" {
  (control, is_touch, has_company) = (each(Control.all), each(false, true), each(false, true))
  is_left_to_click = not is_touch or (control == :button and not has_company)
  expect counted(control, is_touch, 20.0, has_company)
    == [if is_left_to_click { Way.click } else { :lift }]
}

test "a finger that lifts off the edge presses only a valve that hasn't abandoned it" {
  control = each(Control.all)
  expect counted(control, true, 41.0, true).is_empty() == (control != :valve)
}

test "a valve ignores the click of a press that it has abandoned, but not a key's" {
  var presses = Presses(:valve)
  presses.begin(PointerEvent {})
  presses.abandon(PointerEvent {})
  expect presses.lift(PointerEvent {}, false) is none
  expect presses.click(PointerEvent { click_count: 1 }) is none
  expect presses.click(PointerEvent {}) == Way.key
}

test "only a valve ignores the click of a finger that was never on it" {
  control = each(Control.all)
  stray = PointerEvent { touch: true, click_count: 1 }
  expect (Presses(control).click(stray) is none) == (control == :valve)
}
