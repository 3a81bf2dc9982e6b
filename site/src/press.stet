// What counts as a press of a control. A key or a mouse presses by its click. A browser sends no
// click for a touch that has had company, so a finger often has to count as it lifts.
import browser

// A gauge and a valve stay in place, so every tap on one counts as it lifts, even a long or wobbly
// one. A button may give way to another screen, on which a lone tap's click would then land. So it
// leaves that tap to its click.
//
// A valve also follows its pointer, since a drag can start on it, and it has close neighbors.
pub type Control = button | gauge | valve

// What made a press count.
pub type Way = key | click | lift

// Whether a second finger has come down since the screen was last untouched.
pub var is_crowded = false

pub fn note_touch(event: PointerEvent) {
  if not event.touch { return }
  touch = browser.event_of(event.handle)?.as<browser.PointerEvent>() else return
  @is_crowded = not touch.is_primary
}

// The presses that are under way on one control.
pub type Presses {
  pub readonly control: Control,
  pointers: Set<Int> = Set(),
  is_click_ignored: Bool = false,
}

pub fn Presses.new(control: Control) -> Presses { Presses { control } }

pub fn Presses.begin(edit self, event: PointerEvent) {
  if event.button == 0 { @pointers.add(event.id) }
}

pub fn Presses.has(self, event: PointerEvent) -> Bool { @pointers.has(event.id) }

pub fn Presses.abandon(edit self, event: PointerEvent) { @pointers.swap_remove(event.id) }

// This and `click` return none unless the event completes a press.
pub fn Presses.lift(edit self, event: PointerEvent, has_company: Bool) -> Way? {
  // A valve has already abandoned any press that slid too far, but is still sent its click.
  has_stayed = @has(event) and (@control == :valve or is_inside(event))
  has_left_valve = @control == :valve and not has_stayed
  counts_by_lift = event.touch and (@control != :button or has_company)
  @is_click_ignored = counts_by_lift or has_left_valve
  @abandon(event)
  if counts_by_lift and has_stayed { :lift } else { none }
}

pub fn Presses.click(self, event: PointerEvent) -> Way? {
  if event.click_count == 0 and not event.touch { return :key }

  // A tap's click may come from a finger that was on the next valve.
  is_stray = event.touch and @control == :valve
  if @is_click_ignored or is_stray { none } else { :click }
}

fn is_inside(event: PointerEvent) -> Bool {
  0.0 <= event.x <= event.width and 0.0 <= event.y <= event.height
}
