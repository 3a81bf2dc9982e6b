import test_tabs { BrowserTab, wait }
import ../helpers { clock, is_blazing, land_untouched }
import ../rules/point { Point }

with test_tabs

// How far along the timeline a number of minutes into the flight is. Its thumb is 16 pixels wide.
fn along_timeline(tab: BrowserTab, minutes: F64) -> F64 {
  8.0 + (tab.bounding_box("Timeline").width - 16.0) * minutes / 9.0
}

test "the timeline keeps up with a mouse or a finger, and a replay plays on once it's let go" {
  set_time_limit(480s)
  tab = land_untouched()
  for button in ["Watch the flight", "Play"] { tab.click(button) }
  for is_touch in [false, true] {
    if is_touch {
      tab.finger_down("Timeline", along_timeline(tab, 5.0), 16.0)
    } else {
      tab.point_at("Timeline", along_timeline(tab, 5.0), 16.0)
      tab.pointer_down()
    }

    for (minutes, reading, is_hot) in [
      (1.0, "8:00", true), (0.0, "9:00", false), (0.1, "8:54", false),
    ] {
      x = along_timeline(tab, minutes)
      if is_touch {
        tab.finger_move("Timeline", x, 16.0)
      } else {
        tab.point_at("Timeline", x, 16.0)
      }

      wait(400ms)
      expect clock(tab) == reading and is_blazing(tab, Point {}) == is_hot
    }

    if is_touch { tab.finger_up() } else { tab.pointer_up() }
    wait(1s)
    expect clock(tab) == "8:48"
  }
}
