import test_tabs { BrowserTab, css, open_blank_tab, role, wait }
import ../helpers { clock, fly_to_the_end, is_blazing, land_untouched }
import ../rules/point { Point }

with test_tabs

// How far along the timeline a number of minutes into the flight is. Its thumb is 16 pixels wide.
fn along_timeline(tab: BrowserTab, minutes: F64) -> F64 {
  8.0 + (tab.bounding_box("Timeline").width - 16.0) * minutes / 9.0
}

test "the timeline keeps up with a mouse or a finger, and a replay plays on once it's let go" {
  set_time_limit(480s)
  tab = land_untouched()
  for button in ["Watch the flight", "Play"] { tab.click(button) }
  for is_touch in [false, true] {
    if is_touch {
      tab.finger_down("Timeline", along_timeline(tab, 5.0), 16.0)
    } else {
      tab.point_at("Timeline", along_timeline(tab, 5.0), 16.0)
      tab.pointer_down()
    }

    for (minutes, reading, is_hot) in [
      (1.0, "8:00", true), (0.0, "9:00", false), (0.1, "8:54", false),
    ] {
      x = along_timeline(tab, minutes)
      if is_touch {
        tab.finger_move("Timeline", x, 16.0)
      } else {
        tab.point_at("Timeline", x, 16.0)
      }

      wait(400ms)
      expect clock(tab) == reading and is_blazing(tab, Point {}) == is_hot
    }

    // It has strayed off the timeline by the time that it's let go.
    if is_touch {
      tab.finger_move("Timeline", along_timeline(tab, 0.1), -200.0)
      tab.finger_up()
    } else {
      tab.point_at("Timeline", along_timeline(tab, 0.1), -200.0)
      tab.pointer_up()
    }

    wait(1s)
    expect clock(tab) == "8:48"
  }
}

test "choosing a mark stops the replay just after its tick, and names it" {
  set_time_limit(480s)
  tab = land_untouched()
  tab.click("Watch the flight")
  expect tab.texts(css(".marks b")).join(" ")
    == "7:58 7:09 7:01 6:45 6:37 5:49 5:35 5:15 4:56 4:55 3:32 2:38"
  tab.resize(390, 800)
  for (mark, reading) in [
    ("First hole at 7:09", "7:09"),
    ("Living lost at 7:01 to heat through its tiles", "7:01"),
  ] {
    tab.tap("Play")
    tab.tap(mark)
    wait(1s)
    expect clock(tab) == reading and tab.texts(role(:status)) == [mark]
  }

  expect tab.texts(css(".lost .reading")) == ["46/45°"]
  for key in ["shift+left", "left"] {
    tab.tap("Living lost at 7:01 to heat through its tiles")
    tab.press(key)
    expect tab.count(css(".lost")) == 0
    expect tab.texts(role(:status)) == ["Choose a mark to see what went wrong."]
  }
}

test "a phone has room for the most marks that a flight can have, by finger and by keyboard" {
  set_time_limit(480s)
  tab = open_blank_tab()
  tab.add_touch_screen()
  tab.visit("/?flight=7")
  tab.set_frame_rate(5)
  tab.click(css(".mission", showing: "Mars Express"))
  tab.click("Begin reentry")
  for key in ["a", "b", "c", "0"] { tab.press(key) }
  fly_to_the_end(tab)
  tab.resize(390, 800)
  for button in ["Skip", "Watch the flight"] { tab.tap(button) }
  boxes = tab.bounding_boxes(css(".marks button"))
  expect boxes.size == 13 + 6 + 2
  var names = List<Text>()
  for box in boxes {
    expect box.width >= 24.0
      and box.height >= 30.0
      and boxes.count(other => other.overlaps(box)) == 1
    tab.finger_down(css("main"), box.x + box.width / 2.0, box.y + box.height / 2.0)
    tab.finger_up()
    expect tab.bounding_box(css(".marks [aria-pressed=true]")) == box
    expect tab.bounding_box(css("main")).height == 800.0
      and not tab.overflows_horizontally(css(".screen"))
    names.append(tab.texts(role(:status)))
  }

  tab.focus("Timeline")
  for name in names {
    for key in ["tab", "enter"] { tab.press(key) }
    expect tab.texts(role(:status)) == [name]
  }
}

// On a phone, the second click lands on a crate, or outside the pause dialog.
test "a double click that leaves the replay neither opens a crate nor resumes the flight" {
  set_time_limit(480s)
  tab = land_untouched()
  tab.resize(390, 800)
  for button in ["Back to the deck", "Take over here"] {
    tab.click("Watch the flight")
    tab.double_click(button)
    wait(1s)
    expect tab.count(css(".fate")) == 0
  }

  expect tab.is_visible("Resume")
}

test "in a replay, no valve reaches a crate's marker" {
  set_time_limit(480s)
  tab = land_untouched()
  tab.click("Watch the flight")
  for (width, height) in [(390, 800), (844, 390), (1280, 800)] {
    tab.resize(width, height)
    markers = tab.bounding_boxes(css("#stage .marker"))
    valves = tab.bounding_boxes(css("#stage .valve"))
    expect markers.size == 6 and valves.size == 9
    for valve in valves {
      radius = valve.width / 2.0
      (x, y) = (valve.x + radius, valve.y + radius)
      for marker in markers {
        nearest_x = x.clamp(marker.x, marker.x + marker.width)
        nearest_y = y.clamp(marker.y, marker.y + marker.height)
        expect (nearest_x - x).hypot(nearest_y - y) >= radius
      }
    }
  }
}
