import test_tabs { css, wait }
import ../helpers {
  Hold, begin_hold, clock, coolant, degrees, drag_across, is_aimed_at, notices_shown, press_at,
  start_flight, tap_with_second_finger, valves_to_every_crate,
}
import ../rules/point { Point }

with test_tabs

test "on a phone, each gauge names its valves, and a loss moves nothing" {
  set_time_limit(240s)
  tab = start_flight()
  tab.resize(390, 800)
  expect tab.texts(css(".cargo small"))
    == ["C", "B", "C + 5", "C + 6", "A + 1", "B + 3"].map(route => "Cooled by {route}")
  parts = css("#stage, section.panel, [role=log], .cargo li, .cargo small")
  places = tab.bounding_boxes(parts)

  tab.click("6×")
  for (time, lost) in [(25s, 2), (25s, 6)] {
    wait(time)
    expect tab.count(css(".cargo .lost")) == lost and tab.bounding_boxes(parts) == places
    figures = tab.bounding_boxes(css(".reading"))
    gauges = tab.bounding_boxes(css(".cargo li"))
    for i, name in tab.bounding_boxes(css(".cargo b")) {
      expect name.x + name.width + 4.0 < figures[i].x
      expect figures[i].x + figures[i].width <= gauges[i].x + gauges[i].width
    }
  }
}

test "each gauge shows its key, and a click anywhere on it douses its own crate" {
  set_time_limit(120s)
  tab = start_flight(valves: valves_to_every_crate)
  expect tab.texts(css(".gauge-key")) == ["Q", "W", "E", "R", "T", "Y"]
  for i, gauge in tab.bounding_boxes(css(".cargo li")) {
    share = F64(i) / 5.0
    tab.point_at(css("main"), gauge.x + share * gauge.width, gauge.y + share * gauge.height)
    tab.pointer_down()
    tab.pointer_up()
    expect degrees(tab) == List.filled_by(6, crate => if crate <= i { 8 } else { 18 })
  }

  tab.right_click("Douse Food")
  expect coolant(tab) == "3,300 left, 300 spent"
  tab.double_click("Douse Food")
  expect coolant(tab) == "3,200 left, 400 spent"
  for (key, tank) in [("enter", "3,150 left, 450 spent"), ("space", "3,100 left, 500 spent")] {
    tab.key_down(key)
    tab.key_repeat(key)
    tab.key_up(key)
    expect coolant(tab) == tank
  }
}

test "each tap douses just once, whatever else is held, and a drag goes on" {
  set_time_limit(120s)
  (tab, hold) = (start_flight(valves: valves_to_every_crate), each(Hold.all))
  begin_hold(tab, hold)
  for tank in ["3,550 left, 50 spent", "3,500 left, 100 spent"] {
    tap_with_second_finger(tab, "Douse Living")
    expect coolant(tab) == tank
  }

  if hold == :finger_drag {
    middle = tab.bounding_box(css("#stage")).width / 2.0
    tab.finger_move(css("#stage"), middle, middle / 2.0)
    wait(400ms)
    expect is_aimed_at(tab, Point { y: -2850 })
  }
}

test "two fingers on a gauge are two douses, and one that slides off or is interrupted is none" {
  set_time_limit(120s)
  tab = start_flight(valves: valves_to_every_crate)
  tab.finger_down("Douse Living", 15.0, 15.0)
  tab.finger_move("Douse Living", -60.0, 15.0)
  tab.finger_up()
  tab.finger_down("Douse Living", 15.0, 15.0)
  tab.cancel_touch()
  expect coolant(tab) == "3,600 left, 0 spent"

  for finger in [1, 2] {
    tab.finger_down("Douse Living", 60.0 * F64(finger), 15.0, finger: finger)
  }

  for finger in [1, 2] { tab.finger_up(finger: finger) }
  expect coolant(tab) == "3,500 left, 100 spent"
  tab.click("Douse Living")
  expect coolant(tab) == "3,450 left, 150 spent"
}

test "a mouse that slides off a gauge or a button presses neither" {
  tab = start_flight(valves: valves_to_every_crate)
  for control in ["Douse Living", "Pause"] {
    drag_across(tab, control, (15.0, 15.0), (-60.0, 60.0), is_touch: false)
  }

  expect coolant(tab) == "3,600 left, 0 spent" and not tab.is_visible("Resume")
}

test "on a phone, a tap douses a crate until it's lost, and neither notice moves anything" {
  set_time_limit(240s)
  tab = start_flight()
  tab.resize(390, 800)
  for button in ["Main C", "6×"] { tab.tap(button) }
  parts = css("#stage, section.panel, [role=log], .cargo li, .cargo .bar")
  places = tab.bounding_boxes(parts)

  wait(30s)
  expect clock(tab) == "6:00" and degrees(tab) == [39, 153, 40, 40, 40, 40]
  expect coolant(tab) == "2,700 left, 900 spent"
  tab.tap("Douse Living")
  expect degrees(tab) == [29, 153, 40, 40, 40, 40] and coolant(tab) == "2,650 left, 950 spent"
  expect tab.texts(css(".cabin strong")) == ["58°"]
  expect notices_shown(tab) == ["Doused"] and tab.bounding_boxes(parts) == places

  wait(5s)
  tab.tap("Douse Living")
  expect clock(tab) == "5:30" and tab.texts(css(".lost .reading"))[0] == "58/45°"
  expect coolant(tab) == "2,500 left, 1,100 spent"
  expect notices_shown(tab) == ["Too late: already lost"] and tab.bounding_boxes(parts) == places
  (gauge, words) = (tab.bounding_box("Douse Living"), tab.bounding_box(css(".refusal")))
  expect words.x + words.width < gauge.x + gauge.width
  expect words.y + words.height < gauge.y + gauge.height
}
