import test_tabs { BoundingBox, BrowserTab, css, open_tab, wait }
import ./helpers {
  Hold, begin_hold, drag_across, in_window, is_aimed_at, is_blazing, open_valves, point_at,
  press_at, start_flight,
}

with test_tabs

test "a drag moves the heat, which stays when the button is let go" {
  set_time_limit(120s)
  tab = start_flight()
  point_at(tab, Point {})
  tab.pointer_down()
  point_at(tab, Point { x: -3000 })
  tab.pointer_up()
  point_at(tab, Point { x: 3500 })
  wait(20s)
  expect is_aimed_at(tab, Point { x: -3000 })
  expect is_blazing(tab, Point { x: -3000 }) and not is_blazing(tab, Point {})
}

test "on a phone, the fire can be dragged from where it starts" {
  set_time_limit(120s)
  (tab, (width, height)) = (start_flight(), each((375, 667), (360, 640), (844, 390)))
  tab.resize(width, height)
  expect tab.is_visible("Drag the fire around")
  middle = tab.bounding_box(css("#stage")).width / 2.0
  drag_across(tab, css("#stage"), (middle, middle), (middle, middle / 2.0), is_touch: true)
  wait(400ms)
  expect is_aimed_at(tab, Point { y: -2850 })
  expect not tab.is_visible("Drag the fire around") and open_valves(tab).is_empty()
}

test "a mouse can drag the fire from just beside a valve" {
  tab = start_flight()
  drag_across(tab, css("main"), (675.0, 395.0), (720.0, 250.0), is_touch: false)
  wait(400ms)
  expect is_aimed_at(tab, Point { x: 1382, y: -3351 })
  expect not tab.is_visible("Drag the fire around") and open_valves(tab).is_empty()
}

// Each drag ends across the shield from the one before, so that an old aim can't pass for its own.
fn expect_each_drag_steers(tab: BrowserTab, starts: [(F64, F64)], is_touch: Bool) {
  for i, start in starts {
    aim = Point { y: if i % 2 == 0 { -4400 } else { 4400 } }
    drag_across(tab, css("main"), start, in_window(tab, aim), is_touch: is_touch)
    wait(200ms)
    expect is_aimed_at(tab, aim) and open_valves(tab).is_empty()
  }
}

// A place in a box, given as shares of its width and height.
fn place_in(box: BoundingBox, across: F64, down: F64) -> (F64, F64) {
  (box.x + across * box.width, box.y + down * box.height)
}

test "a drag steers and turns no valve, whatever it starts on or beside" {
  set_time_limit(240s)
  (tab, (width, height, is_touch)) = (start_flight(), each((360, 640, true), (900, 520, false)))
  tab.resize(width, height)
  var starts = List<(F64, F64)>()
  for box in tab.bounding_boxes(css("#stage > *")) {
    for (across, down) in [(0.5, 0.5), (0.08, 0.08), (0.92, 0.92)] {
      starts.push(place_in(box, across, down))
    }
  }

  expect_each_drag_steers(tab, starts, is_touch)
}

test "a drag steers and turns no valve, whatever else is held" {
  set_time_limit(240s)
  (tab, hold) = (start_flight(), each(Hold.all))
  tab.resize(900, 600)
  begin_hold(tab, hold)
  starts =
    [css("#stage"), "Main B", "Branch 2"].map(part => place_in(tab.bounding_box(part), 0.5, 0.5))
  expect_each_drag_steers(tab, starts, true)
}

test "a drag off the shield aims at its edge" {
  tab = start_flight()
  point_at(tab, Point {})
  tab.pointer_down()
  point_at(tab, Point { x: 9000 })
  wait(1s)
  expect is_aimed_at(tab, Point { x: 4800 })
}

test "a finger can steer again after its touch is interrupted" {
  tab = start_flight()
  middle = tab.bounding_box(css("#stage")).width / 2.0
  tab.finger_down(css("#stage"), middle, middle)
  tab.cancel_touch()
  tab.finger_down(css("#stage"), middle, middle, finger: 2)
  tab.finger_move(css("#stage"), middle, middle / 2.0, finger: 2)
  wait(1s)
  expect is_aimed_at(tab, Point { y: -2850 })
}

test "a drag goes on after another finger has missed a valve" {
  tab = start_flight()
  middle = tab.bounding_box(css("#stage")).width / 2.0
  tab.finger_down(css("#stage"), middle, middle)
  tab.finger_down(css("#stage"), middle + 100.0, middle, finger: 2)
  tab.finger_up(finger: 2)
  tab.finger_move(css("#stage"), middle, middle / 2.0)
  wait(1s)
  expect is_aimed_at(tab, Point { y: -2850 })
}

test "when one of two drags ends, the other steers" {
  set_time_limit(120s)
  (tab, hold) = (start_flight(), each(Hold.finger_drag, :drag_from_valve, :mouse_drag))
  middle = tab.bounding_box(css("#stage")).width / 2.0
  begin_hold(tab, hold)
  tab.finger_down(css("#stage"), middle + 100.0, middle, finger: 2)
  is_first_let_go = each(true, false)
  if is_first_let_go {
    if hold == :mouse_drag { tab.pointer_up() } else { tab.finger_up() }
    tab.finger_move(css("#stage"), middle, middle / 2.0, finger: 2)
  } else {
    tab.finger_up(finger: 2)
    if hold == :mouse_drag {
      tab.point_at(css("#stage"), middle, middle / 2.0)
    } else {
      tab.finger_move(css("#stage"), middle, middle / 2.0)
    }
  }

  wait(400ms)
  expect is_aimed_at(tab, Point { y: -2850 })
}

test "a tap on an arrow key nudges the aim, and holding it goes on to the edge" {
  tab = start_flight()
  tab.press("down")
  wait(2s)
  expect is_aimed_at(tab, Point { y: 400 })
  tab.key_down("up")
  wait(5s)
  expect is_aimed_at(tab, Point { y: -4800 })
}
