import test_tabs { BrowserTab, css, role, wait }
import ./helpers { fly_to_the_end, land_untouched, open_valves, readings, start_flight }

with test_tabs

fn clock(tab: BrowserTab) -> Text { tab.texts(role(:timer))[0] }

test "a replay plays at each pace, and stops when it's told, when it's hidden and at the end" {
  set_time_limit(480s)
  tab = land_untouched()
  tab.click("Watch the flight")
  wait(1s)
  expect clock(tab) == "9:00"
  tab.click("Play")
  for (speed, reading) in [("1×", "8:58"), ("3×", "8:52"), ("6×", "8:40")] {
    tab.click(speed)
    wait(2s)
    expect clock(tab) == reading
  }

  for (way, reading) in [("button", "8:40"), ("key", "8:34"), ("hiding", "8:28")] {
    if way == "button" { tab.click("Stop") }
    if way == "key" { tab.press("p") }
    if way == "hiding" {
      tab.hide()
      tab.show()
    }

    wait(1s)
    expect clock(tab) == reading and not tab.is_visible("Resume")
    tab.press("p")
    wait(1s)
  }

  fly_to_the_end(tab)
  expect clock(tab) == "0:00"
  for button in ["1×", "Play"] { tab.click(button) }
  wait(1s)
  expect clock(tab) == "8:59"

  // It's stopped at 9:00 each time that it's opened, and its pace isn't the next flight's.
  for button in ["Back to the deck", "Watch the flight"] { tab.click(button) }
  wait(1s)
  expect clock(tab) == "9:00"
  for button in ["1×", "Back to the deck", "Fly it again"] { tab.click(button) }
  expect tab.attribute("6×", "aria-pressed") == "true"
}

test "a replay shows what the flight showed, at whatever pace that was flown" {
  set_time_limit(480s)
  tab = start_flight()
  var seen = List<List<Text>>()
  for (speed, time) in [("1×", 6s), ("6×", 1s), ("3×", 2s)] {
    for presses in [["a", "1", "up"], ["0", "left", "left"], ["p", "b", "p"], ["5", "5", "c"]] {
      tab.click(speed)
      for key in presses { tab.press(key) }
      wait(time)
      seen.push(readings(tab))
    }
  }

  expect open_valves(tab) == ["A", "1", "C", "0"]
  fly_to_the_end(tab)
  for button in ["Watch the flight", "Play"] { tab.click(button) }
  for flown in seen {
    wait(1s)
    expect readings(tab) == flown
  }
}
