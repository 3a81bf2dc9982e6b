import test_tabs { css, wait }
import ./helpers { clock, coolant, degrees, notices_shown, start_flight, valves_to_every_crate }

with test_tabs

test "each key douses its own crate, once however long it's held" {
  set_time_limit(120s)
  tab = start_flight(valves: valves_to_every_crate)
  for i, key in ["q", "w", "e", "r", "t", "y"] {
    tab.press("alt+{key}")
    tab.key_down(key)
    tab.key_repeat(key)
    tab.key_up(key)
    expect degrees(tab) == List.filled_by(6, crate => if crate <= i { 8 } else { 18 })
    expect tab.count(css(".splash")) == i + 1
    expect tab.count(css(".cargo li:nth-child({i + 1}) .splash")) == 1
  }

  expect coolant(tab) == "3,300 left, 300 spent"
  wait(1s)
  expect tab.count(css(".splash")) == 0
}

// This is README.md's example.
test "with C open from the start, Q douses Living at 8:30" {
  tab = start_flight(valves: ["c"])
  wait(10s)
  expect clock(tab) == "8:30" and degrees(tab)[0] == 19 and coolant(tab) == "3,450 left, 150 spent"
  tab.press("q")
  expect degrees(tab)[0] == 9 and coolant(tab) == "3,400 left, 200 spent"
  expect notices_shown(tab) == ["Doused"]
}

test "each press within a tick is a douse, and one in a pause is nothing" {
  set_time_limit(120s)
  tab = start_flight(valves: ["a", "1"])
  tab.click("1×")
  wait(10s)
  expect clock(tab) == "8:50" and degrees(tab)[4] == 19 and coolant(tab) == "3,500 left, 100 spent"
  for (reading, left) in [(9, "3,450"), (5, "3,400"), (5, "3,350")] {
    tab.press("t")
    expect degrees(tab)[4] == reading and tab.texts(css(".coolant strong")) == [left]
  }

  for key in ["p", "t", "q", "p"] {
    tab.press(key)
    expect coolant(tab) == "3,350 left, 250 spent" and notices_shown(tab).is_empty()
  }
}

test "the last 50 units can douse a crate, and with fewer its gauge says why not" {
  set_time_limit(120s)
  (delay, time, reading, tank, notice) = each(
    (1s, "6:38", 5, "0 left, 3,600 spent", "Doused"),
    (2s, "6:37", 10, "25 left, 3,575 spent", "Needs 50 coolant"),
  )

  tab = start_flight(valves: ["a", "1", "b", "3", "0"])
  wait(47s)
  tab.click("1×")
  wait(delay)
  expect clock(tab) == time and degrees(tab)[5] == 10
  tab.press("y")
  expect degrees(tab)[5] == reading and coolant(tab) == tank and notices_shown(tab) == [notice]
}

test "a gauge names the valves that a douse needs, for two seconds after the latest press" {
  tab = start_flight(valves: ["1"])
  for _ in 0..2 {
    tab.press("t")
    wait(1800ms)
    expect notices_shown(tab) == ["Pipe shut: open A + 1"]
    expect not tab.is_visible("Cooled by A + 1") and tab.count(css(".splash")) == 0
  }

  wait(400ms)
  expect notices_shown(tab).is_empty() and tab.is_visible("Cooled by A + 1")
  expect degrees(tab)[4] == 19 and coolant(tab) == "3,600 left, 0 spent"
}
