import test_tabs { BrowserTab, becomes_true, wait }
import ./helpers { alert_titles, clock, fly_to_the_end, land_untouched, start_flight }

type Ear {}

Ear is Audio {
  fn wake(self) {}
  fn set_rush(self, _loudness: F64) {}
  fn play(self, _pitches: [F64], _seconds_each: F64) {}
}

fn loudness() -> F64 { Audio.set_rush.calls.last()?.args.loudness else 0.0 }

fn tunes() -> List<List<F64>> { Audio.play.calls.map(call => call.args.pitches) }

test "the fire roars, except while it's paused or muted" with test_tabs, Audio = Ear {} {
  tab = start_flight()
  expect Audio.wake.calls.size == 1
  for key in ["p", "m"] {
    wait(1s)
    expect loudness() > 0.1
    tab.press(key)
    expect loudness() == 0.0
    tab.press(key)
  }
}

test "a valve, a crack and a loss each have a tune, unless it's muted"
    with test_tabs, Audio = Ear {} {
  set_time_limit(120s)
  (tab, is_quiet) = (start_flight(), each(false, true))
  if is_quiet { tab.press("m") }
  for _ in 0..2 { tab.press("a") }

  // A tile cracks, another burns through, and the Living crate nears its limit and then passes it.
  tab.click("6×")
  wait(20s)
  (opened, shut, lost) = ([330.0, 495.0], [330.0, 220.0], [294.0, 233.0, 147.0])
  alarm = [880.0, 660.0, 880.0, 660.0]
  if is_quiet {
    expect tunes().is_empty()
  } else {
    expect tunes() == [opened, shut, alarm, alarm, alarm, lost]
  }
}

test "a short circuit takes the hot air alarm's place, with no tune"
    with test_tabs, Audio = Ear {} {
  set_time_limit(240s)
  tab = start_flight()
  tab.click("6×")
  wait(40s)
  tab.click("1×")
  wait(3s)
  expect clock(tab) == "4:57" and alert_titles(tab)[0] == "Cabin alarm: hot air"
  heard = tunes()
  expect becomes_true(2s, () => not alert_titles(tab).has("Cabin alarm: hot air"))
  expect clock(tab) == "4:56" and alert_titles(tab)[0] == "Cabin alarm: short circuit"
  expect tunes() == heard
}

test "the sound stays off after a reload, until M turns it on" with test_tabs {
  tab = start_flight()
  tab.click("Mute")
  tab.reload()
  tab.click("Begin reentry")
  expect tab.attribute("Mute", "aria-pressed") == "true"
  tab.press("m")
  expect tab.attribute("Mute", "aria-pressed") == "false"
}

fn is_silent_when_hidden(tab: BrowserTab) -> Bool {
  tab.hide()
  wait(1m)
  is_silent = loudness() == 0.0
  tab.show()
  is_silent
}

test "a hidden tab is silent, whenever it's left" with test_tabs, Audio = Ear {} {
  set_time_limit(240s)
  tab = start_flight()
  expect is_silent_when_hidden(tab)
  tab.click("Resume")
  fly_to_the_end(tab)

  // This tries every frame from the parachutes to the deck.
  var has_splashed = false
  while not tab.is_visible("Fly it again") {
    wait(200ms)
    if loudness() == 0.9 { has_splashed = true }
    expect is_silent_when_hidden(tab)
  }

  expect has_splashed and loudness() == 0.0
}

test "a replay is silent, and so is coming back to an open crate" with test_tabs, Audio = Ear {} {
  set_time_limit(240s)
  tab = land_untouched()
  tab.click("Open the Living crate")
  heard = tunes()
  for button in ["Watch the flight", "Play"] { tab.click(button) }
  wait(1s)
  expect loudness() == 0.0
  for key in ["end", "home"] { tab.press(key) }
  tab.click("Back to the deck")
  expect tunes() == heard
}
