import test_tabs { BrowserTab, css, open_tab, wait }
import ../helpers {
  clock, color_at, fly_to_the_end, go_on_deck, land_after_circling, land_untouched,
  open_every_crate, point_at, start_flight,
}
import ../rules/crate { Kind }
import ../rules/flight { Flight }
import ../rules/honeycomb { centers }
import ../rules/mission { Mission }
import ../rules/point { Point }
import ./contents { contents_of }

with test_tabs

// The fire is parked a little below the hub, and the chiller runs throughout. This flies that on
// the page, and again by the rules alone.
fn land_carelessly() -> (BrowserTab, Flight) {
  tab = start_flight(valves: ["0"])
  tab.press("down")
  fly_to_the_end(tab)

  var flight = Flight(:orbit, 7)
  flight.press(:cabin)
  flight.steer(Point { y: 400 })
  while not flight.has_landed() { flight.advance() }
  (tab, flight)
}

test "the scarred shield is drawn and measured as the flight left it" {
  set_time_limit(480s)
  (tab, flight) = land_carelessly()
  wait(7s)
  average = F64(flight.shield.tiles.sum(tile => tile.thickness)) / 85e6
  expect tab.texts(css(".flight-report dd"))
    == ["{(average + 0.05).to_fixed(1)} mm", "{flight.shield.hole_count()}", "2,700", "900"]

  point_at(tab, Point { x: 500, y: 866 })
  peak = flight.shield.tiles[1].peak.ceil_div(1000).with_commas()
  expect tab.texts(css(".tile-report dd")) == ["0.0 mm", "{peak}°", "Burned through", "Main A"]
  for _ in 0..4 { tab.press_in(css("#stage"), "right") }
  expect tab.texts(css(".tile-report dd")) is ["40.0 mm", _, "In one piece", "Branch 2"]

  (hole, whole) = (Point { x: 170 }, Point { x: -4000 })
  expect color_at(tab, hole).r == 0 and color_at(tab, whole).g > 180
  tab.click("Peak heat")
  wait(1s)
  expect color_at(tab, whole).r > 150 and color_at(tab, whole).g < 100
}

test "each crate keeps its secret until it's opened, and is sealed again for the next flight" {
  set_time_limit(480s)
  (tab, flight) = land_after_circling()
  tab.click("Skip")
  expect not tab.is_visible("A retired robot")
  tab.double_click("Open the Hardware crate")
  expect tab.is_visible("A retired robot") and tab.is_visible("It wakes, and asks for a chore.")
  expect tab.texts(css(".unpacking p")) == ["Open the crates. 5 still sealed."]
  expect tab.count(css("#stage .marker")) == 1

  for label in ["Living", "Food", "Medical", "Personal", "Science"] {
    tab.click("Open the {label} crate")
  }

  expect tab.is_visible("They'll make a fine potpourri.")
  fates = tab.texts(css(".fate"))
  for i, limit in [45, 55, 65, 80, 100, 125] {
    peak = flight.cabin.crates[i].peak.ceil_div(1000)
    expect fates[i] == "{if peak > limit { "Peak" } else { "Saved: peak" }} {peak}°, limit {limit}°"
  }

  expect tab.texts(css(".unpacking p b"))
    == ["{fates.count(fate => fate.starts_with("Saved"))} of 6 survived."]
  tab.resize(360, 740)
  expect not tab.overflows_horizontally(css("html"))
  tab.click("Fly it again")
  go_on_deck(tab)
  expect tab.texts(css(".unpacking p")) == ["Open the crates. 6 still sealed."]
}

test "a crate whose peak reads just its limit is saved, and one a hair past it is lost" {
  set_time_limit(480s)

  // This flight was found by trying numbers until the Food and Personal crates peaked like this.
  (tab, flight) = land_after_circling(number: 449)
  expect flight.cabin.crates[1].peak == 54_697 and flight.cabin.crates[3].peak == 80_018
  tab.click("Skip")
  for label in ["Food", "Personal"] { tab.click("Open the {label} crate") }
  expect tab.texts(css(".fate")) == ["Saved: peak 55°, limit 55°", "Peak 81°, limit 80°"]
  expect tab.texts(css(".lost .fate")) == ["Peak 81°, limit 80°"]
  expect tab.count(css(".cause")) == 1 and tab.count(css(".lost .cause")) == 1
  expect tab.texts(css(".story"))
    == [contents_of(:orbit, :food).if_saved, contents_of(:orbit, :personal).if_lost]

  for label in ["Living", "Medical", "Science", "Hardware"] { tab.click("Open the {label} crate") }
  expect tab.texts(css(".unpacking p b")) == ["4 of 6 survived."]
}

test "a flight with no number keeps its stowage when it's flown again, and a new one doesn't" {
  set_time_limit(240s)
  tab = open_tab("/")
  tab.set_frame_rate(5)
  wait(400ms)
  tab.click("Begin reentry")
  stowage = tab.texts(css(".cargo small"))
  go_on_deck(tab)
  tab.click("Fly it again")
  expect tab.texts(css(".cargo small")) == stowage
  for button in ["Pause", "Missions", "Begin reentry"] { tab.click(button) }
  expect tab.texts(css(".cargo small")) != stowage
}

test "an opened lost crate says when it was lost, and why" {
  set_time_limit(480s)
  tab = land_untouched()
  expect tab.count(css(".cause")) == 0
  open_every_crate(tab)
  expect tab.texts(css(".cause")) == [
    "Lost at 7:01 to heat through its tiles", "Lost at 6:45 to heat through its tiles",
    "Lost at 5:49 to cabin air", "Lost at 5:35 to cabin air",
    "Lost at 5:15 to cabin air", "Lost at 4:55 to cabin air",
  ]
  expect tab.texts(css(".crate small")).count(line => line.starts_with("Lost")) == 6
  tab.click("Missions")
  expect tab.texts(css(".best")) == ["Best: 0 of 6, with 3,600 coolant left"]
}

// The deck counts tiles from 1.
fn measure(tab: BrowserTab, number: Int) -> List<Text> {
  point_at(tab, centers[number - 1])
  expect tab.is_visible("Tile {number}")
  tab.texts(css(".tile-report dd"))
}

test "the deck tells a cracked tile from one that was sealed, or that then burned through" {
  set_time_limit(480s)
  tab = land_untouched()
  expect measure(tab, 73) is ["40.0 mm", _, "Cracked", _]
  expect measure(tab, 60) is [_, _, "Burned through", _]

  tab.click("Fly it again")
  wait(50s)
  expect clock(tab) == "4:00"
  for key in ["c", "5"] { tab.press(key) }
  go_on_deck(tab)
  expect measure(tab, 73) is [_, _, "Crack sealed", _]
  expect tab.texts(css(".flight-report dd")) is [_, _, _, "1,200"]
}

test "each of the harder missions has its own cargo, and its own losses" {
  set_time_limit(480s)
  (mission, kind, lines) = each(
    (
      Mission.moon,
      Kind.living,
      ["A moon-grown pine", "Lost at 7:33 to heat through its tiles", "Peak 853°, limit 45°"],
    ),
    (
      Mission.mars,
      Kind.hardware,
      ["An old rover's memory", "Lost at 5:02 to cabin air", "Peak 468°, limit 125°"],
    ),
  )

  tab = start_flight(mission: mission)
  go_on_deck(tab)
  open_every_crate(tab)
  expect tab.texts(css(".unpacking p")) == ["0 of 6 survived. The capsule, at least, floats."]
  for i, part in [".crate b", ".cause", ".fate"] {
    expect tab.texts(css(part))[Int(kind)] == lines[i]
  }
}
