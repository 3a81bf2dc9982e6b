import test_tabs { BoundingBox, BrowserTab, TestColor, css, open_tab, role, wait }
import ./rules/crate { Kind }
import ./rules/flight { Flight }
import ./rules/flying { fly }
import ./rules/mission { Mission }
import ./rules/point { Point }

// On flight 7, these valves lead to all six crates.
pub const valves_to_every_crate: List<Text> = ["a", "b", "c", "1", "3", "5", "6"]

// Begins a flight, and presses the keys of these valves before its first tick. Frames are few, so
// that a long wait is quick.
pub fn start_flight(mission: Mission = :orbit, number: Int = 7, valves: [Text] = []) -> BrowserTab {
  tab = open_tab("/?flight={number}")
  tab.set_frame_rate(5)
  wait(400ms)
  if mission != :orbit { tab.click(css(".mission", showing: mission.title)) }
  tab.click("Begin reentry")
  for key in valves { tab.press(key) }
  tab
}

// How many of the shield's units the stage is across. The tests have a figure of their own, so that
// they notice if the page's changes.
const units_across_stage = 11_400.0

// Where a place on the shield is, in pixels from the stage's corner.
fn on_stage(tab: BrowserTab, place: Point) -> (F64, F64) {
  width = tab.bounding_box(css("#stage")).width
  (
    width * (0.5 + F64(place.x) / units_across_stage),
    width * (0.5 + F64(place.y) / units_across_stage),
  )
}

// The same place, in pixels from the window's corner.
pub fn in_window(tab: BrowserTab, place: Point) -> (F64, F64) {
  (stage, (x, y)) = (tab.bounding_box(css("#stage")), on_stage(tab, place))
  (stage.x + x, stage.y + y)
}

// How far the middle of a box is from a place on the shield, in the shield's units.
pub fn distance_to(tab: BrowserTab, box: BoundingBox, place: Point) -> F64 {
  (x, y) = in_window(tab, place)
  pixels = (box.x + box.width / 2.0 - x).hypot(box.y + box.height / 2.0 - y)
  pixels * units_across_stage / tab.bounding_box(css("#stage")).width
}

pub fn point_at(tab: BrowserTab, place: Point) {
  (x, y) = on_stage(tab, place)
  tab.point_at(css("#stage"), x, y)
}

pub fn press_at(tab: BrowserTab, target: Str, x: F64, y: F64, is_touch: Bool) {
  if is_touch {
    tab.finger_down(target, x, y)
    tab.finger_up()
  } else {
    tab.point_at(target, x, y)
    tab.pointer_down()
    tab.pointer_up()
  }
}

// By touch it's the second finger, so that the first can be held somewhere.
pub fn drag_across(
  tab: BrowserTab,
  target: Str,
  from: (F64, F64),
  to: (F64, F64),
  is_touch: Bool = true,
) {
  if is_touch {
    tab.finger_down(target, from.0, from.1, finger: 2)
    tab.finger_move(target, to.0, to.1, finger: 2)
    tab.finger_up(finger: 2)
  } else {
    tab.point_at(target, from.0, from.1)
    tab.pointer_down()
    tab.point_at(target, to.0, to.1)
    tab.pointer_up()
  }
}

// What a player's first finger, or the mouse, may be doing when another finger taps.
pub type Hold = finger_drag | drag_from_valve | mouse_drag | finger_on_valve | finger_on_gauge

pub fn begin_hold(tab: BrowserTab, hold: Hold) {
  match hold {
    :finger_drag => tab.finger_down(css("#stage"), 100.0, 300.0)
    :drag_from_valve | :finger_on_valve => tab.finger_down("Main B", 15.0, 15.0)
    :finger_on_gauge => tab.finger_down(css(".cargo"), 15.0, 15.0)
    :mouse_drag => {
      tab.point_at(css("#stage"), 100.0, 300.0)
      tab.pointer_down()
    }
  }

  if hold == :drag_from_valve { tab.finger_move(css("#stage"), 100.0, 300.0) }
}

pub fn tap_with_second_finger(tab: BrowserTab, target: Str) {
  tab.finger_down(target, 15.0, 15.0, finger: 2)
  tab.finger_up(finger: 2)
}

pub fn color_at(tab: BrowserTab, place: Point) -> TestColor {
  (canvas, (x, y)) = (tab.bounding_box(css("#sharp")), in_window(tab, place))
  tab.color_at(css("#sharp"), x - canvas.x, y - canvas.y)
}

// This looks a little off the tile's center, where its pipe doesn't hide it.
pub fn is_blazing(tab: BrowserTab, tile: Point) -> Bool {
  color = color_at(tab, Point { x: tile.x - 60, y: tile.y - 220 })
  color.r > 230 and color.g > 120
}

// The aim is drawn as a white dot.
pub fn is_aimed_at(tab: BrowserTab, place: Point) -> Bool {
  color_at(tab, place) == TestColor { r: 255, g: 255, b: 255, a: 255 }
}

fn only_text(tab: BrowserTab, target: Str) -> Text {
  [text] = tab.texts(target) else panic("the screen should have just one of these")
  text
}

pub fn clock(tab: BrowserTab) -> Text { only_text(tab, role(:timer)) }

pub fn open_valves(tab: BrowserTab) -> List<Text> { tab.texts(css(".valve[aria-pressed=true]")) }

pub fn coolant(tab: BrowserTab) -> Text { only_text(tab, css(".coolant p")) }

// What each crate's gauge reads, without its limit.
pub fn degrees(tab: BrowserTab) -> List<Int> {
  tab.texts(css(".reading")).filter_map(reading => reading.cut('/').0.to_int())
}

pub fn notices_shown(tab: BrowserTab) -> List<Text> { tab.texts(css(".splash, .refusal")) }

pub fn alert_titles(tab: BrowserTab) -> List<Text> { tab.texts(css("[role=log] b")) }

// All that a shortcut can change: the open valves, the sound and the pause.
pub fn shortcut_effects(tab: BrowserTab) -> List<Text> {
  var names = open_valves(tab)
  if tab.count(css("[aria-label=Mute][aria-pressed=true]")) == 1 { names.push("muted") }
  if tab.is_visible("Resume") { names.push("paused") }
  names
}

// All that the cockpit says about the flight.
pub fn readings(tab: BrowserTab) -> List<Text> {
  tab.texts(css("[role=timer], .gauge, .cargo li, [role=log] li, .valve.stuck")) + open_valves(tab)
}

fn seconds_left(tab: BrowserTab) -> Int {
  [minutes, seconds] = clock(tab).split(':').list().filter_map(figure => figure.to_int()) else {
    panic("the clock reads like 9:00")
  }

  60 * minutes + seconds
}

// Runs a flight or a replay down to 0:00, and one frame more. The window is small meanwhile, since
// that makes its frames quicker to paint.
pub fn fly_to_the_end(tab: BrowserTab) {
  tab.click("6×")
  tab.resize(480, 320)
  wait(1s * seconds_left(tab) / 6 + 200ms)
  tab.resize(1280, 800)
}

pub fn go_on_deck(tab: BrowserTab) {
  fly_to_the_end(tab)
  tab.click("Skip")
}

// Flies flight 7 without touching anything, and goes on deck.
pub fn land_untouched() -> BrowserTab {
  tab = start_flight()
  go_on_deck(tab)
  tab
}

pub fn open_every_crate(tab: BrowserTab) {
  for kind in Kind.all { tab.click("Open the {kind.label} crate") }
}

// Seven places around the shield, none of which has a valve in the way.
const stops = [
  Point {},
  Point { x: 3600 }, Point { x: 1800, y: 3000 }, Point { x: -1800, y: 3000 },
  Point { x: -3600 }, Point { x: -1800, y: -3000 }, Point { x: 1800, y: -3000 },
]

// Moves the fire every twelve seconds and runs only the chiller, which saves some of the crates.
// This flies that on the page, and again by the rules alone.
pub fn land_after_circling(number: Int = 7) -> (BrowserTab, Flight) {
  tab = start_flight(number: number, valves: ["0"])
  tab.click("6×")

  // The stage is then 380 pixels wide, so that each stop falls on a whole pixel.
  tab.resize(900, 520)
  var flight = Flight(:orbit, number)
  flight.press(:cabin)
  for turn in 0..45 {
    point_at(tab, stops[turn % stops.size])
    tab.pointer_down()
    tab.pointer_up()
    wait(2s)
    flight.steer(stops[turn % stops.size])
    fly(edit flight, 60)
  }

  wait(200ms)
  (tab, flight)
}
