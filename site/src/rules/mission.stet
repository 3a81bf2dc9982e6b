// The three ways home, and how fierce the fire is along each.
import json { Json }
import ./units { flight_ticks }

pub table Mission | title: Str     | coolant: Size | trouble_count: Size {
  orbit           | "Milk Run"     | 3600          | 5
  moon            | "Lunar Skip"   | 3200          | 9
  mars            | "Mars Express" | 3000          | 13
}

pub Mission is Json

// The fire's strength in percent, at the start and then every 45 seconds.
table fire_marks(mission: Mission) -> [Int; 13] {
  :orbit => [20, 40, 54, 66, 76, 82, 82, 78, 70, 60, 48, 30, 0]
  :moon  => [22, 54, 84, 94, 74, 34, 28, 64, 92, 90, 70, 38, 0]
  :mars  => [26, 48, 58, 62, 64, 68, 76, 90, 100, 92, 68, 36, 0]
}

const ticks_per_mark = flight_ticks / 12

pub fn Mission.fire_at(self, tick: Size) -> Int {
  if tick >= flight_ticks { return 0 }
  marks = fire_marks(self)
  (from, to) = (marks[tick / ticks_per_mark], marks[tick / ticks_per_mark + 1])
  from + (to - from) * (tick % ticks_per_mark) / ticks_per_mark
}

expect [0, 45, 225, 2699, 2700].map(tick => Mission.orbit.fire_at(tick)) == [20, 24, 40, 1, 0]
