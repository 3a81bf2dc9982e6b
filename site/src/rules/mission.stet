// The three ways home, and how fierce the fire is along each.
import ./units { flight_ticks }

pub table Mission | title: Str     | coolant: Size | trouble_count: Size {
  orbit           | "Milk Run"     | 4000          | 5
  moon            | "Lunar Skip"   | 4200          | 9
  mars            | "Mars Express" | 4400          | 13
}

// The fire's strength in percent, at the start and then every 45 seconds.
table fire_marks(mission: Mission) -> [Int; 13] {
  :orbit => [12, 34, 48, 60, 68, 72, 72, 68, 60, 50, 38, 22, 0]
  :moon  => [14, 48, 80, 90, 70, 34, 26, 58, 86, 84, 60, 28, 0]
  :mars  => [18, 52, 72, 84, 94, 100, 96, 86, 78, 72, 56, 30, 0]
}

const ticks_per_mark = flight_ticks / 12

pub fn Mission.fire_at(self, tick: Size) -> Int {
  if tick >= flight_ticks { return 0 }
  marks = fire_marks(self)
  (from, to) = (marks[tick / ticks_per_mark], marks[tick / ticks_per_mark + 1])
  from + (to - from) * (tick % ticks_per_mark) / ticks_per_mark
}

expect [0, 45, 225, 2699, 2700].map(tick => Mission.orbit.fire_at(tick)) == [12, 16, 34, 1, 0]
