// The distance between the centers of two tiles that touch.
pub const tile_pitch = 1000

// A place on the shield, measured from its center, with y running down the screen.
pub data Point { x: Int = 0, y: Int = 0 }

pub fn Point.squared_distance(self, other: Point) -> Int {
  (@x - other.x) * (@x - other.x) + (@y - other.y) * (@y - other.y)
}

// The distance is rounded up, so that `toward` never goes farther than it may.
pub fn Point.distance(self, other: Point) -> Int {
  F64(@squared_distance(other)).sqrt().ceil().to_int() else panic("a square is never negative")
}

pub fn Point.distance_from_center(self) -> Int { @distance(Point {}) }

// The place that's reached by going straight toward `goal`, but no farther than `stride`.
pub fn Point.toward(self, goal: Point, stride: Size) -> Point {
  distance = @distance(goal)
  if distance <= stride { return goal }
  Point { x: @x + (goal.x - @x) * stride / distance, y: @y + (goal.y - @y) * stride / distance }
}

expect Point {}.toward(Point { x: 300, y: -400 }, 100) == Point { x: 60, y: -80 }
expect Point { x: 5 }.toward(Point { x: 9 }, 100) == Point { x: 9 }
expect Point {}.toward(Point {}, 0) == Point {}
