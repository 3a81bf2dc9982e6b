// The coolant, counted in whole units.

pub type Tank { pub readonly capacity: Size, pub readonly left: Size, pub readonly spent: Size }
  claim @spent + @left == @capacity

pub fn Tank.new(capacity: Size) -> Tank {
  claim result.capacity == capacity and result.spent == 0

  Tank { capacity, left: capacity, spent: 0 }
}

// Spends one unit, or returns false if there's none.
pub fn Tank.draw(edit self) -> Bool {
  claim result == (old @left > 0)
  claim @capacity == old @capacity and @spent == old @spent + (if result { 1 } else { 0 })

  if @left == 0 { return false }
  @left -= 1
  @spent += 1
  true
}

pub fn Tank.spend(edit self, units: Size) {
  proved require units <= @left

  @left -= units
  @spent += units
}
