// The coolant, counted in whole units.
import ./units { degree }

pub const tank_temperature = 5 * degree

pub type Tank { pub readonly capacity: Size, pub readonly left: Size, pub readonly spent: Size }
  claim @spent + @left == @capacity

pub fn Tank.new(capacity: Size) -> Tank {
  claim result.capacity == capacity and result.spent == 0

  Tank { capacity, left: capacity, spent: 0 }
}

// This is the only way that coolant leaves, whether for a running pipe or for a douse.
pub fn Tank.spend(edit self, units: Size) {
  proved require units <= @left
  claim @left == old @left - units
  claim @capacity == old @capacity and @spent == old @spent + units

  @left -= units
  @spent += units
}
