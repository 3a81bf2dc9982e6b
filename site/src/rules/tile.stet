// One tile of the heat shield.
import ./units { Temperature, Thickness, degree, millimeter, ticks_per_second }

pub const full_thickness = 40 * millimeter
pub const charring_point = 900 * degree
const resting_temperature = 15 * degree
const ticks_to_seal = 6 * ticks_per_second

// Each of these divides a difference in temperature, to give the change in one tick.
const radiation_lag = 80
const charring_lag = 60
const cooling_lag = 25
const coolant_lag = 8

// How far a tile has to be above the charring point to lose a nanometer in a tick.
const heat_per_nanometer = 4

pub type Condition = sound | cracked(ticks_left: Int) | sealed

// Only this file can write a tile's fields, and only `burn` changes its thickness.
pub type Tile {
  pub readonly thickness: Thickness = full_thickness,
  pub readonly temperature: Temperature = resting_temperature,
  pub readonly peak: Temperature = resting_temperature,
  pub readonly condition: Condition = :sound,
}
  claim @temperature <= @peak

pub fn Tile.new() -> Tile { Tile {} }

pub fn Tile.is_burned_through(self) -> Bool { @thickness == 0 }

pub fn Tile.is_cracked(self) -> Bool { @condition is :cracked(_) and not @is_burned_through() }

// Its peak has changed only by rising to its temperature.
pub spec fn has_true_peak(now: Tile, earlier: Tile) -> Bool {
  now.peak == max(earlier.peak, now.temperature)
}

// Its temperature after a tick in which it only radiates.
pub spec fn tile_left_alone(tile: Tile) -> Temperature {
  tile.temperature - (tile.temperature - resting_temperature) / radiation_lag
}

// Takes one tick's heat. Some of it radiates away, and a tile that's hot enough sheds more by
// charring. A cracked tile crumbles three times as fast.
pub fn Tile.burn(edit self, heat: Temperature) {
  claim @thickness <= old @thickness
  claim has_true_peak(self, old self)

  var temperature = @temperature + heat - (@temperature - resting_temperature) / radiation_lag
  excess = temperature - charring_point
  if excess > 0 and not @is_burned_through() {
    wear = excess / heat_per_nanometer * (if @is_cracked() { 3 } else { 1 })
    @thickness -= min(wear, @thickness)
    temperature -= excess / charring_lag
  }

  @temperature = temperature
  @peak = max(@peak, temperature)
}

// When coolant passes under a tile, each moves part of the way to the other's temperature.
pub spec fn tile_after_meeting(tile: Temperature, coolant: Temperature) -> Temperature {
  tile - (tile - coolant) / cooling_lag
}

pub spec fn coolant_after_meeting(tile: Temperature, coolant: Temperature) -> Temperature {
  coolant + (tile - coolant) / coolant_lag
}

// Passes coolant under the tile, and returns its temperature as it leaves. The coolant also plugs a
// crack, as long as the tile isn't charring.
pub fn Tile.cool(edit self, coolant: Temperature) -> Temperature {
  claim @thickness == old @thickness
  claim has_true_peak(self, old self)
  claim @temperature == tile_after_meeting(old @temperature, coolant)
  claim result == coolant_after_meeting(old @temperature, coolant)
  claim (@condition != old @condition)
    == (old @condition is :cracked(_) and old @temperature <= charring_point)

  // Heat flows only from the hotter to the colder, and they never trade places.
  claim if old @temperature >= coolant { coolant <= result <= @temperature <= old @temperature }
  claim if old @temperature <= coolant { coolant >= result >= @temperature >= old @temperature }
  claim if old @temperature >= coolant + degree {
    result > coolant and @temperature < old @temperature
  }

  if @condition is :cracked(ticks_left) and @temperature <= charring_point {
    @condition = if ticks_left > 1 { :cracked(ticks_left - 1) } else { :sealed }
  }

  gap = @temperature - coolant
  @temperature -= gap / cooling_lag
  @peak = max(@peak, @temperature)
  coolant + gap / coolant_lag
}

// Its condition hasn't changed, unless it has newly cracked.
pub spec fn is_unmended(now: Tile, earlier: Tile) -> Bool {
  now.condition == earlier.condition or now.condition == :cracked(ticks_to_seal)
}

// The tile is just as the fire left it, unless it has newly cracked.
pub spec fn is_uncooled(tile: Tile, scorched: Tile) -> Bool {
  tile.temperature == scorched.temperature
    and tile.thickness == scorched.thickness
    and is_unmended(tile, scorched)
}

pub fn Tile.crack(edit self) {
  claim @thickness == old @thickness

  @condition = :cracked(ticks_to_seal)
}

// How much of the tile's heat is felt behind it. A whole tile lets through 2%, and that rises ever
// faster as it thins, to 100% for a hole. A crack lets through at least 25%.
pub fn Tile.leak(self) -> Temperature {
  worn = 100 - @thickness * 100 / full_thickness
  percent = max(2 + 98 * worn * worn * worn / 1_000_000, if @is_cracked() { 25 } else { 0 })
  max(@temperature - resting_temperature, 0) * percent / 100
}
