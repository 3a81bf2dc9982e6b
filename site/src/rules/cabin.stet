// The cabin behind the shield, whose air warms all the crates at once.
import ./crate {
  Crate, Kind, differs_only_by_cooling, has_followed, is_fairly_blamed, is_fairly_judged,
  room_temperature,
}
import ./shield { Shield }
import ./tank { tank_temperature }
import ./units { Temperature, degree, ticks_per_second, whole_degrees }

pub const alarm_degrees = 35
const ticks_of_short_circuit = 25 * ticks_per_second
const short_circuit_heat = degree / 3

// Each of these divides a difference in temperature, to give the change in one tick.
const air_lag = 400
const chiller_lag = 70

// One part in this many of what leaks through the tiles reaches the air, and the crates behind
// them.
const air_insulation = 12
const bay_insulation = 4

pub type Cabin {
  pub readonly crates: List<Crate>,
  pub readonly air: Temperature = room_temperature,
  pub readonly shorted_for: Size = 0,
}
  // Nothing is ever colder than the tank, so a douse can't warm a crate.
  claim @air >= tank_temperature
    and every crate in @crates { crate.temperature >= tank_temperature }

pub fn Cabin.new(take crates: List<Crate>) -> Cabin {
  proved require every crate in crates { crate.temperature >= tank_temperature }

  Cabin { crates }
}

pub fn Cabin.is_too_hot(self) -> Bool { whole_degrees(@air) > alarm_degrees }

pub fn Cabin.saved_count(self) -> Int { @crates.count(crate => not crate.is_lost()) }

pub fn Cabin.short_circuit(edit self) { @shorted_for = ticks_of_short_circuit }

pub spec fn is_just_as_warm(cabin: Cabin, other: Cabin) -> Bool {
  cabin.air == other.air and cabin.crates == other.crates
}

// The air after a tick with no heat and no chiller, in which it drifts toward room temperature.
pub spec fn air_left_alone(cabin: Cabin) -> Temperature {
  cabin.air + (room_temperature - cabin.air) / air_lag
}

pub fn Cabin.chill(edit self) {
  claim identical(self, Cabin { ..old self, air: @air })
  claim if old @air >= tank_temperature + degree { tank_temperature < @air < old @air }

  @air -= (@air - tank_temperature) / chiller_lag
}

pub fn Cabin.douse(edit self, kind: Kind) {
  for edit crate in @crates {
    if crate.kind == kind { crate.douse() }
  }
}

// Some crates may be cooler, and nothing else has changed.
pub spec fn differs_only_by_douses(now: Cabin, earlier: Cabin) -> Bool {
  (now.air, now.shorted_for) == (earlier.air, earlier.shorted_for)
    and now.crates.size == earlier.crates.size
    and every i, crate in now.crates { differs_only_by_cooling(crate, earlier.crates[i]) }
}

// One tick of warming. `spill` is the heat from flames that have got past the shield.
pub fn Cabin.warm(edit self, shield: Shield, spill: Temperature) {
  proved require spill >= 0
  claim @crates.size == old @crates.size
  claim every i, crate in @crates { is_fairly_judged(crate, old @crates[i]) }
  claim @air >= air_left_alone(old self) + spill

  // Nothing warms a crate but the air, and what leaks through the tiles of its own bay.
  claim every i, crate in @crates {
    leak = crate.bay.tiles.sum(id => shield.tiles[id].leak()) / 3
    has_followed(crate, old @crates[i], @air + leak / bay_insulation)
  }

  // A loss is put down to whichever of those two added more.
  claim every i, crate in @crates {
    leak = crate.bay.tiles.sum(id => shield.tiles[id].leak()) / 3
    is_fairly_blamed(crate, old @crates[i], @air, leak / bay_insulation)
  }

  @air += spill + (room_temperature + shield.average_leak() / air_insulation - @air) / air_lag
  if @shorted_for > 0 {
    @air += short_circuit_heat
    @shorted_for -= 1
  }

  for edit crate in @crates {
    crate.soak(@air, shield.leak_into(crate.bay) / bay_insulation)
  }
}
