// One crate of cargo, and when it's lost.
import ./douse { douse_cooling, douse_floor }
import ./honeycomb { Bay }
import ./units { Temperature, degree, whole_degrees }

pub const room_temperature = 18 * degree

// A crate closes one part in this many of the gap to its surroundings, every tick.
const insulation_lag = 150

// How near its limit a crate has to be, in degrees, for the player to be warned.
const warning_margin = 10

// The label on a crate, with the most degrees that its contents can stand.
pub table Kind | label: Str | limit: Int {
  living       | "Living"   | 45
  food         | "Food"     | 55
  medical      | "Medical"  | 65
  personal     | "Personal" | 80
  science      | "Science"  | 100
  hardware     | "Hardware" | 125
}

pub table Cause | label: Str {
  cabin_air     | "cabin air"
  own_tiles     | "heat through its tiles"
}

pub type Crate {
  pub readonly kind: Kind,
  pub readonly bay: Bay,
  pub readonly temperature: Temperature = room_temperature,
  pub readonly peak: Temperature = room_temperature,

  // It's none for as long as the crate is safe.
  pub readonly lost_to: Cause? = none,
}
  // The two figures that the player is shown always explain the crate's fate.
  claim (@lost_to is not none) == (whole_degrees(@peak) > @kind.limit)
  claim @temperature <= @peak

pub fn Crate.new(kind: Kind, bay: Bay) -> Crate {
  claim not result.is_lost()

  Crate { kind, bay }
}

pub fn Crate.is_lost(self) -> Bool { @lost_to is not none }

// A crate is lost if it already was, or if its own gauge now reads more than its limit, and for no
// other reason. It keeps its label and its bay, and its peak is the most that it has really been.
pub spec fn is_fairly_judged(now: Crate, earlier: Crate) -> Bool {
  now.kind == earlier.kind
    and now.bay == earlier.bay
    and now.peak == max(earlier.peak, now.temperature)
    and now.is_lost() == (earlier.is_lost() or whole_degrees(now.temperature) > now.kind.limit)
}

// It has moved toward the temperature around it, if that differs by a degree, and never past it.
pub spec fn has_followed(now: Crate, earlier: Crate, surroundings: Temperature) -> Bool {
  (from, to) = (earlier.temperature, now.temperature)
  min(from, surroundings) <= to <= max(from, surroundings)
    and if (surroundings - from).abs() >= degree { to != from }
}

// Its cause is settled in the tick that loses it. That's the air only if the air's rise above 18
// degrees is more than its own bay added.
pub spec fn is_fairly_blamed(
  now: Crate,
  earlier: Crate,
  air: Temperature,
  from_bay: Temperature,
) -> Bool {
  if now.is_lost() and not earlier.is_lost() {
    (now.lost_to == Cause.cabin_air) == (air - 18 * degree > from_bay)
  } else {
    now.lost_to == earlier.lost_to
  }
}

// `from_bay` is what the crate's own bay adds to the cabin's air around it.
pub fn Crate.soak(edit self, air: Temperature, from_bay: Temperature) {
  claim is_fairly_judged(self, old self)
  claim has_followed(self, old self, air + from_bay)
  claim is_fairly_blamed(self, old self, air, from_bay)

  @temperature += (air + from_bay - @temperature) / insulation_lag
  @peak = max(@peak, @temperature)
  if @lost_to is none and @temperature > @kind.limit * degree {
    @lost_to = if air - room_temperature > from_bay { :cabin_air } else { :own_tiles }
  }
}

pub fn Crate.douse(edit self) {
  proved require @temperature >= douse_floor

  @temperature = max(@temperature - douse_cooling, douse_floor)
}

pub spec fn differs_only_by_cooling(now: Crate, earlier: Crate) -> Bool {
  (now.kind, now.bay, now.peak) == (earlier.kind, earlier.bay, earlier.peak)
    and now.lost_to == earlier.lost_to
    and now.temperature <= earlier.temperature
}

pub fn Crate.is_in_danger(self) -> Bool {
  not @is_lost() and whole_degrees(@temperature) >= @kind.limit - warning_margin
}
