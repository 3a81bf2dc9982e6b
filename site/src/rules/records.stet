// The best landing on each mission.
import json { Json }
import ./mission { Mission }
import ./recording { Recording }

pub data Landing { mission: Mission, saved: Int, coolant_left: Int }
pub Landing is Json

// Practice never counts as a landing.
pub fn landing_of(recording: Recording) -> Landing? {
  claim (result is none) == recording.is_practice

  if recording.is_practice { return none }
  flight = recording.flight
  Landing {
    mission: flight.mission,
    saved: flight.cabin.saved_count(),
    coolant_left: flight.plumbing.tank.left,
  }
}

// Crates count first, and coolant breaks a tie.
fn Landing.beats(self, other: Landing) -> Bool {
  (@saved, @coolant_left) > (other.saved, other.coolant_left)
}

pub data Records { landings: List<Landing> = [] }
pub Records is Json

pub fn Records.best(self, mission: Mission) -> Landing? {
  @landings.first_where(landing => landing.mission == mission)
}

pub fn Records.enter(edit self, landing: Landing) {
  if @best(landing.mission) is some(best) and not landing.beats(best) { return }
  @landings.retain(other => other.mission != landing.mission)
  @landings.push(landing)
}

test "each mission keeps its best landing" (landings: List<Landing>, mission: Mission) {
  var records = Records {}
  for landing in landings { records.enter(landing) }
  flown = landings.filter(landing => landing.mission == mission)
  expect records.best(mission) == flown.max_by(landing => (landing.saved, landing.coolant_left))
}
