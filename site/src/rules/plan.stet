// What chance decides before a flight: where the crates are stowed, and what will go wrong.
import random { Rng }
import ./crate { Crate, Kind }
import ./honeycomb { Bay, TileId, bays }
import ./mission { Mission }
import ./pipes { Pipe }
import ./units { ticks_per_second }

// Nothing goes wrong in the first minute, or in the last minute and a half.
const first_trouble = 60 * ticks_per_second
const last_trouble = 450 * ticks_per_second

pub type Trouble = crack(TileId) | jam(Pipe) | short_circuit
pub data Incident { tick: Int, trouble: Trouble }

// There's one crate of each kind, and no two share a bay.
pub fn stow_crates(edit rng: Rng) -> List<Crate> {
  claim every crate in result { not crate.is_lost() }
  claim result.size == Kind.all.size and every i, crate in result { Int(crate.kind) == i }

  chosen = rng.sample(bays, Kind.all.size)
  Kind.all.map(kind => Crate(kind, chosen[Int(kind)]))
}

// Each incident has its own stretch of the flight, and strikes where there's a crate to lose.
pub fn schedule_incidents(edit rng: Rng, mission: Mission, crates: [Crate]) -> List<Incident> {
  stretch = (last_trouble - first_trouble) / mission.trouble_count
  var incidents = List<Incident>()
  for turn in 0..mission.trouble_count {
    tick = first_trouble + turn * stretch + rng.below(stretch / 2)
    bay = crates[rng.below(crates.size)].bay
    incidents.push(Incident { tick, trouble: trouble_for(edit rng, turn, bay) })
  }

  incidents
}

// The kinds take turns, so that every flight has each of them.
fn trouble_for(edit rng: Rng, turn: Int, bay: Bay) -> Trouble {
  match turn % 4 {
    1 => :jam(bay.pipe)
    2 => :short_circuit
    else => :crack(bay.tiles[rng.below(bay.tiles.size)])
  }
}

test "every plan stows six crates apart, and has each kind of trouble in time" (
  seed: u32,
  mission: Mission,
) {
  var rng = random.new(seed)
  crates = stow_crates(edit rng)
  incidents = schedule_incidents(edit rng, mission, crates)
  expect Set.of(crates.map(crate => crate.bay.pipe)).size == 6
  expect incidents.all(incident => first_trouble <= incident.tick < last_trouble)
  expect incidents.any(incident => incident.trouble is :crack(_))
  expect incidents.any(incident => incident.trouble is :jam(_))
  expect incidents.any(incident => incident.trouble == :short_circuit)
}
