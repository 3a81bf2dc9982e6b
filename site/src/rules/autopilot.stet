// A sensible pilot, who has only the player's controls. It flies behind the first screen, and shows
// in tests that each mission can be won.
import ./crate { Crate }
import ./flight { Flight, safe_roll }
import ./honeycomb { TileId, centers, neighbors, tile_count }
import ./pipes { Pipe, feeder }
import ./point { Point }
import ./shield { hot_spot_radius }
import ./units { degree, millimeter, ticks_per_second }

// It looks up only this often, which is about as quick as a person can be.
const ticks_between_looks = 8 * ticks_per_second

pub fn fly_one_tick(edit flight: Flight) {
  if flight.tick % ticks_between_looks == 0 {
    flight.steer(freshest_place(flight))
    set_valves(edit flight)
  }

  flight.advance()
}

fn freshest_place(flight: Flight) -> Point {
  tiles = List.filled_by(tile_count, id => id)
  best = tiles.max_by(id => appeal(flight, id)) else panic("a shield has tiles")
  Point {}.toward(centers[best], safe_roll)
}

// A good place for the fire is thick, cool and far from frail cargo.
fn appeal(flight: Flight, id: TileId) -> Int {
  patch = (neighbors[id] + [id]).map(other => flight.shield.tiles[other])
  freshness = patch.sum(tile => 40 * tile.thickness / millimeter - tile.temperature / degree / 4)
  freshness / patch.size - flight.cabin.crates.sum(crate => threat(crate, centers[id]))
}

fn threat(crate: Crate, place: Point) -> Int {
  if crate.is_lost() { return 0 }
  max(hot_spot_radius - crate.bay.center().distance(place), 0) * 30 / crate.kind.limit
}

fn set_valves(edit flight: Flight) {
  var wanted = List<Pipe>()
  if flight.cabin.is_too_hot() { wanted.push(:cabin) }
  for crate in flight.cabin.crates {
    if not needs_coolant(flight, crate) { continue }
    wanted.push(crate.bay.pipe)
    if feeder(crate.bay.pipe) is some(main) { wanted.push(main) }
  }

  for pipe in Pipe.all {
    if flight.plumbing.valve(pipe).is_open != wanted.has(pipe) { flight.press(pipe) }
  }
}

fn needs_coolant(flight: Flight, crate: Crate) -> Bool {
  crate.is_in_danger() or crate.bay.tiles.any(id => flight.shield.tiles[id].is_cracked())
}
