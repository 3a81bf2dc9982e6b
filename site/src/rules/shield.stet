// The whole disk of tiles, and how the fire heats it and the coolant cools it.
import ./honeycomb { Bay, TileId, centers, neighbors, tile_count }
import ./pipes { Pipe, feeder, is_in_flow_order, tile_upstream }
import ./point { Point }
import ./tank { tank_temperature }
import ./tile {
  Tile, charring_point, coolant_after_meeting, has_true_peak, is_uncooled, tile_after_meeting,
  tile_left_alone,
}
import ./units { Temperature, degree }

pub const hot_spot_radius = 2600

// A tile closes one part in this many of the gap to each of its neighbors, every tick.
const spreading_lag = 400

pub type Shield { pub readonly tiles: List<Tile> } where tiles.size == tile_count

pub fn Shield.new() -> Shield { Shield { tiles: List.filled(tile_count, Tile()) } }

pub spec fn is_no_thicker(now: Shield, earlier: Shield) -> Bool {
  every id in 0..tile_count { now.tiles[id].thickness <= earlier.tiles[id].thickness }
}

// The tile has radiated, and traded heat with its neighbors. Beyond that, it has gained no more
// than the fire gave, and lost nothing unless it's charring.
spec fn is_heat_accounted_for(tile: Tile, earlier: Shield, id: TileId, heat: Temperature) -> Bool {
  start = earlier.tiles[id].temperature
  sideways = neighbors[id].sum(other => (earlier.tiles[other].temperature - start) / spreading_lag)
  gain = tile.temperature - tile_left_alone(earlier.tiles[id]) - sideways
  if heat >= 0 {
    gain <= heat and (gain >= 0 or tile.temperature > charring_point)
  }
}

// One tick of fire, which gives `heat` to a tile at the very middle of the hot spot.
pub fn Shield.burn(edit self, hot_spot: Point, heat: Temperature) {
  claim is_no_thicker(self, old self)
  claim every id, tile in @tiles {
    tile.condition == old @tiles[id].condition
      and has_true_peak(tile, old @tiles[id])
      and if tile.thickness < old @tiles[id].thickness { tile.temperature > charring_point }
  }

  claim every id in 0..tile_count { is_heat_accounted_for(@tiles[id], old self, id, heat) }

  // What spreads is worked out first, so that the order of the tiles makes no difference.
  spread = List.filled_by(tile_count, id => @heat_from_neighbors(id))
  for id in 0..tile_count {
    invariant every done in 0..id { is_heat_accounted_for(@tiles[done], old self, done, heat) }

    @tiles[id].burn(spread[id] + heat * exposure(centers[id], hot_spot) / 100)
  }
}

fn Shield.heat_from_neighbors(self, id: TileId) -> Temperature {
  neighbors[id].sum(other => (@tiles[other].temperature - @tiles[id].temperature) / spreading_lag)
}

// The percentage of the fire that a place gets. Outside the hot spot it's an even 20.
fn exposure(place: Point, hot_spot: Point) -> Int {
  claim 20 <= result <= 100

  nearness = max(100 - 100 * place.squared_distance(hot_spot) / hot_spot_radius.pow(2), 0)
  20 + 80 * nearness * nearness / 10_000
}

// How warm the coolant is as it leaves a tile, if any reached it.
spec fn outflow(earlier: Shield, arrivals: [Temperature?], id: Int) -> Temperature? {
  coolant_after_meeting(earlier.tiles[id].temperature, try arrivals[id])
}

// The tile was cooled by the very coolant that left the tile upstream, or else the tank.
pub spec fn is_cooled_in_turn(
  now: Shield,
  earlier: Shield,
  arrivals: [Temperature?],
  pipe: Pipe,
  id: Int,
) -> Bool {
  coolant = arrivals[id] else return false
  inflow = if tile_upstream(pipe, id) is some(upstream) {
    outflow(earlier, arrivals, upstream)
  } else {
    some(tank_temperature)
  }

  inflow == coolant
    and now.tiles[id].temperature == tile_after_meeting(earlier.tiles[id].temperature, coolant)
}

// Runs coolant through these pipes for a tick. For each tile, it returns how warm the coolant was
// when it got there, if any did.
pub fn Shield.cool(edit self, running: [Pipe]) -> List<Temperature?> {
  proved require is_in_flow_order(running)
  claim every id, tile in @tiles {
    tile.thickness == old @tiles[id].thickness
      and has_true_peak(tile, old @tiles[id])
      and if old @tiles[id].temperature > charring_point {
        tile.condition == old @tiles[id].condition
      }
  }

  claim result.size == tile_count
  claim every id in 0..tile_count {
    (any pipe in running { pipe.first <= id < pipe.end })
      or (@tiles[id] == old @tiles[id] and result[id] is none)
  }

  claim every pipe in running {
    every id in pipe.first..pipe.end { is_cooled_in_turn(self, old self, result, pipe, id) }
  }

  var arrivals = List<Temperature?>.filled(tile_count, none)
  var outlets = List.filled(Pipe.all.size, tank_temperature)
  for at, pipe in running {
    // The claims hold of the pipes that are done, and `outlets` has what left their last tiles.
    invariant every id in 0..tile_count {
      (any done in running[..at] { done.first <= id < done.end })
        or (@tiles[id] == old @tiles[id] and arrivals[id] is none)
    }

    invariant every done in running[..at] {
      every id in done.first..done.end { is_cooled_in_turn(self, old self, arrivals, done, id) }
    }

    invariant every done in running[..at] {
      done == :cabin or outflow(old self, arrivals, done.end - 1) == outlets[Int(done)]
    }

    spec (tiles_before, arrivals_before) = (@tiles, arrivals)
    var coolant = if feeder(pipe) is some(main) { outlets[Int(main)] } else { tank_temperature }
    for id in pipe.first..pipe.end {
      invariant every other in 0..tile_count {
        pipe.first <= other < id
          or (@tiles[other] == tiles_before[other] and arrivals[other] == arrivals_before[other])
      }

      invariant every done in pipe.first..id {
        is_cooled_in_turn(self, old self, arrivals, pipe, done)
      }

      invariant if tile_upstream(pipe, id) is some(upstream) {
        outflow(old self, arrivals, upstream) == coolant
      } else {
        coolant == tank_temperature
      }

      arrivals[id] = coolant
      coolant = @tiles[id].cool(coolant)
    }

    outlets[Int(pipe)] = coolant
  }

  arrivals
}

pub fn Shield.crack(edit self, id: TileId) {
  claim is_no_thicker(self, old self)
  claim every other in 0..tile_count { is_uncooled(@tiles[other], old @tiles[other]) }

  @tiles[id].crack()
}

pub fn Shield.leak_into(self, bay: Bay) -> Temperature {
  bay.tiles.sum(id => @tiles[id].leak()) / bay.tiles.size
}

pub fn Shield.average_leak(self) -> Temperature { @tiles.sum(tile => tile.leak()) / tile_count }

pub fn Shield.hole_count(self) -> Int { @tiles.count(tile => tile.is_burned_through()) }

pub fn Shield.average_thickness(self) -> Int { @tiles.sum(tile => tile.thickness) / tile_count }
