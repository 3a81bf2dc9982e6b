// What a flight promises beyond the brief's four rules. Only claims call these functions, so that a
// slip in the tick can't change what it's judged by.
import ./cabin { Cabin, air_left_alone, differs_only_by_douses, is_just_as_warm }
import ./flight { Flight, heat_per_percent }
import ./honeycomb { tile_count }
import ./pipes { Pipe, is_in_flow_order }
import ./plan { Trouble }
import ./plumbing { has_same_setting, is_cut_off, is_fairly_served }
import ./shield { Shield, is_cooled_in_turn }
import ./tile { is_uncooled, is_unmended }

// The clock has moved on, no valve has opened or shut, and each rule below has been kept.
pub spec fn is_one_tick_on(now: Flight, earlier: Flight) -> Bool {
  now.tick == earlier.tick + 1
    and now.mission == earlier.mission
    and has_same_setting(now.plumbing, earlier.plumbing)
    and has_true_peaks(now, earlier)
    and no_charring_tile_mends(now, earlier)
    and has_paid_for_its_pipes(now, earlier)
    and running_pipes_cool_in_turn(now, earlier)
    and other_tiles_stay_dry(now, earlier)
    and is_chilled_only_by_chiller(now, earlier)
    and has_felt_its_trouble(now)
}

// The peak that's shown on deck is the hottest that a tile has been, before or after its coolant.
spec fn has_true_peaks(now: Flight, earlier: Flight) -> Bool {
  every id, tile in now.shield.tiles {
    hottest = max(scorched_shield(earlier).tiles[id].temperature, tile.temperature)
    tile.peak == max(earlier.shield.tiles[id].peak, hottest)
  }
}

// A crack gets no nearer to sealing in a tick that chars its tile.
spec fn no_charring_tile_mends(now: Flight, earlier: Flight) -> Bool {
  every id, tile in now.shield.tiles {
    if tile.thickness < earlier.shield.tiles[id].thickness {
      is_unmended(tile, earlier.shield.tiles[id])
    }
  }
}

// A tick costs one unit for each pipe that ran, and so nothing while every path is shut.
spec fn has_paid_for_its_pipes(now: Flight, earlier: Flight) -> Bool {
  is_fairly_served(now.running, now.plumbing)
    and now.plumbing.tank.left == earlier.plumbing.tank.left - now.running.size
}

// A running pipe cools each of its tiles, with coolant that the tiles upstream have warmed.
spec fn running_pipes_cool_in_turn(now: Flight, earlier: Flight) -> Bool {
  every pipe in now.running {
    every id in pipe.first..pipe.end {
      is_cooled_in_turn(now.shield, scorched_shield(earlier), now.coolant_at, pipe, id)
    }
  }
}

// Where no pipe ran, whether it was shut or the tank was dry, a tile is just as the fire left it.
// No coolant shows there, and no crack seals.
spec fn other_tiles_stay_dry(now: Flight, earlier: Flight) -> Bool {
  every id in 0..tile_count {
    (any pipe in now.running { pipe.first <= id < pipe.end })
      or (now.coolant_at[id] is none
        and is_uncooled(now.shield.tiles[id], scorched_shield(earlier).tiles[id]))
  }
}

// The chiller cools the cabin only while it runs. Otherwise the air and the crates end up just as
// the shield's heat leaves them, and the air cools no faster than it would with no fire at all.
spec fn is_chilled_only_by_chiller(now: Flight, earlier: Flight) -> Bool {
  is_in_flow_order(now.running)
    and is_just_as_warm(now.cabin, expected_cabin(earlier, now.running))
    and if is_cut_off(earlier.plumbing, :cabin) or earlier.plumbing.tank.left == 0 {
      now.cabin.air >= air_left_alone(earlier.cabin)
    }
}

// A trouble shows as soon as it's due, unless it's a crack that has no tile left to crack. A replay
// marks a trouble by when it's due, so without this a mark could lead to a moment that shows
// nothing.
pub spec fn has_felt_its_trouble(flight: Flight) -> Bool {
  trouble = flight.trouble_due() else return true
  is_suffering(flight, trouble)
    or (trouble is :crack(id) and flight.shield.tiles[id].thickness == 0)
}

pub spec fn is_suffering(flight: Flight, trouble: Trouble) -> Bool {
  match trouble {
    :crack(id) => flight.shield.tiles[id].is_cracked()
    :jam(pipe) => flight.plumbing.valve(pipe).is_stuck()
    :short_circuit => flight.cabin.shorted_for > 0
  }
}

// No tick has passed, so at most the aim and the valves have changed, and douses have been paid
// for.
pub spec fn differs_only_by_moves(now: Flight, earlier: Flight) -> Bool {
  paid = now.plumbing.tank.spent - earlier.plumbing.tank.spent
  (now.mission, now.tick, now.hot_spot) == (earlier.mission, earlier.tick, earlier.hot_spot)
    and identical(now.shield, earlier.shield)
    and differs_only_by_douses(now.cabin, earlier.cabin)
    and (if paid == 0 { identical(now.cabin, earlier.cabin) } else { paid > 0 and paid % 50 == 0 })
    and has_same_troubles(now, earlier)
}

pub spec fn has_same_troubles(now: Flight, earlier: Flight) -> Bool {
  identical(now.incidents, earlier.incidents)
}

// The shield after one more tick of fire, with no coolant.
pub fn scorched_shield(flight: Flight) -> Shield {
  var shield = flight.shield
  shield.burn(flight.hot_spot, flight.fire() * heat_per_percent)
  shield
}

// The cabin after one more tick, behind a shield that these pipes have cooled.
fn expected_cabin(flight: Flight, running: [Pipe]) -> Cabin {
  proved require is_in_flow_order(running)

  var shield = scorched_shield(flight), cabin = flight.cabin
  _ = shield.cool(running)
  if running.has(:cabin) { cabin.chill() }
  cabin.warm(shield, flight.spill_past(shield))
  cabin
}
