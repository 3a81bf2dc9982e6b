// The brief's four rules, from the end of one tick to the end of the next. Only claims call these.
import ./crate { is_fairly_judged }
import ./flight { Flight }
import ./flight_spec { scorched_shield }
import ./pipes { Pipe }
import ./plumbing { is_cut_off }
import ./shield { is_no_thicker }

pub spec fn no_tile_thickens(now: Flight, earlier: Flight) -> Bool {
  is_no_thicker(now.shield, earlier.shield)
}

// Coolant spent plus coolant left stays the same, and none comes back.
pub spec fn coolant_adds_up(now: Flight, earlier: Flight) -> Bool {
  (tank, earlier_tank) = (now.plumbing.tank, earlier.plumbing.tank)
  tank.spent + tank.left == earlier_tank.spent + earlier_tank.left
    and tank.left <= earlier_tank.left
}

pub spec fn cargo_is_lost_only_past_its_limit(now: Flight, earlier: Flight) -> Bool {
  every i, crate in now.cabin.crates { is_fairly_judged(crate, earlier.cabin.crates[i]) }
}

// The tiles beyond a closed valve end up just as warm as the fire alone leaves them.
pub spec fn closed_pipes_cool_nothing(now: Flight, earlier: Flight) -> Bool {
  every pipe: Pipe {
    if is_cut_off(now.plumbing, pipe) {
      every id in pipe.first..pipe.end {
        now.shield.tiles[id].temperature == scorched_shield(earlier).tiles[id].temperature
      }
    }
  }
}

pub spec fn keeps_the_rules(now: Flight, earlier: Flight) -> Bool {
  no_tile_thickens(now, earlier)
    and coolant_adds_up(now, earlier)
    and cargo_is_lost_only_past_its_limit(now, earlier)
    and closed_pipes_cool_nothing(now, earlier)
}
