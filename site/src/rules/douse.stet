// A douse's figures, and what can come of one. `Flight.douse` carries it out.
import ./tank { tank_temperature }
import ./units { degree }

// It spends this many units, and takes this much off its crate, but never goes below the floor.
pub const douse_cost = 50
pub const douse_cooling = 10 * degree
pub const douse_floor = tank_temperature

// Each case but the first is a reason to refuse it.
pub type Outcome = doused | already_lost | too_little_coolant | pipe_shut
