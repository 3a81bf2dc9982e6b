// A whole reentry. A page can change one only by `steer`, `press`, `douse` and `advance`. What the
// claims here call is in four_rules.stet and flight_spec.stet.
import random
import ./cabin { Cabin, differs_only_by_douses }
import ./crate { Crate, Kind }
import ./douse { Outcome, douse_cost }
import ./flight_spec { has_felt_its_trouble, is_one_tick_on }
import ./four_rules {
  cargo_is_lost_only_past_its_limit, closed_pipes_cool_nothing, coolant_adds_up, no_tile_thickens,
}
import ./honeycomb { tile_count }
import ./mission { Mission }
import ./pipes { Pipe }
import ./plan { Incident, Trouble, schedule_incidents, stow_crates }
import ./plumbing { Plumbing, is_cut_off, obeys_press }
import ./point { Point }
import ./shield { Shield }
import ./units { Temperature, degree, flight_ticks }

// The hot spot can go as far as `farthest_roll`, but past `safe_roll` its flames reach the cabin.
pub const farthest_roll = 4800
pub const safe_roll = 3800
const roll_per_tick = 190

// The flame that's let in by each unit past `safe_roll`, and by each hole. If the first were any
// less, circling outside the ring with the chiller on could win a harder mission by itself.
const spill_per_overhang = 3
const spill_per_hole = 200

// What each percent of the fire gives to the hottest tile, every tick.
pub const heat_per_percent = 560

pub type Flight {
  pub readonly mission: Mission,
  pub readonly tick: Size = 0,
  pub readonly shield: Shield = Shield(),
  pub readonly plumbing: Plumbing,
  pub readonly cabin: Cabin,
  pub readonly hot_spot: Point = Point {},

  // Where the thrusters are taking the hot spot.
  pub readonly aim: Point = Point {},

  // The pipes that ran in the latest tick, and how warm their coolant was as it reached each tile.
  pub readonly running: List<Pipe> = [],
  pub readonly coolant_at: List<Temperature?> = List.filled(tile_count, none),
  pub readonly incidents: List<Incident>,
}
  // Coolant spent plus coolant left always equals what the mission starts with.
  claim @plumbing.tank.spent + @plumbing.tank.left == @mission.coolant
  // No crate goes missing: there's always one of each kind.
  claim @cabin.crates.size == Kind.all.size
  claim every i, crate in @cabin.crates { Int(crate.kind) == i }

pub fn Flight.new(mission: Mission, seed: Int) -> Flight {
  claim result.plumbing.tank.left == result.plumbing.tank.capacity == mission.coolant
  claim every crate in result.cabin.crates { not crate.is_lost() }
  claim every pipe: Pipe { not result.plumbing.valve(pipe).is_open }

  var rng = random.new(seed)
  crates = stow_crates(edit rng)
  incidents = schedule_incidents(edit rng, mission, crates)
  Flight { mission, plumbing: Plumbing(mission.coolant), cabin: Cabin(crates), incidents }
}

pub fn Flight.has_landed(self) -> Bool { @tick >= flight_ticks }

pub fn Flight.crate(self, kind: Kind) -> read Crate {
  claim result.kind == kind

  @cabin.crates[Int(kind)]
}

pub fn Flight.fire(self) -> Int { @mission.fire_at(@tick) }

pub fn Flight.next_hot_spot(self) -> Point { @hot_spot.toward(@aim, roll_per_tick) }

// How far the hot spot is past `safe_roll`.
pub fn Flight.overhang(self) -> Int { max(@hot_spot.distance_from_center() - safe_roll, 0) }

// The heat that reaches the cabin in a tick, around a shield's edge and through its holes.
pub fn Flight.spill_past(self, shield: Shield) -> Temperature {
  (@overhang() * spill_per_overhang + shield.hole_count() * spill_per_hole) * @fire() / 300
}

pub fn Flight.steer(edit self, aim: Point) {
  claim identical(self, Flight { ..old self, aim: @aim })

  @aim = Point {}.toward(aim, farthest_roll)
}

pub fn Flight.press(edit self, pipe: Pipe) {
  claim identical(self, Flight { ..old self, plumbing: @plumbing })
  claim @plumbing.tank == old @plumbing.tank
  claim obeys_press(@plumbing, old @plumbing, pipe)

  @plumbing.press(pipe)
}

// Sends coolant down a crate's pipe, straight to the crate.
pub fn Flight.douse(edit self, kind: Kind) -> Outcome {
  spec target = old @crate(kind)
  spec tank = old @plumbing.tank

  // It's refused for just these reasons, and then nothing changes.
  claim (result == :already_lost) == target.is_lost()
  claim (result == :too_little_coolant) == (not target.is_lost() and tank.left < 50)
  claim (result == :doused)
    == (not target.is_lost() and tank.left >= 50 and not is_cut_off(old @plumbing, target.bay.pipe))
  claim result == :doused or identical(self, old self)

  // It costs exactly 50 units, and takes off 10 degrees, down to 5.
  claim if result == :doused {
    @plumbing.tank.left == tank.left - 50
      and @plumbing.tank.spent == tank.spent + 50
      and @crate(kind).temperature == max(target.temperature - 10 * degree, 5 * degree)
  }

  // Nothing changes but the tank and that crate's temperature, which never rises.
  claim identical(self, Flight { ..old self, plumbing: @plumbing, cabin: @cabin })
  claim every pipe: Pipe { @plumbing.valve(pipe) == old @plumbing.valve(pipe) }
  claim differs_only_by_douses(@cabin, old @cabin)
  claim every i, crate in @cabin.crates { crate.kind == kind or crate == old @cabin.crates[i] }

  // A closed pipe cools nothing beyond it.
  claim every i, crate in @cabin.crates {
    if is_cut_off(old @plumbing, crate.bay.pipe) { crate == old @cabin.crates[i] }
  }

  crate = @crate(kind)
  if crate.is_lost() { return :already_lost }
  if @plumbing.tank.left < douse_cost { return :too_little_coolant }
  if not @plumbing.has_open_path(crate.bay.pipe) { return :pipe_shut }
  @plumbing.spend(douse_cost)
  @cabin.douse(kind)
  :doused
}

// Flies for one tick.
pub fn Flight.advance(edit self) {
  // The brief's four rules.
  claim no_tile_thickens(self, old self)
  claim coolant_adds_up(self, old self)
  claim cargo_is_lost_only_past_its_limit(self, old self)
  claim old @has_landed() or closed_pipes_cool_nothing(self, old self)

  // Nothing changes after the landing. Until then, a tick keeps the game's finer rules too.
  claim if old @has_landed() { identical(self, old self) } else { is_one_tick_on(self, old self) }

  if @has_landed() { return }
  @shield.burn(@hot_spot, @fire() * heat_per_percent)
  @circulate_coolant()
  @cabin.warm(@shield, @spill_past(@shield))
  @hot_spot = @next_hot_spot()
  @plumbing.shake()
  @tick += 1
  if @trouble_due() is some(trouble) { @suffer(trouble) }
}

fn Flight.circulate_coolant(edit self) {
  claim if is_cut_off(old @plumbing, :cabin) { identical(@cabin, old @cabin) }

  @running = @plumbing.pump()
  @coolant_at = @shield.cool(@running)
  if @running.has(:cabin) { @cabin.chill() }
}

// The trouble that strikes as the latest tick ends.
pub fn Flight.trouble_due(self) -> Trouble? {
  @incidents.first_where(incident => incident.tick == @tick)?.trouble
}

fn Flight.suffer(edit self, trouble: Trouble) {
  // This is how a tick comes to show its trouble, which a replay's marks rely on.
  claim if old @trouble_due() == trouble { has_felt_its_trouble(self) }

  match trouble {
    :crack(id) => @shield.crack(id)
    :jam(pipe) => @plumbing.jam(pipe)
    :short_circuit => @cabin.short_circuit()
  }
}
