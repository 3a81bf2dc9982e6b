// A whole reentry. A page can change one only by `steer`, `press`, `douse` and `advance`.
import random
import ./cabin { Cabin, air_left_alone, differs_only_by_douses, is_just_as_warm }
import ./crate { Crate, Kind, is_fairly_judged }
import ./douse { Outcome, douse_cost }
import ./honeycomb { tile_count }
import ./mission { Mission }
import ./pipes { Pipe, is_in_flow_order }
import ./plan { Incident, Trouble, schedule_incidents, stow_crates }
import ./plumbing { Plumbing, has_same_setting, is_cut_off, is_fairly_served, obeys_press }
import ./point { Point }
import ./shield { Shield, is_cooled_in_turn, is_no_thicker }
import ./tile { is_uncooled, is_unmended }
import ./units { Temperature, degree, flight_ticks }

// The hot spot can go as far as `farthest_roll`, but past `safe_roll` its flames reach the cabin.
pub const farthest_roll = 4800
pub const safe_roll = 3800
const roll_per_tick = 190

// The flame that's let in by each unit past `safe_roll`, and by each hole. If the first were any
// less, circling outside the ring with the chiller on could win a harder mission by itself.
const spill_per_overhang = 3
const spill_per_hole = 200

// What each percent of the fire gives to the hottest tile, every tick.
const heat_per_percent = 560

pub type Flight {
  pub readonly mission: Mission,
  pub readonly tick: Size = 0,
  pub readonly shield: Shield = Shield(),
  pub readonly plumbing: Plumbing,
  pub readonly cabin: Cabin,
  pub readonly hot_spot: Point = Point {},

  // Where the thrusters are taking the hot spot.
  pub readonly aim: Point = Point {},

  // The pipes that ran in the latest tick, and how warm their coolant was as it reached each tile.
  pub readonly running: List<Pipe> = [],
  pub readonly coolant_at: List<Temperature?> = List.filled(tile_count, none),
  incidents: List<Incident>,
}
  // Coolant spent plus coolant left always equals what the mission starts with.
  claim @plumbing.tank.spent + @plumbing.tank.left == @mission.coolant
  // No crate goes missing: there's always one of each kind.
  claim @cabin.crates.size == Kind.all.size
  claim every i, crate in @cabin.crates { Int(crate.kind) == i }

pub fn Flight.new(mission: Mission, seed: Int) -> Flight {
  claim result.plumbing.tank.left == result.plumbing.tank.capacity == mission.coolant
  claim every crate in result.cabin.crates { not crate.is_lost() }
  claim every pipe: Pipe { not result.plumbing.valve(pipe).is_open }

  var rng = random.new(seed)
  crates = stow_crates(edit rng)
  incidents = schedule_incidents(edit rng, mission, crates)
  Flight { mission, plumbing: Plumbing(mission.coolant), cabin: Cabin(crates), incidents }
}

pub fn Flight.has_landed(self) -> Bool { @tick >= flight_ticks }

pub fn Flight.crate(self, kind: Kind) -> read Crate {
  claim result.kind == kind

  @cabin.crates[Int(kind)]
}

pub fn Flight.fire(self) -> Int { @mission.fire_at(@tick) }

pub fn Flight.next_hot_spot(self) -> Point { @hot_spot.toward(@aim, roll_per_tick) }

// How far the hot spot is past `safe_roll`.
pub fn Flight.overhang(self) -> Int { max(@hot_spot.distance_from_center() - safe_roll, 0) }

// The heat that reaches the cabin in a tick, around the shield's edge and through its holes.
pub fn Flight.spill(self) -> Temperature {
  (@overhang() * spill_per_overhang + @shield.hole_count() * spill_per_hole) * @fire() / 300
}

pub fn Flight.steer(edit self, aim: Point) {
  claim identical(self, Flight { ..old self, aim: @aim })

  @aim = Point {}.toward(aim, farthest_roll)
}

pub fn Flight.press(edit self, pipe: Pipe) {
  claim identical(self, Flight { ..old self, plumbing: @plumbing })
  claim @plumbing.tank == old @plumbing.tank
  claim obeys_press(@plumbing, old @plumbing, pipe)

  @plumbing.press(pipe)
}

// Sends coolant down a crate's pipe, straight to the crate.
pub fn Flight.douse(edit self, kind: Kind) -> Outcome {
  spec target = old @crate(kind)
  spec tank = old @plumbing.tank

  // It's refused for just these reasons, and then nothing changes.
  claim (result == :already_lost) == target.is_lost()
  claim (result == :too_little_coolant) == (not target.is_lost() and tank.left < 50)
  claim (result == :doused)
    == (not target.is_lost() and tank.left >= 50 and not is_cut_off(old @plumbing, target.bay.pipe))
  claim result == :doused or identical(self, old self)

  // It costs exactly 50 units, and takes off 10 degrees, down to 5.
  claim if result == :doused {
    @plumbing.tank.left == tank.left - 50
      and @plumbing.tank.spent == tank.spent + 50
      and @crate(kind).temperature == max(target.temperature - 10 * degree, 5 * degree)
  }

  // Nothing changes but the tank and that crate's temperature, which never rises.
  claim identical(self, Flight { ..old self, plumbing: @plumbing, cabin: @cabin })
  claim every pipe: Pipe { @plumbing.valve(pipe) == old @plumbing.valve(pipe) }
  claim differs_only_by_douses(@cabin, old @cabin)
  claim every i, crate in @cabin.crates { crate.kind == kind or crate == old @cabin.crates[i] }

  // A closed pipe cools nothing beyond it.
  claim every i, crate in @cabin.crates {
    if is_cut_off(old @plumbing, crate.bay.pipe) { crate == old @cabin.crates[i] }
  }

  crate = @crate(kind)
  if crate.is_lost() { return :already_lost }
  if @plumbing.tank.left < douse_cost { return :too_little_coolant }
  if not @plumbing.has_open_path(crate.bay.pipe) { return :pipe_shut }
  @plumbing.spend(douse_cost)
  @cabin.douse(kind)
  :doused
}

// Flies for one tick.
pub fn Flight.advance(edit self) {
  // A tile never regains thickness.
  claim is_no_thicker(@shield, old @shield)

  // The peak that's shown on deck is the hottest that a tile has been, before or after its coolant.
  claim old @has_landed() or every id, tile in @shield.tiles {
    hottest = max((old self).scorched_shield().tiles[id].temperature, tile.temperature)
    tile.peak == max(old @shield.tiles[id].peak, hottest)
  }

  // A crack gets no nearer to sealing in a tick that chars its tile.
  claim every id, tile in @shield.tiles {
    if tile.thickness < old @shield.tiles[id].thickness { is_unmended(tile, old @shield.tiles[id]) }
  }

  // Coolant spent plus coolant left equals what there was at the start, and none comes back.
  claim @plumbing.tank.spent + @plumbing.tank.left == old @plumbing.tank.capacity
  claim @plumbing.tank.left <= old @plumbing.tank.left

  // A tick costs one unit for each pipe that ran, and so nothing while every path is shut.
  claim old @has_landed() or is_fairly_served(@running, @plumbing)
  claim old @has_landed() or @plumbing.tank.left == old @plumbing.tank.left - @running.size
  claim if every pipe: Pipe { is_cut_off(old @plumbing, pipe) } {
    @plumbing.tank == old @plumbing.tank
  }

  // Cargo is lost only when its own temperature passes its shown limit.
  claim @cabin.crates.size == old @cabin.crates.size
  claim every i, crate in @cabin.crates { is_fairly_judged(crate, old @cabin.crates[i]) }

  // Only a press opens or shuts a valve.
  claim has_same_setting(@plumbing, old @plumbing)

  // A closed pipe cools nothing beyond it: those tiles end up just as the fire alone leaves them.
  claim old @has_landed() or every pipe: Pipe {
    if is_cut_off(old @plumbing, pipe) {
      every id in pipe.first..pipe.end {
        @shield.tiles[id].temperature == (old self).scorched_shield().tiles[id].temperature
      }
    }
  }

  // Nor does an open one once the tank is dry. Where no pipe ran, no coolant shows and no crack
  // seals.
  claim old @has_landed() or every id in 0..tile_count {
    (any pipe in @running { pipe.first <= id < pipe.end })
      or (@coolant_at[id] is none
        and is_uncooled(@shield.tiles[id], (old self).scorched_shield().tiles[id]))
  }

  // A running pipe cools each of its tiles, with coolant that the tiles upstream have warmed.
  claim old @has_landed() or every pipe in @running {
    every id in pipe.first..pipe.end {
      is_cooled_in_turn(@shield, (old self).scorched_shield(), @coolant_at, pipe, id)
    }
  }

  // The chiller cools the cabin only while it runs. Otherwise the air and the crates end up just as
  // the shield's heat leaves them, and the air cools no faster than it would with no fire at all.
  claim old @has_landed() or is_just_as_warm(@cabin, (old self).expected_cabin(@running))
  claim if is_cut_off(old @plumbing, :cabin) or old @plumbing.tank.left == 0 {
    old @has_landed() or @cabin.air >= air_left_alone(old @cabin)
  }

  claim old @has_landed() or has_felt_its_trouble(self)

  // The clock runs until the landing, and after that nothing changes.
  claim if old @has_landed() { identical(self, old self) } else { @tick == old @tick + 1 }
  claim @mission == old @mission

  if @has_landed() { return }
  @shield.burn(@hot_spot, @fire() * heat_per_percent)
  @circulate_coolant()
  @cabin.warm(@shield, @spill())
  @hot_spot = @next_hot_spot()
  @plumbing.shake()
  @tick += 1
  if @trouble_due() is some(trouble) { @suffer(trouble) }
}

// No tick has passed, so at most the aim and the valves have changed, and douses have been paid
// for.
pub spec fn differs_only_by_moves(now: Flight, earlier: Flight) -> Bool {
  paid = now.plumbing.tank.spent - earlier.plumbing.tank.spent
  (now.mission, now.tick, now.hot_spot) == (earlier.mission, earlier.tick, earlier.hot_spot)
    and identical(now.shield, earlier.shield)
    and differs_only_by_douses(now.cabin, earlier.cabin)
    and (if paid == 0 { identical(now.cabin, earlier.cabin) } else { paid > 0 and paid % 50 == 0 })
    and has_same_troubles(now, earlier)
}

pub spec fn has_same_troubles(now: Flight, earlier: Flight) -> Bool {
  identical(now.incidents, earlier.incidents)
}

// The brief's four rules, from the end of one tick to the end of the next.
pub spec fn keeps_the_rules(now: Flight, earlier: Flight) -> Bool {
  (tank, earlier_tank) = (now.plumbing.tank, earlier.plumbing.tank)
  is_no_thicker(now.shield, earlier.shield)
    and tank.spent + tank.left == earlier_tank.spent + earlier_tank.left
    and tank.left <= earlier_tank.left
    and (every i, crate in now.cabin.crates { is_fairly_judged(crate, earlier.cabin.crates[i]) })
    and every pipe: Pipe {
      if is_cut_off(now.plumbing, pipe) {
        every id in pipe.first..pipe.end {
          now.shield.tiles[id].temperature == earlier.scorched_shield().tiles[id].temperature
        }
      }
    }
}

// The shield after one more tick of fire, with no coolant. Only claims call this function and the
// next, so that a slip in the tick can't change what it's judged by.
fn Flight.scorched_shield(self) -> Shield {
  var shield = @shield
  shield.burn(@hot_spot, @fire() * heat_per_percent)
  shield
}

// The cabin after one more tick, behind a shield that these pipes have cooled.
fn Flight.expected_cabin(self, running: [Pipe]) -> Cabin {
  proved require is_in_flow_order(running)

  var shield = @scorched_shield(), cabin = @cabin
  _ = shield.cool(running)
  if running.has(:cabin) { cabin.chill() }
  cabin.warm(shield, Flight { ..self, shield }.spill())
  cabin
}

fn Flight.circulate_coolant(edit self) {
  claim if is_cut_off(old @plumbing, :cabin) { identical(@cabin, old @cabin) }

  @running = @plumbing.pump()
  @coolant_at = @shield.cool(@running)
  if @running.has(:cabin) { @cabin.chill() }
}

// The trouble that strikes as the latest tick ends.
pub fn Flight.trouble_due(self) -> Trouble? {
  @incidents.first_where(incident => incident.tick == @tick)?.trouble
}

pub spec fn is_suffering(flight: Flight, trouble: Trouble) -> Bool {
  match trouble {
    :crack(id) => flight.shield.tiles[id].is_cracked()
    :jam(pipe) => flight.plumbing.valve(pipe).is_stuck()
    :short_circuit => flight.cabin.shorted_for > 0
  }
}

// A trouble shows as soon as it's due, unless it's a crack that has no tile left to crack.
pub spec fn has_felt_its_trouble(flight: Flight) -> Bool {
  trouble = flight.trouble_due() else return true
  is_suffering(flight, trouble)
    or (trouble is :crack(id) and flight.shield.tiles[id].thickness == 0)
}

fn Flight.suffer(edit self, trouble: Trouble) {
  claim if old @trouble_due() == trouble { has_felt_its_trouble(self) }

  match trouble {
    :crack(id) => @shield.crack(id)
    :jam(pipe) => @plumbing.jam(pipe)
    :short_circuit => @cabin.short_circuit()
  }
}
