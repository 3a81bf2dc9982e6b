// The valves, and which pipes get coolant from the tank.
import ./pipes { Pipe, feeder, is_in_flow_order }
import ./tank { Tank }
import ./units { ticks_per_second }

const ticks_stuck = 40 * ticks_per_second
const ticks_per_knock = 5 * ticks_per_second

pub data Valve { is_open: Bool = false, stuck_for: Size = 0 }

pub fn Valve.is_stuck(self) -> Bool { @stuck_for > 0 }

pub type Plumbing { pub readonly tank: Tank, valves: List<Valve> }
  where valves.size == Pipe.all.size

pub fn Plumbing.new(coolant: Size) -> Plumbing {
  claim every pipe: Pipe { not result.valve(pipe).is_open }

  Plumbing { tank: Tank(coolant), valves: List.filled(Pipe.all.size, Valve {}) }
}

pub fn Plumbing.valve(self, pipe: Pipe) -> Valve { @valves[Int(pipe)] }

// Every valve that was open still is, and so is every one that was shut.
pub spec fn has_same_setting(now: Plumbing, earlier: Plumbing) -> Bool {
  every pipe: Pipe { now.valve(pipe).is_open == earlier.valve(pipe).is_open }
}

// The pressed valve has turned unless it was stuck, and no other has changed.
pub spec fn obeys_press(now: Plumbing, earlier: Plumbing, pressed: Pipe) -> Bool {
  has_turned = now.valve(pressed).is_open != earlier.valve(pressed).is_open
  has_turned == (earlier.valve(pressed).stuck_for == 0)
    and every other: Pipe { other == pressed or now.valve(other) == earlier.valve(other) }
}

// Turns a valve. If it's stuck, this is a knock, which frees it sooner.
pub fn Plumbing.press(edit self, pipe: Pipe) {
  claim @tank == old @tank
  claim obeys_press(self, old self, pipe)

  edit valve = @valves[Int(pipe)]
  if valve.is_stuck() {
    valve.stuck_for = max(valve.stuck_for - ticks_per_knock, 0)
  } else {
    valve.is_open = not valve.is_open
  }
}

// Sticks a valve as it stands, whether that's open or shut.
pub fn Plumbing.jam(edit self, pipe: Pipe) {
  claim has_same_setting(self, old self) and @tank == old @tank

  @valves[Int(pipe)].stuck_for = ticks_stuck
}

// The shaking of the capsule works stuck valves loose, a tick at a time.
pub fn Plumbing.shake(edit self) {
  claim has_same_setting(self, old self) and @tank == old @tank

  for edit valve in @valves { valve.stuck_for = max(valve.stuck_for - 1, 0) }
}

// Whether there's a closed valve anywhere between the tank and this pipe's tiles.
pub spec fn is_cut_off(plumbing: Plumbing, pipe: Pipe) -> Bool {
  not plumbing.valve(pipe).is_open
    or (feeder(pipe) is some(main) and not plumbing.valve(main).is_open)
}

pub fn Plumbing.has_open_path(self, pipe: Pipe) -> Bool {
  claim result == not is_cut_off(self, pipe)

  is_fed = if feeder(pipe) is some(main) { @valve(main).is_open } else { true }
  is_fed and @valve(pipe).is_open
}

pub fn Plumbing.spend(edit self, units: Size) {
  proved require units <= @tank.left

  @tank.spend(units)
}

// These pipes are the ones with an open path, each of them once. One may be left out only if the
// tank ends up dry.
pub spec fn is_fairly_served(running: [Pipe], plumbing: Plumbing) -> Bool {
  (every pipe in running { not is_cut_off(plumbing, pipe) })
    and (plumbing.tank.left == 0
      or every pipe: Pipe { running.has(pipe) or is_cut_off(plumbing, pipe) })
    and is_in_flow_order(running)
}

// Spends one unit on each pipe that coolant can reach, and returns those pipes. If the tank runs
// dry partway, a main is served before its branches.
pub fn Plumbing.pump(edit self) -> List<Pipe> {
  claim is_fairly_served(result, self)
  claim if every pipe: Pipe { is_cut_off(old self, pipe) } { result.is_empty() }
  claim @tank.spent == old @tank.spent + result.size
  claim @tank.capacity == old @tank.capacity and @valves == old @valves

  var running = List<Pipe>()
  for pipe in Pipe.all {
    is_fed = if feeder(pipe) is some(main) { running.has(main) } else { true }
    if is_fed and @valve(pipe).is_open and @tank.left > 0 {
      @tank.spend(1)
      running.push(pipe)
    }
  }

  running
}
