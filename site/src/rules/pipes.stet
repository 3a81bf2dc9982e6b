// The plumbing's plan. Three mains leave the hub, and each forks into two branches. A tenth pipe
// goes to the cabin.

// Tiles are numbered in the order that coolant meets them, so a pipe runs under the tiles from
// `first` up to, but not including, `end`. Tile 0 is the hub, which no pipe cools.
pub table Pipe | mark: Str | first: Size | end: Size {
  main_a       | "A"       | 1           | 7
  branch_1     | "1"       | 7           | 18
  branch_2     | "2"       | 18          | 29
  main_b       | "B"       | 29          | 35
  branch_3     | "3"       | 35          | 46
  branch_4     | "4"       | 46          | 57
  main_c       | "C"       | 57          | 63
  branch_5     | "5"       | 63          | 74
  branch_6     | "6"       | 74          | 85
  cabin        | "0"       | 85          | 85
}

// The main that a branch gets its coolant from. The other pipes come straight from the tank.
pub table feeder(pipe: Pipe) -> Pipe? {
  :branch_1 or :branch_2 => :main_a
  :branch_3 or :branch_4 => :main_b
  :branch_5 or :branch_6 => :main_c
  else                   => none
}

// The tile that coolant has just left when it reaches this one, or none if it comes from the tank.
pub spec fn tile_upstream(pipe: Pipe, tile: Int) -> Int? {
  if tile > pipe.first { return tile - 1 }
  if feeder(pipe) is some(main) { main.end - 1 } else { none }
}

// No pipe is listed twice, and a branch only after its main.
pub spec fn is_in_flow_order(pipes: [Pipe]) -> Bool {
  every at, pipe in pipes {
    not pipes[..at].has(pipe) and if feeder(pipe) is some(main) { pipes[..at].has(main) }
  }
}

pub fn Pipe.title(self) -> Text {
  if self == :cabin { return "Cabin chiller" }
  if feeder(self) is none { "Main {@mark}" } else { "Branch {@mark}" }
}

// The valves that have to be open for this pipe to run, such as "B + 3".
pub fn Pipe.route(self) -> Text {
  if feeder(self) is some(main) { "{main.mark} + {@mark}" } else { @mark }
}

pub fn pipe_under(tile: Int) -> Pipe? {
  Pipe.all.first_where(pipe => pipe.first <= tile < pipe.end)
}
