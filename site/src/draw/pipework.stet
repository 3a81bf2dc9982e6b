// The pipes, seen through the tiles. Running coolant goes from blue through white to pink as it
// warms.
import browser
import ../rules/flight { Flight }
import ../rules/honeycomb { centers }
import ../rules/pipes { Pipe, feeder }
import ./brush { Pen, fill_circle, stroke, stroke_dashed }
import ./color { coolant_color }
import ./vector { Vector }

// The center of the tile that a pipe comes from, just before this one.
fn upstream_of(pipe: Pipe, id: Int) -> Vector {
  if id > pipe.first { return Vector.at(centers[id - 1]) }
  if feeder(pipe) is some(main) { Vector.at(centers[main.end - 1]) } else { Vector {} }
}

pub fn valve_place(pipe: Pipe) -> Vector {
  upstream_of(pipe, pipe.first).mix(Vector.at(centers[pipe.first]), 0.66)
}

pub fn draw_pipes(pen: Pen, flight: Flight, time: F64) {
  for pipe in Pipe.all {
    pen.begin_path()
    for id in pipe.first..pipe.end { trace_bend(pen, pipe, id) }

    // The dark edge shows on a glowing tile, and the gray core on a cold one.
    stroke(pen, "#0d0810e6", if feeder(pipe) is none { 200.0 } else { 156.0 })
    stroke(pen, "#a8a4ac", if feeder(pipe) is none { 100.0 } else { 64.0 })
  }

  for pipe in flight.running { draw_coolant(pen, flight, pipe, time) }
  fill_circle(pen, Vector {}, 130.0, "#1d2436")
  stroke(pen, "#aab4c8", 40.0)
}

fn draw_coolant(pen: Pen, flight: Flight, pipe: Pipe, time: F64) {
  pen.save()
  pen.line_cap = :butt
  for id in pipe.first..pipe.end {
    color = coolant_color(flight.coolant_at[id] else continue)
    pen.begin_path()
    trace_bend(pen, pipe, id)
    stroke(pen, color.css(0.2), 300.0)
    stroke(pen, color.css(), 120.0)
    stroke_dashed(pen, "#06305088", 50.0, [110.0, 200.0], offset: -time * 900.0)
  }

  pen.restore()
}

// The length of pipe under one tile, from where it comes in to where it leaves.
fn trace_bend(pen: Pen, pipe: Pipe, id: Int) {
  center = Vector.at(centers[id])
  inlet = upstream_of(pipe, id).mix(center, if id == pipe.first { 0.0 } else { 0.5 })
  pen.move_to(inlet.x, inlet.y)
  if id + 1 == pipe.end {
    pen.line_to(center.x, center.y)
    return
  }

  outlet = center.mix(Vector.at(centers[id + 1]), 0.5)
  pen.arc_to(center.x, center.y, outlet.x, outlet.y, 170)
  pen.line_to(outlet.x, outlet.y)
}
