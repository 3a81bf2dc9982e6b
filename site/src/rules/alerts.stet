// What needs the player's attention. An alert lasts exactly as long as its cause.
import ./crate { Kind }
import ./flight { Flight }
import ./honeycomb { nearest_tile }
import ./pipes { Pipe, feeder }
import ./point { Point }
import ./tile { full_thickness }

pub type Alert =
  | crate_in_danger(Kind, Pipe)
  | crack(Pipe)
  | stuck(Pipe, is_open: Bool)
  | short_circuit
  | cabin_hot
  | spilling
  | wearing_thin
  | holes(Int)
  | dry_branch(Pipe, main: Pipe)
  | not_steering

// The most pressing come first.
pub fn alerts_of(flight: Flight) -> List<Alert> {
  // A small screen shows only the first few, so nothing that can wait may hide something urgent.
  claim every i in 1..result.size {
    if result[i].is_urgent() { result[i - 1].is_urgent() }
  }

  var alerts = List<Alert>()
  for crate in flight.cabin.crates {
    if crate.is_in_danger() { alerts.push(:crate_in_danger(crate.kind, crate.bay.pipe)) }
  }

  // A hot cabin puts several crates in danger at once, so it goes before them as their cause.
  if cabin_alert(flight) is some(alert) { alerts.insert(0, alert) }
  for pipe in Pipe.all { alerts.append(pipe_alerts(flight, pipe)) }
  (alerts + steering_alerts(flight)).sorted_by(alert => not alert.is_urgent())
}

fn cabin_alert(flight: Flight) -> Alert? {
  if flight.cabin.shorted_for > 0 { return :short_circuit }
  if flight.cabin.is_too_hot() { :cabin_hot } else { none }
}

fn pipe_alerts(flight: Flight, pipe: Pipe) -> List<Alert> {
  var alerts = List<Alert>()
  valve = flight.plumbing.valve(pipe)
  if flight.shield.tiles[pipe.first..pipe.end].any(tile => tile.is_cracked()) {
    alerts.push(:crack(pipe))
  }

  if valve.is_stuck() { alerts.push(:stuck(pipe, is_open: valve.is_open)) }
  if valve.is_open and feeder(pipe) is some(main) and not flight.plumbing.valve(main).is_open {
    alerts.push(:dry_branch(pipe, main: main))
  }

  alerts
}

fn steering_alerts(flight: Flight) -> List<Alert> {
  var alerts = List<Alert>()
  if flight.overhang() > 0 { alerts.push(:spilling) }
  if flight.shield.tiles[nearest_tile(flight.hot_spot)].thickness < full_thickness / 3 {
    alerts.push(:wearing_thin)
  }

  if flight.shield.hole_count() > 0 { alerts.push(:holes(flight.shield.hole_count())) }
  if flight.aim == Point {} { alerts.push(:not_steering) }
  alerts
}

// The others are only advice.
pub fn Alert.is_alarm(self) -> Bool {
  not (self is :not_steering | :dry_branch(_, _) | :wearing_thin | :spilling)
}

// Nothing can be done about a hole, and its alarm stays for the rest of the flight.
fn Alert.is_urgent(self) -> Bool { @is_alarm() and self is not :holes(_) }

pub fn Alert.title(self) -> Text {
  match self {
    :crate_in_danger(kind, _) => "{kind.label} crate is near its limit"
    :crack(pipe) => "Crack on {pipe.title()}"
    :stuck(pipe, true) => "{pipe.title()} is stuck open"
    :stuck(pipe, false) => "{pipe.title()} is stuck shut"
    :short_circuit => "Cabin alarm: short circuit"
    :cabin_hot => "Cabin alarm: hot air"
    :spilling => "Flames are over the edge"
    :wearing_thin => "The shield is thin here"
    :holes(count) => "{count.with_noun("tile", "tiles")} burned through"
    :dry_branch(pipe, _) => "{pipe.title()} is open, but dry"
    :not_steering => "Drag the fire around"
  }
}

pub fn Alert.advice(self, has_coolant: Bool) -> Text {
  match self {
    :spilling => "Outside the dotted ring, they heat the cabin."
    :wearing_thin => "Drag the fire onto bigger tiles."
    :holes(_) => "Each hole lets fire into the cabin."
    :not_steering => "Tiles shrink as they char. Share out the wear, and spare those over crates."
    :stuck(_, _) => "Keep pressing its valve to knock it free."
    _ if not has_coolant =>
      "There's no coolant left. Keep the fire on thick tiles, away from the crates."
    :crate_in_danger(_, pipe) => "Keep the fire away, and open {pipe.route()}."
    :crack(pipe) => "To seal it, keep the fire away and open {pipe.route()}."
    :short_circuit | :cabin_hot => "It warms every crate. Run the chiller."
    :dry_branch(_, main) => "Its coolant comes through {main.title()}, which is shut."
  }
}
