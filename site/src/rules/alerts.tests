import ./flying { fly }

fn fly_until(edit flight: Flight, is_wanted: fn(Alert) -> Bool) -> Alert {
  while not flight.has_landed() {
    if alerts_of(flight).first_where(is_wanted) is some(alert) { return alert }
    flight.advance()
  }

  panic("the alert never came")
}

test "doing what a crack's alert says seals it" {
  var flight = Flight(:orbit, each(0..6))
  alert = fly_until(edit flight, it => it is :crack(_))
  :crack(pipe) = alert else panic("it's a crack")
  for other in Pipe.all {
    if pipe.route().contains(other.mark) { flight.press(other) }
  }

  fly(edit flight, 60)
  expect not alerts_of(flight).has(alert)
  expect flight.shield.tiles.count(tile => tile.condition == :sealed) == 1
}

test "a dry branch is reported until its main is opened" {
  var flight = Flight(:orbit, 0)
  flight.steer(Point { x: 1 })
  flight.press(:branch_4)
  expect alerts_of(flight) == [:dry_branch(:branch_4, main: :main_b)]
  flight.press(:main_b)
  expect alerts_of(flight).is_empty()
}

test "a crack is listed ahead of the advice about dry branches" {
  var flight = Flight(:orbit, 7)
  for pipe in [Pipe.branch_1, :branch_3] { flight.press(pipe) }
  _ = fly_until(edit flight, it => it is :crack(_))
  expect alerts_of(flight).map(alert => alert.title()) == [
    "Crack on Main C",
    "Branch 1 is open, but dry",
    "Branch 3 is open, but dry",
    "Drag the fire around",
  ]
}

test "there's a warning before the first hole, and before the first loss" {
  var flight = Flight(:moon, each(0..6))
  _ = fly_until(edit flight, it => it == :wearing_thin)
  expect flight.shield.hole_count() == 0
  _ = fly_until(edit flight, it => it is :crate_in_danger(_, _))
  expect flight.cabin.saved_count() == 6
}

expect Alert.cabin_hot.advice(false).starts_with("There's no coolant left")
