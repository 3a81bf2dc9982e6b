import ./honeycomb { bays }

test "a short circuit sets off the alarm, unless the chiller runs" {
  is_chilled = each(false, true)
  var cabin = Cabin([])
  cabin.short_circuit()
  for _ in 0..125 {
    cabin.warm(Shield(), 0)
    if is_chilled { cabin.chill() }
  }

  expect cabin.is_too_hot() != is_chilled and cabin.shorted_for == 0
}

test "a hole cooks the crate behind it, and spares a frailer one across the shield" {
  var shield = Shield(), cabin = Cabin([Crate(:hardware, bays[1]), Crate(:living, bays[5])])
  for _ in 0..400 {
    shield.burn(bays[1].center(), 50 * degree)
    cabin.warm(shield, 0)
  }

  expect cabin.crates.map(crate => crate.is_lost()) == [true, false]
  expect cabin.saved_count() == 1
}

test "a crate is warmed by the air, and by the three tiles of its own bay" {
  var shield = Shield()
  for _ in 0..400 { shield.burn(bays[1].center(), 50 * degree) }
  var cabin = Cabin(bays.map(bay => Crate(:hardware, bay)))
  cabin.warm(shield, 3 * degree)

  leaks = shield.tiles.map(tile => tile.leak())
  expect cabin.air == 21 * degree + leaks.sum() / 85 / 12 / 400
  for crate in cabin.crates {
    surroundings = cabin.air + crate.bay.tiles.sum(id => leaks[id]) / 3 / 4
    expect crate.temperature == 18 * degree + (surroundings - 18 * degree) / 150
  }
}

test "the alarm starts just above 35 degrees" {
  expect not Cabin { crates: [], air: 35_000 }.is_too_hot()
  expect Cabin { crates: [], air: 35_001 }.is_too_hot()
}
