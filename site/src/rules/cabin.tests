import ./honeycomb { bays }

test "a short circuit sets off the alarm, unless the chiller runs" {
  is_chilled = each(false, true)
  var cabin = Cabin([])
  cabin.short_circuit()
  for _ in 0..125 {
    cabin.warm(Shield(), 0)
    if is_chilled { cabin.chill() }
  }

  expect cabin.is_too_hot() != is_chilled and cabin.shorted_for == 0
}

test "a hole cooks the crate behind it, and spares a frailer one across the shield" {
  var shield = Shield(), cabin = Cabin([Crate(:hardware, bays[1]), Crate(:living, bays[5])])
  for _ in 0..400 {
    shield.burn(bays[1].center(), 50 * degree)
    cabin.warm(shield, 0)
  }

  expect cabin.crates.map(crate => crate.is_lost) == [true, false]
  expect cabin.saved_count() == 1
}
