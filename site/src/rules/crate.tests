import ./honeycomb { bays }

test "a crate survives at its limit, is lost just past it, and doesn't come back" {
  var crate = Crate { kind: :living, bay: bays[0], temperature: 45_000, peak: 45_000 }
  crate.soak(45_149)
  expect crate.is_in_danger() and not crate.is_lost
  crate.soak(45_150)
  expect crate.is_lost and whole_degrees(crate.temperature) == 46
  for _ in 0..1000 { crate.soak(0) }
  expect crate.is_lost and not crate.is_in_danger() and crate.peak == 45_001
}

test "a short blast of heat around a crate doesn't lose it" {
  var crate = Crate(:living, bays[0])
  crate.soak(1518 * degree)
  expect crate.temperature == 28 * degree and not crate.is_in_danger() and not crate.is_lost
}
