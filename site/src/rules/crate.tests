import ./honeycomb { bays }

test "a crate survives at its limit, is lost just past it, and doesn't come back" {
  var crate = Crate { kind: :living, bay: bays[0], temperature: 45_000, peak: 45_000 }
  crate.soak(45_149, 0)
  expect crate.is_in_danger() and not crate.is_lost()
  crate.soak(45_150, 0)
  expect crate.is_lost() and whole_degrees(crate.temperature) == 46
  for _ in 0..1000 { crate.soak(0, 0) }
  expect crate.is_lost() and not crate.is_in_danger() and crate.peak == 45_001
}

test "a short blast of heat around a crate doesn't lose it" {
  var crate = Crate(:living, bays[0])
  crate.soak(18 * degree, 1500 * degree)
  expect crate.temperature == 28 * degree and not crate.is_in_danger() and not crate.is_lost()
}

test "the air is blamed only if it added more than the bay did, and the blame never shifts" {
  (from_bay, cause) = each((49_999, Cause.cabin_air), (50_000, Cause.own_tiles))
  var crate = Crate { kind: :living, bay: bays[0], temperature: 45_000, peak: 45_000 }
  crate.soak(68 * degree, from_bay)
  expect crate.lost_to == cause
  if cause == :cabin_air { crate.soak(0, 900 * degree) } else { crate.soak(900 * degree, 0) }
  expect crate.lost_to == cause
}
