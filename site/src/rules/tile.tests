test "a tile chars only above the charring point" {
  var tile = Tile()
  tile.burn(885 * degree)
  expect tile.temperature == charring_point and tile.thickness == full_thickness

  var hotter = Tile()
  hotter.burn(1485 * degree)
  expect hotter.thickness == 39_850_000 and hotter.peak == 1490 * degree
}

test "a cracked tile wears three times as fast" {
  var tile = Tile()
  tile.crack()
  tile.burn(1485 * degree)
  expect tile.thickness == 39_550_000
}

test "a tile that's left in the fire burns through, and stays gone when it cools" {
  var tile = Tile()
  for _ in 0..400 { tile.burn(50 * degree) }
  for _ in 0..2000 { tile.burn(0) }
  expect tile.is_burned_through() and tile.temperature < 16 * degree
  expect tile.peak > 2000 * degree
}

test "six seconds of coolant seal a crack, but not while the tile is charring" {
  var tile = Tile { temperature: 1500 * degree, peak: 1500 * degree }
  tile.crack()
  for _ in 0..100 { _ = tile.cool(1500 * degree) }
  tile.temperature = 500 * degree
  for _ in 0..29 { _ = tile.cool(0) }
  expect tile.is_cracked()
  _ = tile.cool(0)
  expect tile.condition == :sealed
}

test "thin and cracked tiles leak more" {
  hot = Tile { temperature: 1015 * degree, peak: 1015 * degree }
  expect hot.leak() == 20 * degree
  expect Tile { ..hot, thickness: 20 * millimeter }.leak() == 140 * degree
  expect Tile { ..hot, condition: :cracked(1) }.leak() == 250 * degree
  expect Tile { ..hot, thickness: 0 }.leak() == 1000 * degree
}

test "heat from hot coolant counts toward a tile's peak" {
  var tile = Tile()
  _ = tile.cool(515 * degree)
  expect tile.temperature == 35 * degree and tile.peak == 35 * degree
  _ = tile.cool(10 * degree)
  expect tile.temperature == 34 * degree and tile.peak == 35 * degree
}
