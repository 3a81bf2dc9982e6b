import ./units { degree }

test "the tile under the hot spot is the hottest, and wears fastest" {
  target = each(0, 4, 9, 55)
  var shield = Shield()
  for _ in 0..100 { shield.burn(centers[target], 50 * degree) }
  expect shield.tiles.max_by(tile => tile.temperature) == shield.tiles[target]
  expect shield.tiles.min_by(tile => tile.thickness) == shield.tiles[target]
}

test "heat spreads sideways, evenly, and only to tiles that touch" {
  var shield = Shield()
  shield.tiles[0].burn(800 * degree)
  shield.burn(Point {}, 0)

  // The hub radiates 10 degrees, and gives 2 to each of its six neighbors.
  expect shield.tiles[0].temperature == (815 - 10 - 12) * degree
  for id in 1..tile_count {
    expect shield.tiles[id].temperature == (if neighbors[0].has(id) { 17 } else { 15 }) * degree
  }
}

test "a hot spot that never moves burns a hole" {
  var shield = Shield()
  for _ in 0..500 { shield.burn(Point {}, 50 * degree) }
  expect shield.tiles[0].is_burned_through() and shield.hole_count() == 13
}

test "coolant that one tile has warmed reaches the next already hot" {
  var shield = Shield()
  for id in 1..=2 { shield.tiles[id].burn(790 * degree) }
  arrivals = shield.cool([:main_a])

  // Both tiles start at 805 degrees. The first meets coolant at 5, and the second at 105.
  expect arrivals[1] == 5 * degree and arrivals[2] == 105 * degree and arrivals[7] is none
  expect shield.tiles[1].temperature == 773 * degree and shield.tiles[2].temperature == 777 * degree
}

test "both branches start with what their own main let out" {
  var shield = Shield()
  shield.tiles[6].burn(790 * degree)
  arrivals = shield.cool([:main_a, :branch_1, :branch_2, :main_b, :branch_3])
  expect arrivals[7] == arrivals[18]
  expect arrivals[7] is some(warm) and warm > 100 * degree
  expect arrivals[35] is some(cold) and cold < 15 * degree
}
