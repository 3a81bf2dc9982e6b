import ./pipes { feeder, pipe_under }

expect centers.size == tile_count and Set.of(centers).size == tile_count
expect neighbors[0] == [1, 5, 29, 33, 57, 61]

test "tiles touch each other both ways" {
  tile = each(0..tile_count)
  expect 3 <= neighbors[tile].size <= 6
  expect neighbors[tile].all(other => neighbors[other].has(tile))
}

test "every tile but the hub has one pipe under it" {
  tile = each(0..tile_count)
  expect Pipe.all.count(pipe => pipe.first <= tile < pipe.end) == min(tile, 1)
}

test "each pipe runs unbroken from the hub, or from the end of its main" {
  for pipe in Pipe.all {
    var previous = if feeder(pipe) is some(main) { main.end - 1 } else { 0 }
    for tile in pipe.first..pipe.end {
      expect neighbors[previous].has(tile)
      previous = tile
    }
  }
}

test "a bay's tiles meet at a corner, and share its pipe" {
  for bay in bays {
    expect bay.tiles.all(tile => pipe_under(tile) == bay.pipe)
    expect bay.tiles.all(tile => 570 < centers[tile].distance(bay.center()) < 580)
  }
}

test "a place belongs to the tile that it's on" {
  tile = each(0..tile_count)
  expect nearest_tile(Point { x: centers[tile].x + 300, y: centers[tile].y - 300 }) == tile
}
