// Where the tiles lie, and which of them touch.
import ./pipes { Pipe }
import ./point { Point, tile_pitch }

pub const tile_count = 85
pub type TileId = Int where 0 <= it < tile_count

// A hexagon's column and row. Each row is shifted half a tile to the right of the one above.
type Cell = (Int, Int)

// Main A and its two branches, from the hub outward. The other mains are turned copies of it.
const first_third: List<Cell> = [
  (0, 1), (-1, 2), (0, 2), (1, 1), (1, 0), (2, 0),
  (3, -1), (4, -1), (5, -1), (5, -2), (5, -3), (5, -4), (4, -4), (3, -3), (3, -2), (4, -2), (4, -3),
  (2, 1), (1, 2), (1, 3), (1, 4), (2, 3), (3, 2), (4, 1), (4, 0), (3, 0), (3, 1), (2, 2),
]

const row_height = 866

pub const centers: List<Point> = lay_tiles()
pub const neighbors: List<List<TileId>> = centers.map(center => tiles_touching(center))

fn lay_tiles() -> List<Point> {
  var cells: List<Cell> = [(0, 0)], third = first_third
  for _ in 0..3 {
    cells.extend(third)
    third = third.map(((column, row)) => (-column - row, column))
  }

  cells.map(((column, row)) => Point {
    x: (2 * column + row) * tile_pitch / 2,
    y: row * row_height,
  })
}

fn tiles_touching(center: Point) -> List<TileId> {
  var touching = List<TileId>()
  for tile in 0..tile_count {
    if centers[tile].distance(center) == tile_pitch { touching.push(tile) }
  }

  touching
}

pub fn nearest_tile(place: Point) -> TileId {
  var nearest: TileId = 0
  for tile in 1..tile_count {
    if centers[tile].squared_distance(place) < centers[nearest].squared_distance(place) {
      nearest = tile
    }
  }

  nearest
}

// A place for a crate, behind the corner where three tiles of one pipe meet.
pub data Bay { pipe: Pipe, tiles: [TileId; 3] }

pub const bays: List<Bay> = [
  Bay { pipe: :main_a, tiles: [1, 3, 4] },
  Bay { pipe: :branch_1, tiles: [15, 16, 17] },
  Bay { pipe: :branch_2, tiles: [18, 27, 28] },
  Bay { pipe: :main_b, tiles: [29, 31, 32] },
  Bay { pipe: :branch_3, tiles: [43, 44, 45] },
  Bay { pipe: :branch_4, tiles: [46, 55, 56] },
  Bay { pipe: :main_c, tiles: [57, 59, 60] },
  Bay { pipe: :branch_5, tiles: [71, 72, 73] },
  Bay { pipe: :branch_6, tiles: [74, 83, 84] },
]

pub fn Bay.center(self) -> Point {
  Point { x: @tiles.sum(tile => centers[tile].x) / 3, y: @tiles.sum(tile => centers[tile].y) / 3 }
}
