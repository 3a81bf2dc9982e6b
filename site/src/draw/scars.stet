// The cold shield, as it hangs from the recovery ship's crane.
import browser
import math { tau }
import ../rules/honeycomb { TileId, centers, tile_count }
import ../rules/shield { Shield }
import ../rules/tile { Tile }
import ./brush { Pen, draw_line, fill_circle, noise, stroke, trace_circle, trace_line }
import ./color { Color, glow_color, scar_color }
import ./tiles { cells, draw_rim, draw_tile, rim_radius, share_left }
import ./vector { Vector }

pub table Lens | label: Str {
  scars        | "Scars"
  peak_heat    | "Peak heat"
}

pub fn draw_cold_shield(pen: Pen, shield: Shield, lens: Lens, inspected: TileId) {
  draw_sling(pen)
  draw_rim(pen, Color(0x77706e))
  for id in 0..tile_count {
    tile = shield.tiles[id]
    color = if lens == :scars { scar_color(tile.thickness) } else { glow_color(tile.peak) }
    draw_tile(pen, id, tile, color)
    draw_pits(pen, id, tile)
  }

  trace_line(pen, cells[inspected])
  pen.close_path()
  stroke(pen, "#000", 150.0)
  stroke(pen, "#4fd8ff", 80.0)
}

fn draw_sling(pen: Pen) {
  eye = Vector { y: -rim_radius - 130.0 }
  draw_line(pen, [eye - Vector { y: 200.0 }, Vector { y: -40_000.0 }], "#1c1c28", 90.0)
  trace_circle(pen, eye, 220.0)
  stroke(pen, "#e8b530", 100.0)
}

// The more of a tile has gone, the more ash and soot speckle it.
fn draw_pits(pen: Pen, id: TileId, tile: Tile) {
  if tile.is_burned_through() { return }
  for pit in 0..(30.0 * (1.0 - share_left(tile))).to_int_clamped(0, 16) {
    offset = Vector.polar(noise(id, 30 + pit) * tau, 420.0 * noise(id, 50 + pit).sqrt())
    color = if pit % 3 == 0 { "#e8dcd050" } else { "#140a0660" }
    fill_circle(pen, Vector.at(centers[id]) + offset, 12.0 + 26.0 * noise(id, 70 + pit), color)
  }
}
