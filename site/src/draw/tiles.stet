// The shield's face. A tile's color is its temperature, and it shrinks in its cell as it chars
// away.
import browser
import math { tau }
import ../rules/honeycomb { TileId, centers, tile_count }
import ../rules/shield { Shield }
import ../rules/tile { Tile, full_thickness }
import ./brush { Pen, draw_line, fill_circle, fill_shape, noise, stroke, trace_line }
import ./color { Color, glow_color }
import ./vector { Vector }

pub const face_radius = 5080.0
pub const rim_radius = 5300.0
const corner_radius = 577.0
const soot = Color(0x0d0809)
const char = Color(0x1c0606)

pub const cells: List<List<Vector>> = centers.map(center => cell_around(Vector.at(center)))

// A hexagon, except that corners on the honeycomb's edge are pulled out to make it a disk.
fn cell_around(center: Vector) -> List<Vector> {
  List.filled_by(6, side => {
    corner = center + Vector.polar((F64(side) + 0.5) * tau / 6.0, corner_radius)
    sharers = centers.count(other => (Vector.at(other) - corner).length() < corner_radius * 1.1)
    if sharers == 3 { corner } else { corner.with_length(face_radius) }
  })
}

pub fn draw_hot_shield(pen: Pen, shield: Shield) {
  draw_rim(pen, Color(0x4a3f48))
  for id in 0..tile_count {
    draw_tile(pen, id, shield.tiles[id], glow_color(shield.tiles[id].temperature))
  }
}

pub fn draw_rim(pen: Pen, metal: Color) {
  fill_circle(pen, Vector {}, rim_radius, metal.css())
  stroke(pen, (metal * 1.5).css(), 36.0)
  fill_circle(pen, Vector {}, face_radius + 40.0, soot.css())
  for bolt in 0..48 {
    fill_circle(
      pen,
      Vector.polar(F64(bolt) * tau / 48.0, rim_radius - 98.0),
      30.0,
      (metal * 0.5).css(),
    )
  }
}

pub fn share_left(tile: Tile) -> F64 { F64(tile.thickness) / F64(full_thickness) }

pub fn draw_tile(pen: Pen, id: TileId, tile: Tile, color: Color) {
  fill_shape(pen, shrunk_cell(id, 0.95), color.mix(char, 0.74).css())
  if tile.is_burned_through() {
    draw_hole(pen, id, color)
    return
  }

  left = share_left(tile)
  face = shrunk_cell(id, 0.3 + 0.62 * left, roughness: 0.3 * (1.0 - left))
  trace_line(pen, face)
  pen.fill_style = sheen(pen, Vector.at(centers[id]), color)
  pen.fill()
  draw_line(pen, face[4..=10], color.mix(Color(0xffffff), 0.22).css(), 30.0)
  if tile.is_cracked() { draw_crack(pen, id, "#fff6c9") }
  if tile.condition == :sealed { draw_crack(pen, id, "#5fb8c9") }
}

fn sheen(pen: Pen, center: Vector, color: Color) -> CanvasGradient {
  light =
    pen.create_radial_gradient(center.x - 80.0, center.y - 140.0, 120, center.x, center.y, 720)
  light.add_color_stop(0, (color * 1.08).css())
  light.add_color_stop(1, color.mix(char, 0.34).css())
  light
}

// A tile's outline, with a point at each corner and halfway along each side.
fn shrunk_cell(id: TileId, size: F64, roughness: F64 = 0.0) -> List<Vector> {
  List.filled_by(12, i => {
    edge = cells[id][i / 2].mix(cells[id][(i + 1) / 2 % 6], 0.5)
    Vector.at(centers[id]).mix(edge, size * (1.0 + roughness * (noise(id, i) - 0.5)))
  })
}

fn draw_hole(pen: Pen, id: TileId, edge: Color) {
  center = Vector.at(centers[id])
  fill_shape(pen, shrunk_cell(id, 0.76, roughness: 0.36), "#000")
  stroke(pen, edge.css(), 44.0)
  for rib in 0..3 {
    reach = Vector.polar((F64(rib) + 0.5) * tau / 6.0, 360.0)
    draw_line(pen, [center - reach, center + reach], edge.css(0.4), 26.0)
  }
}

fn draw_crack(pen: Pen, id: TileId, color: Str) {
  angle = noise(id, 20) * tau
  zigzag = List.filled_by(7, i => {
    swerve = (if i % 2 == 0 { 1.0 } else { -1.0 }) * (40.0 + 110.0 * noise(id, 21 + i))
    Vector.at(centers[id])
      + Vector.polar(angle, F64(i - 3) * 145.0)
      + Vector.polar(angle + tau / 4.0, swerve)
  })

  draw_line(pen, zigzag, soot.css(), 120.0)
  stroke(pen, color, 44.0)
}
