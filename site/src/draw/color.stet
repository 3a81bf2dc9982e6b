// The colors that stand for temperatures and thicknesses.
import ../rules/units { Temperature, Thickness, degree, millimeter }

pub data Color { red: F64, green: F64, blue: F64 }
pub Color is vector

pub fn Color.new(hex: Int) -> Color {
  Color { red: F64(hex >> 16), green: F64((hex >> 8) & 0xff), blue: F64(hex & 0xff) }
}

pub fn Color.mix(self, other: Color, share: F64) -> Color {
  self + (other - self) * share.clamp(0.0, 1.0)
}

pub fn Color.css(self, opacity: F64 = 1.0) -> Text {
  percent = (opacity * 100.0).to_int_clamped(0, 100)
  "rgb({channel(@red)} {channel(@green)} {channel(@blue)} / {percent}%)"
}

fn channel(level: F64) -> Int { level.to_int_clamped(0, 255) }

// Each step is a number of degrees or millimeters, and its color.
type Ramp = List<(Int, Int)>

const tile_ramp: Ramp = [
  (0, 0x56647e), (250, 0x4b4562), (450, 0x6d2b3e), (650, 0xa12a25),
  (900, 0xe04a17), (1200, 0xff9422), (1550, 0xffd766), (1950, 0xfffbe8),
]

const coolant_ramp: Ramp = [(0, 0x19c8ff), (280, 0x7fe4ff), (420, 0xffffff), (620, 0xff7ac8)]

const scar_ramp: Ramp = [
  (0, 0xa39c96), (4, 0x45403f), (10, 0x4d3a30), (22, 0x8a5630), (32, 0xc4935a), (40, 0xe9d8b4),
]

pub fn scar_color(thickness: Thickness) -> Color { along(scar_ramp, thickness / millimeter) }
pub fn glow_color(temperature: Temperature) -> Color { along(tile_ramp, temperature / degree) }

pub fn coolant_color(temperature: Temperature) -> Color {
  along(coolant_ramp, temperature / degree)
}

fn along(ramp: Ramp, level: Int) -> Color {
  next = ramp.partition_point(step => step.0 <= level).clamp(1, ramp.size - 1)
  ((low, from), (high, to)) = (ramp[next - 1], ramp[next])
  Color(from).mix(Color(to), F64(level - low) / F64(high - low))
}

expect glow_color(-5 * degree) == Color(0x56647e) and glow_color(9000 * degree) == Color(0xfffbe8)
expect coolant_color(520 * degree).css(0.5) == "rgb(255 188 227 / 50%)"
