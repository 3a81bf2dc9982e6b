// Drawing uses the same units as the rules' Point, but with fractions.
import ../rules/point { Point }

pub data Vector { x: F64 = 0.0, y: F64 = 0.0 }
pub Vector is vector

pub fn Vector.at(point: Point) -> Vector { Vector { x: F64(point.x), y: F64(point.y) } }

pub fn Vector.polar(angle: F64, length: F64) -> Vector {
  Vector { x: angle.cos() * length, y: angle.sin() * length }
}

pub fn Vector.length(self) -> F64 { (@x * @x + @y * @y).sqrt() }
pub fn Vector.angle(self) -> F64 { @y.atan2(@x) }
pub fn Vector.with_length(self, length: F64) -> Vector { Vector.polar(@angle(), length) }
pub fn Vector.mix(self, other: Vector, share: F64) -> Vector { self + (other - self) * share }
