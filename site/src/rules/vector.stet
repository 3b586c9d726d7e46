// A position or a velocity in the plane. The x axis points the way that the nautilus swims, and the
// y axis points down, so a positive angle turns clockwise on the screen.
pub data Vector { x: F64 = 0.0, y: F64 = 0.0 }
pub Vector is vector

pub fn Vector.at_angle(angle: F64) -> Vector { Vector { x: angle.cos(), y: angle.sin() } }

pub fn Vector.length(self) -> F64 { (@x * @x + @y * @y).sqrt() }

pub fn Vector.turned(self, angle: F64) -> Vector {
  (sine, cosine) = (angle.sin(), angle.cos())
  Vector { x: @x * cosine - @y * sine, y: @x * sine + @y * cosine }
}
