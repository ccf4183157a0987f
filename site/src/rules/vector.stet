// A position or a velocity, in meters. The lip of the jump is at zero, x runs downhill and y is up.
pub data Vector { x: F64 = 0.0, y: F64 = 0.0 }
pub Vector is vector

// The vector of length one that points so many degrees above level.
pub fn Vector.toward(degrees: F64) -> Vector {
  Vector { x: degrees.to_radians().cos(), y: degrees.to_radians().sin() }
}

pub fn Vector.length(self) -> F64 { (@x * @x + @y * @y).sqrt() }
pub fn Vector.degrees(self) -> F64 { @y.atan2(@x).to_degrees() }
pub fn Vector.turned_left(self) -> Vector { Vector { x: -@y, y: @x } }
