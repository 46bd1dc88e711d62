// Points around a beetle. x is to its right, y is toward its head, and z is up from its back.

pub data Vector { x: F64 = 0.0, y: F64 = 0.0, z: F64 = 0.0 }
pub Vector is vector

pub fn Vector.dot(self, other: Vector) -> F64 { @x * other.x + @y * other.y + @z * other.z }

pub fn Vector.cross(self, other: Vector) -> Vector {
  Vector {
    x: @y * other.z - @z * other.y,
    y: @z * other.x - @x * other.z,
    z: @x * other.y - @y * other.x,
  }
}

pub fn Vector.unit(self) -> Vector { self / @dot(self).sqrt() }

// A beetle's back leans `degrees` away from the viewer, toward `heading`, which is in radians
// counterclockwise from the right of the screen.
pub data Lean { degrees: F64, heading: F64 }

// This is the heading until someone drags a beetle another way.
pub const usual_heading = 0.6

// Where a beetle's three axes point, for a viewer who looks down the z axis.
pub data Axes { right: Vector, forward: Vector, up: Vector }

pub fn Lean.axes(self) -> Axes {
  Axes {
    right: @rotate(Vector { x: 1.0 }),
    forward: @rotate(Vector { y: 1.0 }),
    up: @rotate(Vector { z: 1.0 }),
  }
}

// This is Rodrigues' formula.
fn Lean.rotate(self, point: Vector) -> Vector {
  hinge = Vector { x: -@heading.sin(), y: @heading.cos() }
  (sine, cosine) = (@degrees.to_radians().sin(), @degrees.to_radians().cos())
  point * cosine + hinge.cross(point) * sine + hinge * (hinge.dot(point) * (1.0 - cosine))
}

pub fn Axes.place(self, point: Vector) -> Vector {
  @right * point.x + @forward * point.y + @up * point.z
}

// This rises gently from 0 at `from` to 1 at `to`, which may be in either order.
pub fn ramp(value: F64, from: F64, to: F64) -> F64 {
  share = ((value - from) / (to - from)).clamp(0.0, 1.0)
  share * share * (3.0 - 2.0 * share)
}

test "the back is seen at the angle of the lean, whichever way that is" {
  heading = each(0.0, 1.0, 4.0)
  up = Lean { degrees: 60.0, heading }.axes().up
  expect up.z.is_near(0.5, 1e-12) and (up.y.atan2(up.x) - heading).cos().is_near(1.0, 1e-12)
}
