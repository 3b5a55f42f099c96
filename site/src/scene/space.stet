// Points and directions in the orchard, in meters. x is east, y is up and z is north.
import vectors

pub type Vec = vectors.Vec3<F64>

pub fn vec(x: F64, y: F64, z: F64) -> Vec { vectors.vec3(x, y, z) }

pub const up = vec(0, 1, 0)

pub fn unit(v: Vec) -> Vec { v.normalize_or_zero() }

// The direction at this bearing and elevation, in degrees.
pub fn heading(bearing: F64, elevation: F64 = 0.0) -> Vec {
  (around, above) = (bearing.to_radians(), elevation.to_radians())
  vec(around.sin() * above.cos(), above.sin(), around.cos() * above.cos())
}

pub fn bearing_of(v: Vec) -> F64 { v.x.atan2(v.z).to_degrees() }
pub fn elevation_of(v: Vec) -> F64 { v.y.atan2(v.x.hypot(v.z)).to_degrees() }

pub data Ray { from: Vec, toward: Vec }

pub fn Ray.at(self, distance: F64) -> Vec { @from + @toward * distance }

// Where a model stands. Its own z points along `facing`, and its own y as near to up as it can.
pub data Pose { at: Vec, facing: Vec = vec(0, 0, 1), scale: F64 = 1.0 }

pub fn Pose.direction(self, own: Vec) -> Vec {
  forward = unit(@facing)
  right = up.cross(forward).normalize() else vec(1, 0, 0)
  right * own.x + forward.cross(right) * own.y + forward * own.z
}

pub fn Pose.point(self, own: Vec) -> Vec { @at + @direction(own) * @scale }

// A box whose sides face the compass points.
pub data Bounds { low: Vec, high: Vec }

pub const nowhere = Bounds { low: vec(1e9, 1e9, 1e9), high: vec(-1e9, -1e9, -1e9) }

pub fn Bounds.joined(self, other: Bounds) -> Bounds {
  Bounds { low: @low.min(other.low), high: @high.max(other.high) }
}

pub fn Bounds.middle(self) -> Vec { (@low + @high) / 2.0 }

pub fn Bounds.area(self) -> F64 {
  size = @high - @low
  2.0 * (size.x * size.y + size.y * size.z + size.z * size.x)
}

expect heading(90).x.is_near(1, 1e-9) and heading(0, 90).y.is_near(1, 1e-9)
expect bearing_of(heading(-130, 20)).is_near(-130, 1e-9)
expect elevation_of(heading(-130, 20)).is_near(20, 1e-9)
