// The four solids that everything in the orchard is built of, and where a ray meets each.
import ./space { Bounds, Pose, Ray, Vec, unit, up, vec }

// In its own coordinates, each form reaches from -1 to 1 every way. A tube runs along y, is open at
// both ends, and narrows to `taper` at the top. A dome is the top half of a ball, open underneath.
type Form = ball | dome | block | tube(taper: F64)

// The dot product of an offset from `center` with `across`, `along` or `out` gives one of the
// form's own coordinates.
pub type Solid { form: Form, center: Vec, across: Vec, along: Vec, out: Vec }

// The distance that stands for a miss.
pub const far = 1e9

// `size` has the half-widths across, along `axis`, and toward `facing`.
fn placed(form: Form, center: Vec, size: Vec, axis: Vec, facing: Vec) -> Solid {
  along = unit(axis)
  across = along.cross(facing).normalize() else along.unit_perpendicular() else up
  Solid {
    form,
    center,
    across: across / size.x,
    along: along / size.y,
    out: across.cross(along) / size.z,
  }
}

pub fn oval(center: Vec, size: Vec, axis: Vec = up, facing: Vec = vec(0, 0, 1)) -> Solid {
  placed(:ball, center, size, axis, facing)
}

pub fn ball(center: Vec, radius: F64) -> Solid { oval(center, vec(radius, radius, radius)) }

// `base` is the middle of its rim.
pub fn dome(base: Vec, radius: F64, height: F64) -> Solid {
  placed(:dome, base, vec(radius, height, radius), up, vec(0, 0, 1))
}

pub fn block(center: Vec, size: Vec, axis: Vec = up, facing: Vec = vec(0, 0, 1)) -> Solid {
  placed(:block, center, size, axis, facing)
}

pub fn tube(from: Vec, to: Vec, radius: F64, taper: F64 = 1.0) -> Solid {
  size = vec(radius, (to - from).length() / 2.0, radius)
  placed(:tube(taper), (from + to) / 2.0, size, to - from, vec(0, 0, 1))
}

// An oval that stretches from one point to another, such as a limb.
pub fn spindle(from: Vec, to: Vec, radius: F64) -> Solid {
  oval((from + to) / 2.0, vec(radius, (to - from).length() / 2.0, radius), axis: to - from)
}

// A flat spindle, such as a leaf, a petal or a feather.
pub fn blade(from: Vec, to: Vec, half_width: F64, facing: Vec = up) -> Solid {
  size = vec(half_width, (to - from).length() / 2.0, half_width / 12.0)
  oval((from + to) / 2.0, size, axis: to - from, facing: facing)
}

fn Solid.turned(self, v: Vec) -> Vec { vec(v.dot(@across), v.dot(@along), v.dot(@out)) }

// A point of the orchard, in the form's own coordinates.
pub fn Solid.own(self, point: Vec) -> Vec { @turned(point - @center) }

pub fn Solid.bounds(self) -> Bounds {
  (x, y, z) = (half_axis(@across), half_axis(@along), half_axis(@out))
  reach = match @form {
    :ball | :dome => (x.times(x) + y.times(y) + z.times(z)).map(F64.sqrt)
    :block => x.abs() + y.abs() + z.abs()
    :tube(taper) => (x.times(x) + z.times(z)).map(F64.sqrt) * max(taper, 1.0) + y.abs()
  }

  Bounds { low: @center - reach, high: @center + reach }
}

fn half_axis(scaled: Vec) -> Vec { scaled / scaled.length_squared() }

// How far the ray goes before it meets the surface, or `far`.
pub fn Solid.distance_along(self, ray: Ray) -> F64 {
  own = Ray { from: @own(ray.from), toward: @turned(ray.toward) }
  match @form {
    :ball => meet_ball(own)
    :dome => meet_dome(own)
    :block => meet_block(own)
    :tube(taper) => meet_tube(own, taper)
  }
}

fn meet_ball(ray: Ray) -> F64 {
  speed = ray.toward.length_squared()
  closest = -ray.from.dot(ray.toward) / speed
  depth = 1.0 - ray.at(closest).length_squared()
  if depth < 0.0 { return far }
  distance = closest - (depth / speed).sqrt()
  if distance > 0.0 { distance } else { far }
}

fn meet_dome(ray: Ray) -> F64 {
  speed = ray.toward.length_squared()
  closest = -ray.from.dot(ray.toward) / speed
  depth = 1.0 - ray.at(closest).length_squared()
  if depth < 0.0 { return far }
  half_chord = (depth / speed).sqrt()
  for distance in [closest - half_chord, closest + half_chord] {
    if distance > 0.0 and ray.at(distance).y >= 0.0 { return distance }
  }

  far
}

fn meet_block(ray: Ray) -> F64 {
  (a, b) =
    ((vec(-1, -1, -1) - ray.from).over(ray.toward), (vec(1, 1, 1) - ray.from).over(ray.toward))
  (entry, exit) = (a.min(b), a.max(b))
  distance = max(entry.x, max(entry.y, entry.z))
  if 0.0 < distance <= min(exit.x, min(exit.y, exit.z)) { distance } else { far }
}

fn meet_tube(ray: Ray, taper: F64) -> F64 {
  (from, toward) = (ray.from, ray.toward)
  slope = (taper - 1.0) / 2.0
  (radius, widening) = (1.0 + slope * (from.y + 1.0), slope * toward.y)
  a = toward.x * toward.x + toward.z * toward.z - widening * widening
  b = from.x * toward.x + from.z * toward.z - radius * widening
  c = from.x * from.x + from.z * from.z - radius * radius
  if b * b < a * c { return far }

  root = (b * b - a * c).sqrt()
  var nearest = far
  for distance in [(-b - root) / a, (-b + root) / a] {
    if 0.0 < distance < nearest and ray.at(distance).y.abs() <= 1.0 { nearest = distance }
  }

  nearest
}

// The direction straight out of the surface, at a point in the form's own coordinates.
pub fn Solid.normal(self, own: Vec) -> Vec {
  n = match @form {
    :ball | :dome => own
    :block => match own.dominant_axis() {
      0 => vec(own.x, 0, 0)
      1 => vec(0, own.y, 0)
      else => vec(0, 0, own.z)
    }
    :tube(taper) => vec(own.x, (1.0 - taper) / 2.0 * own.x.hypot(own.z), own.z)
  }

  unit(@across * n.x + @along * n.y + @out * n.z)
}

pub fn Solid.moved(self, pose: Pose) -> Solid {
  Solid {
    form: @form,
    center: pose.point(@center),
    across: pose.direction(@across) / pose.scale,
    along: pose.direction(@along) / pose.scale,
    out: pose.direction(@out) / pose.scale,
  }
}

// The same solid, with left and right swapped.
pub fn Solid.mirrored(self) -> Solid {
  flip = vec(-1, 1, 1)
  Solid {
    form: @form,
    center: @center.times(flip),
    across: @across.times(flip),
    along: @along.times(flip),
    out: @out.times(flip),
  }
}
