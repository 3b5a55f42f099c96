// Follows a ray to the light that comes back along it. Nothing here knows what kind of eye will
// catch that light.
import ../rules/animal { Animal }
import ../rules/retina
import ../rules/target { Target }
import ./light { Light, color }
import ./noise { billows, ease, noise }
import ./paint { Paint }
import ./sky
import ./solid { Solid, far }
import ./space { Ray, Vec, unit, up }
import ./thicket { Thicket }

pub data Shape { solid: Solid, paint: Paint, target: Target? = none }

// A hollow, such as the inside of a pot. Only the share `light` of the daylight gets deep into it.
pub data Hollow { space: Solid, light: F64 }

pub type Scene { shapes: List<Shape>, hollows: List<Hollow>, thicket: Thicket }

// What comes back along a ray, and the target that it comes from, if any.
pub data Glimpse { light: Light, target: Target? = none }

const dark_turf = color(0x4f8030)
const pale_turf = color(0x7fa63e)

pub fn Scene.new(take shapes: List<Shape>, take hollows: List<Hollow>) -> Scene {
  thicket = Thicket(shapes.map(shape => shape.solid))
  Scene { shapes, hollows, thicket }
}

pub fn Scene.solids_of(self, target: Target) -> List<Solid> {
  @shapes.filter(shape => shape.target == target).map(shape => shape.solid)
}

// The ray starts inside the head of `host`, whose own body is left out. `without` shows what would
// be there if a target were not.
pub fn Scene.glimpse(self, ray: Ray, host: Animal, without: Target? = none) -> Glimpse {
  claim never uses retina.of

  to_ground = if ray.toward.y < -1e-6 { -ray.from.y / ray.toward.y } else { far }
  hit = @thicket.hit(ray, to_ground, false, id => {
    @shapes[id].target != Target.animal(host) and @shapes[id].stays(without)
  }) else {
    if to_ground == far { return Glimpse { light: sky.light_from(ray.toward) } }
    return Glimpse { light: @lit(ray, to_ground, up, turf_at(ray.at(to_ground)), without) }
  }

  shape = @shapes[hit.id]
  own = shape.solid.own(ray.at(hit.distance))
  outward = shape.solid.normal(own)
  normal = if outward.dot(ray.toward) > 0.0 { -outward } else { outward }
  surface = if shape.is_of(without) { shape.paint.color } else { shape.paint.color_at(own) }
  Glimpse {
    light: @lit(ray, hit.distance, normal, Paint { ..shape.paint, color: surface }, without),
    target: if shape.paint.is_beside_mark(own) { none } else { shape.target },
  }
}

fn Shape.is_of(self, target: Target?) -> Bool { target is not none and @target == target }

// Taking a mark away leaves the surface that it was on.
fn Shape.stays(self, without: Target?) -> Bool {
  not @is_of(without) or @paint.pattern is :mark(_, _)
}

fn turf_at(point: Vec) -> Paint {
  patches = ease(0.3, 0.7, billows(point.x * 0.5, point.z * 0.5))
  tufts = 0.72
    + 0.3 * noise(point.x * 14.0, point.z * 14.0)
    + 0.2 * noise(point.x * 170.0, point.z * 170.0)
  Paint { color: dark_turf.mix(pale_turf, patches) * tufts }
}

// The light from a point of the ground, if nothing stood on it or shaded it.
pub fn open_turf(point: Vec) -> Light {
  (sky.skylight_on(up) + sky.sunlight * sky.sun.y).times(turf_at(point).color)
}

fn Scene.lit(self, ray: Ray, distance: F64, normal: Vec, paint: Paint, without: Target?) -> Light {
  point = ray.at(distance)
  facing = normal.dot(sky.sun)
  slant = if paint.is_thin { 0.4 + 0.45 * facing.abs() } else { facing }

  var light = (sky.skylight_on(normal) * paint.openness).times(paint.color)
  if slant > 0.0 and @is_sunny(point + normal * 0.0004.copysign(facing), without) {
    light += (sky.sunlight * slant).times(paint.color)
    if paint.is_glossy {
      light += sky.sunlight * (max(normal.dot(unit(sky.sun - ray.toward)), 0.0).powi(70) * 0.5)
    }
  }

  (light * @daylight_at(point)).mix(sky.haze, ease(0.1, 1, distance / (distance + 110.0)))
}

fn Scene.is_sunny(self, point: Vec, without: Target?) -> Bool {
  @thicket.hit(Ray { from: point, toward: sky.sun }, 20.0, true, id => @shapes[id].stays(without))
    is none
}

fn Scene.daylight_at(self, point: Vec) -> F64 {
  var share = 1.0
  for hollow in @hollows {
    nearness = hollow.space.own(point).length_squared()
    if nearness < 1.0 { share *= hollow.light.pow(ease(1.0, 0.6, nearness)) }
  }

  share
}
