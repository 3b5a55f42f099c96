// Measures how large and how distinct a target is, by a grid of the same rays that make pictures.
import math { pi }
import ../rules/angle { from_degrees }
import ../rules/animal { Animal }
import ../rules/retina
import ../rules/sight { Sighting }
import ../rules/target { Target }
import ../scene/light { Light, darkness }
import ../scene/scene { Scene }
import ../scene/space { bearing_of, elevation_of, nowhere }
import ./layout { eye_of }
import ./orchard

const grid_size = 56

// A ray that meets the target: the light that it brings, and what it would if the target were gone.
data Sample { bearing: F64, elevation: F64, light: Light, behind: Light }

// Each sample stands for a square that's `step` degrees wide.
data Grid { samples: List<Sample>, step: F64 }

// How the target looks from where an animal is, or none if no part of it shows.
pub fn measure(scene: Scene, from: Animal, target: Target) -> Sighting? {
  // It's measured from the same eye, and in the same scene, as studio.stet claims of the pictures.
  claim before Scene.glimpse(traced, ray, host, _) {
    host == from and identical(ray.from, eye_of(from)) and identical(traced, scene)
  }

  if target == Target.animal(from) { return none }
  Grid { samples, step } = sample(scene, from, target)
  (bearings, elevations) = (samples.map(it => it.bearing), samples.map(it => it.elevation))
  (left, right) = (try bearings.min(), try bearings.max())
  (bottom, top) = (try elevations.min(), try elevations.max())

  var contrasts = [0; 4]
  for eyes in Animal.all { contrasts[Int(eyes)] = contrast(samples, eyes) }

  Sighting {
    bearing: angle.bearing(from_degrees((left + right) / 2.0)),
    elevation: from_degrees((bottom + top) / 2.0),
    half_width: from_degrees((right - left + step) / 2.0),
    half_height: from_degrees((top - bottom + step) / 2.0),
    size: from_degrees(2.0 * (F64(samples.size) / pi).sqrt() * step),
    contrasts,
  }
}

// The median counts a striped thing as distinct, though its average may match the background.
fn contrast(samples: [Sample], eyes: Animal) -> Int {
  var sum = darkness
  for it in samples { sum += it.behind }

  background = sum / F64(samples.size)
  samples.map(it => retina.of(eyes).contrast(it.light, background)).sorted()[samples.size / 2]
}

fn sample(scene: Scene, from: Animal, target: Target) -> Grid {
  var bounds = nowhere
  for solid in scene.solids_of(target) { bounds = bounds.joined(solid.bounds()) }

  toward = bounds.middle() - eye_of(from)
  radius = ((bounds.high - bounds.middle()).length() / toward.length()).asin().to_degrees()
  step = 2.0 * radius / grid_size
  var samples = List<Sample>()
  for row in -grid_size / 2..=grid_size / 2 {
    elevation = elevation_of(toward) + F64(row) * step
    for column in -grid_size / 2..=grid_size / 2 {
      // Lines of bearing draw together away from the horizon.
      bearing = bearing_of(toward) + F64(column) * step / elevation.to_radians().cos()
      glimpse = orchard.look(scene, from, bearing, elevation)
      if glimpse.target != target { continue }
      behind = orchard.look(scene, from, bearing, elevation, without: target).light
      samples.push(Sample { bearing, elevation, light: glimpse.light, behind })
    }
  }

  Grid { samples, step }
}
