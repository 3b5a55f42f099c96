// What a picture shows past straight up or straight down. A ray there would come around to what's
// behind the animal, so it shows open sky or bare ground instead. The angles are in degrees.
import ./light { Light }
import ./noise { ease }
import ./scene
import ./sky
import ./space { vec }

// The poles are smeared across a whole picture, so the orchard gives way a little before them.
pub fn share_at(elevation: F64) -> F64 { ease(76, 90, elevation.abs()) }

// It's a flat sheet that's rolled around the animal, and its ends are blended in the south.
pub fn light_at(bearing: F64, elevation: F64) -> Light {
  along = (bearing + 180.0).floor_mod(360.0)
  sheet(along, elevation).mix(sheet(along - 360.0, elevation), ease(340, 360, along))
}

fn sheet(along: F64, elevation: F64) -> Light {
  if elevation > 0.0 {
    sky.overhead(along / 45.0, elevation / 25.0)
  } else {
    scene.open_turf(vec(along / 25.0, 0, elevation / 25.0))
  }
}

test "the backdrop has no seam, in the north or in the south" {
  (bearing, elevation) = (each(0.0, 180.0), each(-200.0, -100.0, 100.0, 130.0, 200.0))
  gap = light_at(bearing - 1e-7, elevation) - light_at(bearing + 360.0 + 1e-7, elevation)
  expect gap.green.abs() < 1e-4
}
