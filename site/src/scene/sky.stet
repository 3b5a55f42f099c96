// The weather: one still afternoon, with the sun in the south-west.
import ./light { Light }
import ./noise { billows, ease }
import ./space { Vec, heading }

pub const sun = heading(222, 40)
pub const sunlight = Light { ultraviolet: 0.75, blue: 0.66, green: 0.88, red: 1.0 }
pub const haze = Light { ultraviolet: 0.7, blue: 0.8, green: 0.72, red: 0.6 }

const zenith = Light { ultraviolet: 0.8, blue: 0.68, green: 0.25, red: 0.08 }
const cloud_top = Light { ultraviolet: 0.8, blue: 0.92, green: 0.96, red: 1.0 }
const cloud_base = Light { ultraviolet: 0.6, blue: 0.72, green: 0.62, red: 0.56 }
const from_above = Light { ultraviolet: 0.5, blue: 0.5, green: 0.44, red: 0.35 }
const from_grass = Light { ultraviolet: 0.12, blue: 0.17, green: 0.28, red: 0.25 }

// The light that reaches a surface in the shade.
pub fn skylight_on(normal: Vec) -> Light { from_grass.mix(from_above, normal.y * 0.5 + 0.5) }

// What a ray sees if it meets nothing.
pub fn light_from(toward: Vec) -> Light {
  height = max(toward.y, 0.0)
  clear = zenith.mix(haze, (1.0 - height).powi(5))
  (x, z) = (toward.x * 1.6 / (height + 0.22) + 3.0, toward.z * 1.6 / (height + 0.22))
  nearness = max(toward.dot(sun), 0.0)
  glare = nearness.powi(60) * 0.45 + ease(0.9990, 0.9996, nearness)
  clouded(clear, x, z, ease(0, 0.12, height)) + sunlight * glare
}

// The sky straight above a point of the layer of clouds.
pub fn overhead(x: F64, z: F64) -> Light { clouded(zenith, x, z, 1.0) }

fn clouded(clear: Light, x: F64, z: F64, opacity: F64) -> Light {
  thickness = billows(x, z)
  cloud = cloud_top.mix(cloud_base, ease(0.62, 0.85, thickness))
  clear.mix(cloud, ease(0.54, 0.66, thickness) * opacity)
}
