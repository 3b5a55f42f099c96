// Blades of grass. They thin out with distance, until only the color of the turf is left.
import random { Rng }
import ../scene/light { color }
import ../scene/paint { thin }
import ../scene/solid { blade }
import ../scene/space { Vec, heading, up, vec }
import ./layout { below, eye_of }
import ./model { Model, between }

const blade_count = 30_000

pub fn sow_grass(edit orchard: Model) {
  moss = below(eye_of(:snail)) + vec(0.12, 0, 0)
  var dice = random.new(3)
  for _ in 0..blade_count {
    distance = dice.float().pow(1.25) * 8.0 + dice.float() * 0.5
    root = vec(0, 0, -0.9) + heading(between(edit dice, 0, 360)) * distance

    // The snail lives on a patch of moss, where the grass would hide everything from it.
    if (root - moss).length() < between(edit dice, 0.38, 0.55) { continue }
    add_blade(edit orchard, edit dice, root, 0.0032 + distance * 0.0014)
  }
}

// The blade's lower half is underground, so it's widest at the root.
fn add_blade(edit orchard: Model, edit dice: Rng, root: Vec, half_width: F64) {
  lean = heading(between(edit dice, 0, 360))
  reach = (up + lean * between(edit dice, 0.05, 0.7)) * between(edit dice, 0.05, 0.11)
  tip_color = color(0x6aa23c).mix(color(0xa4c054), dice.float())
  paint = thin(color(0x3f7028), :fade(tip_color))
  orchard.add(paint, blade(root - reach * 0.4, root + reach, half_width, facing: lean))
}
