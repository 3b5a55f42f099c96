// The rows of apple trees.
import random { Rng }
import ../scene/light { color }
import ../scene/paint { Paint, glossy, matte, thin }
import ../scene/solid { ball, blade, oval, tube }
import ../scene/space { Pose, Vec, heading, unit, up, vec }
import ./model { Model, any_direction, between }

pub const bark = matte(0x7a6248, :mottled(color(0x5a4836), 7))
pub const apple_skin = glossy(0xf04430, :fade(color(0xe4302c)))

pub fn plant_trees(edit orchard: Model) {
  var dice = random.new(1)
  for column in -3..=4 {
    for row in -2..=3 {
      at = vec(-3.9 + 4.7 * F64(column), 0, -5.6 + 5.4 * F64(row))

      // One row stops short, to leave a clearing and a way through to the barn.
      is_clearing = column == 1 and row >= 1 or column == 2 and row == 3
      if is_clearing or at.length() > 18.5 { continue }
      leaf_length = if at.length() < 8.0 { 0.15 } else { 0.32 }
      pose = Pose {
        at,
        facing: heading(between(edit dice, 0, 360)),
        scale: between(edit dice, 0.92, 1.08),
      }

      orchard.place(tree(edit dice, leaf_length), pose)
    }
  }
}

// A far tree has fewer and larger leaves, since no eye would notice.
fn tree(edit dice: Rng, leaf_length: F64) -> Model {
  var tree = Model()
  fork = vec(0.06, 1.25, 0)
  tree.add(bark, tube(vec(0, -0.05, 0), vec(0, 0.25, 0), 0.26, taper: 0.58))
  tree.add(bark, tube(vec(0, 0, 0), fork, 0.17, taper: 0.75))
  tree.add(bark, ball(fork, 0.135))
  for limb in 0..9 {
    // Six limbs spread out in a ring, and three more rise inside it.
    (step, spread, height) = if limb < 6 { (60.0, 1.1, 2.4) } else { (120.0, 0.5, 3.15) }
    outward = heading(F64(limb) * step + between(edit dice, -15, 15))
    tip = outward * spread + up * (height + between(edit dice, -0.25, 0.25))
    elbow = fork.mix(tip, 0.45) + outward * 0.14
    tree.add(bark, tube(fork, elbow, 0.075, taper: 0.7))
    tree.add(bark, tube(fork.mix(elbow, 0.95), tip, 0.053, taper: 0.4))
    add_foliage(edit tree, edit dice, tip, leaf_length)
  }

  tree
}

fn add_foliage(edit tree: Model, edit dice: Rng, middle: Vec, leaf_length: F64) {
  size = vec(0.75, 0.58, 0.75)
  tree.add(matte(0x2f5524, :mottled(color(0x1e3c1c), 9)), oval(middle, size * 0.66))
  for _ in 0..(6.5 / (leaf_length * leaf_length)).to_int_clamped() {
    (outward, depth) = (any_direction(edit dice), between(edit dice, 0.66, 1.0))
    stalk = middle + outward.times(size) * depth
    tip = stalk + unit(any_direction(edit dice) + outward * 0.5 - up * 0.4) * leaf_length
    facing = outward + up * 0.6 + any_direction(edit dice) * 0.6
    paint = Paint { ..leaf_paint(dice.float()), openness: depth * (0.95 + 0.25 * outward.y) }
    tree.add(paint, blade(stalk, tip, leaf_length * 0.29, facing: facing))
  }

  for _ in 0..11 {
    outward = unit(any_direction(edit dice) - up * 0.25)
    tree.add(apple_skin, ball(middle + outward.times(size) * 0.92, 0.055))
  }
}

// `paleness` is from 0 to 1.
pub fn leaf_paint(paleness: F64) -> Paint { thin(color(0x4a8434).mix(color(0x8cb548), paleness)) }
