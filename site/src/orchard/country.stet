// What lies around the orchard: a fence, a hedge, and hills.
import random { Rng }
import ../scene/light { color }
import ../scene/paint { Paint, matte }
import ../scene/solid { block, oval, tube }
import ../scene/space { heading, up, vec }
import ./model { Model, between }

const boundary = 21.0

pub fn add_country(edit orchard: Model) {
  var dice = random.new(2)
  add_fence(edit orchard)
  add_woods(edit orchard, edit dice)
  for i in 0..14 {
    at = heading(F64(i) * 25.7) * between(edit dice, 120, 190) - up * 4.0
    size = vec(between(edit dice, 45, 70), between(edit dice, 11, 22), between(edit dice, 45, 70))
    orchard.add(matte(0x5f9440, :mottled(color(0xa8b450), 5)), oval(at, size))
  }
}

fn add_fence(edit orchard: Model) {
  paint = Paint { color: color(0xe6dfcc, ultraviolet: 0.4) }
  for i in 0..72 {
    (post, next) = (heading(F64(i) * 5.0) * boundary, heading(F64(i + 1) * 5.0) * boundary)
    orchard.add(paint, block(post + up * 0.55, vec(0.06, 0.55, 0.06)))
    for height in [0.45, 0.88] {
      orchard.add(paint, tube(post + up * height, next + up * height, 0.04))
    }
  }
}

fn add_woods(edit orchard: Model, edit dice: Rng) {
  paint = matte(0x355f2c, :mottled(color(0x56843a), 7))
  for _ in 0..150 {
    at = heading(between(edit dice, 0, 360)) * between(edit dice, 38, 70)
    radius = between(edit dice, 0.9, 2.0)
    is_poplar = dice.chance(0.15)
    size = if is_poplar { vec(0.9, 4.2, 0.9) } else { vec(radius * 1.3, radius, radius * 1.3) }
    orchard.add(paint, oval(at + up * (size.y * 0.7), size))
  }
}
