// What people have built or left lying about, and the creatures that shelter there.
import ../scene/light { color }
import ../scene/paint { Paint, matte }
import ../scene/solid { ball, block, oval, tube }
import ../scene/space { Pose, heading, up, vec }
import ./creatures
import ./model { Model }
import ./trees { apple_skin, bark }

const white_paint = Paint { color: color(0xf0ead8, ultraviolet: 0.4) }

pub fn add_farm(edit orchard: Model) {
  orchard.place(barn(), Pose { at: vec(1.6, 0, 7.6), facing: heading(200) })
  orchard.place(woodpile(), Pose { at: vec(2.3, 0, 1.2), facing: heading(236) })
  orchard.place(hive(), Pose { at: vec(-2.1, 0, 3.4), facing: heading(165) })
  orchard.place(windfalls(), Pose { at: vec(-2.8, 0, -0.3) }, target: :find(:windfalls))
  orchard.place(
    toy_ball(),
    Pose { at: vec(0.35, 0.1, 1.9), facing: heading(300, 30) },
    target: :find(:ball),
  )
}

// The front wall is at z = 0, and has an open loft with an owl in it.
fn barn() -> Model {
  boards = matte(0xb03c2c, :stripes(color(0x9c3226), 9))
  var barn = Model()
  for plank in -10..=10 {
    x = F64(plank) * 0.2
    (top, in_wall) = (4.33 - x.abs() * 0.8, vec(0.1, 0, 0.03))
    paint = matte(if plank % 2 == 0 { 0xb43e2c } else { 0xa83828 })
    spans = if plank.abs() <= 2 { [(0.0, 2.45), (3.4, top)] } else { [(0.0, 1.0), (1.0, top)] }
    for (low, high) in spans {
      barn.add(paint, block(vec(x, (low + high) / 2.0, 0), in_wall + up * ((high - low) / 2.0)))
    }
  }

  barn.add(boards, block(vec(0, 1.22, -2.5), vec(2.1, 1.22, 2.46)))
  barn.add(boards, block(vec(0, 2.6, -3.1), vec(1.15, 1.15, 1.8), axis: vec(1, 1, 0)))
  barn.add_pair(
    matte(0x58606c),
    block(vec(1.2, 3.37, -2.4), vec(1.56, 0.05, 2.65), axis: vec(0.8, 1, 0)),
  )
  barn.add(matte(0x181414), block(vec(0, 3.1, -0.9), vec(0.7, 0.55, 0.02)))
  barn.add_pair(matte(0x181414), block(vec(0.7, 3.0, -0.5), vec(0.02, 0.6, 0.44)))
  barn.add(matte(0x181414), block(vec(0, 3.6, -0.5), vec(0.7, 0.02, 0.44)))
  barn.add(bark, tube(vec(-0.7, 2.54, -0.45), vec(0.7, 2.54, -0.45), 0.04))
  add_trim(edit barn)
  barn.place(creatures.owl(), Pose { at: vec(0.05, 2.55, -0.45), scale: 1.45 }, target: :find(:owl))
  barn.darken(oval(vec(0, 2.95, -0.9), vec(1.3, 1.2, 0.87)), 0.025)
  barn
}

fn add_trim(edit barn: Model) {
  beams = [
    (vec(0, 2.42, 0), vec(0.56, 2.42, 0)),
    (vec(0, 3.42, 0), vec(0.56, 3.42, 0)),
    (vec(0.52, 2.42, 0), vec(0.52, 3.42, 0)),
    (vec(0, 2.0, 0), vec(1.05, 2.0, 0)),
    (vec(1.0, 0, 0), vec(1.0, 2.0, 0)),
    (vec(0.03, 0, 0), vec(0.03, 2.0, 0)),
    (vec(0.05, 1.95, 0), vec(1.0, 0.05, 0)),
    (vec(2.08, 0, 0), vec(2.08, 2.6, 0)),
    (vec(0, 4.27, 0.2), vec(2.42, 2.34, 0.2)),
  ]
  for (from, to) in beams {
    size = vec(0.05, (to - from).length() / 2.0, 0.02)
    barn.add_pair(white_paint, block((from + to) / 2.0 + vec(0, 0, 0.05), size, axis: to - from))
  }
}

// The logs are stacked over a gap, where a hedgehog sleeps.
fn woodpile() -> Model {
  (rings, earth) = (matte(0xdcb47c, :stripes(color(0xb88850), 6)), matte(0x302420))
  var pile = Model()
  for row in 0..5 {
    for i in 0..8 - row {
      x = (F64(i) - F64(7 - row) / 2.0) * 0.2
      if row < 3 and x.abs() < 0.35 - F64(row) * 0.1 { continue }
      front = vec(x, 0.1 + F64(row) * 0.172, F64((i * 7 + row * 3) % 4) * 0.025)
      pile.add(bark, tube(front - vec(0, 0, 0.8), front, 0.102))
      pile.add(bark, oval(front, vec(0.102, 0.102, 0.002)))
      pile.add(rings, oval(front, vec(0.088, 0.008, 0.088), axis: vec(0, 0, 1)))
    }
  }

  pile.add(earth, block(vec(0, 0.28, -0.55), vec(0.42, 0.28, 0.03)))
  pile.add(earth, oval(vec(0, 0, -0.35), vec(0.45, 0.02, 0.4)))
  pile.place(
    creatures.hedgehog(),
    Pose { at: vec(0, 0, -0.24), facing: heading(48), scale: 1.15 },
    target: :find(:hedgehog),
  )
  pile.darken(oval(vec(0, 0.1, -0.45), vec(0.6, 0.55, 0.55)), 0.03)
  pile
}

fn hive() -> Model {
  var hive = Model()
  for z in [-0.2, 0.2] {
    hive.add_pair(white_paint, block(vec(0.2, 0.12, z), vec(0.025, 0.12, 0.025)))
  }

  for tier in 0..4 {
    hive.add(white_paint, block(vec(0, 0.32 + F64(tier) * 0.17, 0), vec(0.27, 0.078, 0.27)))
  }

  hive.add(matte(0x302820), block(vec(0, 0.55, 0), vec(0.25, 0.3, 0.25)))
  hive.add(matte(0x302820), block(vec(0, 0.28, 0.27), vec(0.1, 0.012, 0.005)))
  hive.add_pair(
    matte(0x6890a8),
    block(vec(0.16, 0.96, 0), vec(0.18, 0.02, 0.33), axis: vec(0.35, 1, 0)),
  )
  hive
}

fn windfalls() -> Model {
  // Out in the open, these get more of the sky's light than the ones among the leaves.
  skin = Paint { ..apple_skin, openness: 1.5, is_glossy: false }
  var apples = Model()
  for i in 0..6 {
    at = heading(F64(i) * 137.5) * (F64(i).sqrt() * 0.125) + up * 0.052
    apples.add(skin, oval(at, vec(0.058, 0.054, 0.058)))
    apples.add(bark, tube(at, at + heading(F64(i) * 80.0, 60) * 0.075, 0.003))
  }

  apples
}

fn toy_ball() -> Model {
  var toy = Model()
  toy.add(
    Paint { color: color(0x2864f0, ultraviolet: 0.2), is_glossy: true },
    ball(vec(0, 0, 0), 0.1),
  )
  toy.add(white_paint, oval(vec(0, 0, 0), vec(0.103, 0.045, 0.103), axis: vec(1, 1, 0)))
  toy
}
