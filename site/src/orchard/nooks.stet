// The small places that only one animal is near enough to see into.
import ../scene/light { color }
import ../scene/paint { glossy, matte, thin }
import ../scene/solid { ball, blade, dome, oval, tube }
import ../scene/space { Pose, heading, up, vec }
import ./creatures
import ./layout { below, eye_of }
import ./model { Model }
import ./trees { apple_skin, bark, leaf_paint }

pub fn add_nooks(edit orchard: Model) {
  orchard.place(flowerpot(), before_snail(98, 0.24))
  orchard.place(toadstool(), before_snail(162, 0.24))
  orchard.place(toadstool(), Pose { ..before_snail(140, 0.4), scale: 0.55 })
  orchard.place(nest(), before_snail(25, 0.23))
  add_bough(edit orchard)
  soaring = Pose { at: eye_of(:pigeon) + heading(-4, 17) * 62.0, facing: heading(160, 62) }
  orchard.place(creatures.buzzard(), soaring, target: :find(:buzzard))
}

// A pose on the ground at this bearing and distance from the snail, which faces back at it.
fn before_snail(bearing: F64, distance: F64) -> Pose {
  Pose { at: below(eye_of(:snail)) + heading(bearing) * distance, facing: -heading(bearing) }
}

// It lies on its side, with a toad at the back of it.
fn flowerpot() -> Model {
  (clay, soot) = (matte(0xc87048, :mottled(color(0xb8603c), 4)), matte(0x100c0a))
  (mouth, base) = (vec(0, 0.135, 0), vec(0, 0.11, -0.28))
  var pot = Model()
  pot.add(clay, tube(mouth, base, 0.13, taper: 0.86))
  pot.add(clay, tube(mouth, mouth.mix(base, 0.16), 0.14))
  pot.add(clay, tube(mouth + vec(0, 0, 0.004), mouth, 0.125, taper: 1.12))
  pot.add(soot, tube(mouth.mix(base, 0.02), base, 0.12, taper: 0.8))
  pot.add(soot, oval(base, vec(0.111, 0.111, 0.004)))
  pot.place(creatures.toad(), Pose { at: vec(0, 0.045, -0.15), scale: 1.7 }, target: :find(:toad))
  pot.darken(oval(vec(0, 0.118, -0.2), vec(0.124, 0.124, 0.21)), 0.009)
  pot
}

fn toadstool() -> Model {
  (cream, top) = (matte(0xf4ecd8), up * 0.31)
  var toadstool = Model()
  toadstool.add(cream, tube(vec(0, 0, 0), top, 0.022, taper: 0.65))

  // The rim hangs low enough to hide the gills from all but the snail. The oval is the cap's flesh,
  // which keeps the spots from showing underneath.
  rim = top - up * 0.04
  toadstool.add(glossy(0xe03020), dome(rim, 0.108, 0.09))
  toadstool.add(glossy(0xe03020), oval(top - up * 0.005, vec(0.098, 0.014, 0.098)))
  for i in 1..22 {
    outward = heading(F64(i) * 137.5, 90.0 - F64(i).sqrt() * 14.0)
    toadstool.add(cream, ball(rim + outward.times(vec(0.108, 0.09, 0.108)) * 0.96, 0.009))
  }

  for i in 0..44 {
    outward = heading(F64(i) * 360.0 / 44.0)
    gill = oval(top + outward * 0.05 - up * 0.026, vec(0.0014, 0.014, 0.05), facing: outward)
    toadstool.add(cream, gill, target: :find(:gills))
  }

  toadstool
}

// A clutch of snail's eggs, in a hollow log that has half sunk into the moss.
fn nest() -> Model {
  (mouth, back, rot) = (vec(0, 0.03, 0.01), vec(0, 0.03, -0.2), matte(0x302420))
  var nest = Model()
  nest.add(bark, tube(mouth, back, 0.112))
  nest.add(bark, oval(back, vec(0.112, 0.112, 0.01)))
  nest.add(matte(0xc8a070), tube(mouth + vec(0, 0, 0.004), mouth, 0.097, taper: 1.155))
  nest.add(rot, tube(mouth, back, 0.098))
  nest.add(rot, oval(vec(0, 0.03, -0.14), vec(0.1, 0.1, 0.005)))
  nest.add(rot, oval(vec(0, 0, -0.08), vec(0.1, 0.012, 0.1)))
  for i in 0..26 {
    spread = F64(i).sqrt()
    at = vec(0, 0.055 - spread * 0.0075, -0.06) + heading(F64(i) * 137.5) * (spread * 0.0085)
    nest.add(glossy(0xfcf8ec), ball(at, 0.0105), target: :find(:eggs))
  }

  nest.darken(oval(vec(0, 0.03, -0.085), vec(0.108, 0.108, 0.12)), 0.007)
  nest
}

// A bough reaches from the nearest tree to just in front of the pigeon.
fn add_bough(edit orchard: Model) {
  (root, tip) = (vec(0.5, 2.2, -5.0), eye_of(:pigeon) + heading(44, 1) * 0.72)
  orchard.add(bark, tube(root, tip, 0.022, taper: 0.2))
  for i in 0..18 {
    stalk = tip.mix(root, F64(i) * 0.04)
    outward = heading(F64(i) * 137.5, 10.0 + F64(i % 3) * 18.0)
    orchard.add(
      leaf_paint(F64(i % 4) / 3.0),
      blade(stalk, stalk + outward * 0.11, 0.03, facing: heading(230, 55)),
    )
    if i % 6 == 2 { orchard.add(apple_skin, ball(stalk - up * 0.05, 0.045)) }
  }

  leaf = Pose { at: tip, facing: heading(-35, -12) }
  var sprig = Model()
  sprig.add(
    thin(color(0x78ac48)),
    blade(vec(0, 0, 0), vec(0, 0, 0.13), 0.036, facing: vec(-1, 0.8, 0)),
  )
  sprig.place(
    creatures.ladybird(),
    Pose { at: vec(-0.003, 0.003, 0.085), scale: 0.88 },
    target: :find(:ladybird),
  )
  orchard.place(sprig, leaf)
}
