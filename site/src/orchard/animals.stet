// The bodies of the four animals, and the ladder and the stone that two of them sit on.
import ../rules/animal { Animal }
import ../scene/light { color }
import ../scene/paint { Paint, glossy, matte, thin }
import ../scene/solid { ball, blade, block, oval, spindle, tube }
import ../scene/space { Pose, Vec, heading, up, vec }
import ./layout { eye_of }
import ./model { Model }

pub const bright_eye = glossy(0x120e0c)

pub fn add_animals(edit orchard: Model) {
  orchard.place(dog(), seat(:dog, vec(0, 0.74, 0.2), 148), target: :animal(:dog))
  orchard.place(pigeon(), seat(:pigeon, vec(0, 0.3, 0.12), 50), target: :animal(:pigeon))
  orchard.place(bee(), seat(:bee, vec(0, 0, 0.018), 50), target: :animal(:bee))
  orchard.place(snail(), seat(:snail, vec(0, 0.05, 0.062), 62), target: :animal(:snail))
  orchard.place(ladder(1.65), seat(:pigeon, vec(0, 1.95, 0.12), 50))
  orchard.place(mossy_stone(), seat(:snail, vec(0, 0.15, 0.062), 62))
}

// The pose that brings a model's `own_eye` to where the animal sees from.
fn seat(animal: Animal, own_eye: Vec, bearing: F64) -> Pose {
  turned = Pose { at: vec(0, 0, 0), facing: heading(bearing) }
  Pose { ..turned, at: eye_of(animal) - turned.point(own_eye) }
}

fn dog() -> Model {
  (coat, dark, cream) = (matte(0x74462a), matte(0x4a2b1a), matte(0xe8d8bc))
  var dog = Model()
  dog.add(coat, spindle(vec(0, 0, -0.27), vec(0, 0.64, 0.13), 0.165))
  dog.add(coat, tube(vec(0, 0.46, 0.04), vec(0, 0.7, 0.11), 0.115, taper: 0.7))
  dog.add(cream, spindle(vec(0, 0.27, 0.075), vec(0, 0.6, 0.15), 0.068))
  dog.add(
    matte(0xd8302a),
    oval(vec(0, 0.605, 0.09), vec(0.108, 0.022, 0.112), axis: vec(0, 1, 0.3)),
  )
  dog.add(glossy(0xf0c040), ball(vec(0, 0.555, 0.2), 0.017))
  dog.add_pair(coat, oval(vec(0.125, 0.14, -0.13), vec(0.085, 0.145, 0.16)))
  dog.add_pair(coat, spindle(vec(0.08, 0.22, 0.1), vec(0.085, 0.52, 0.05), 0.058))
  dog.add_pair(coat, tube(vec(0.078, 0.02, 0.14), vec(0.08, 0.36, 0.085), 0.035, taper: 1.4))
  dog.add_pair(cream, oval(vec(0.078, 0.03, 0.165), vec(0.045, 0.038, 0.062)))
  dog.add_pair(cream, oval(vec(0.16, 0.028, 0.02), vec(0.042, 0.035, 0.075)))
  dog.add(coat, spindle(vec(0, 0.04, -0.24), vec(-0.16, 0.2, -0.48), 0.038))
  dog.add(cream, spindle(vec(-0.13, 0.16, -0.44), vec(-0.2, 0.34, -0.5), 0.028))

  dog.add(coat, oval(vec(0, 0.73, 0.135), vec(0.102, 0.098, 0.11)))
  dog.add(cream, oval(vec(0, 0.692, 0.245), vec(0.054, 0.043, 0.082)))
  dog.add(cream, oval(vec(0, 0.652, 0.225), vec(0.04, 0.02, 0.066)))
  dog.add(matte(0xe87888), blade(vec(0, 0.668, 0.26), vec(0, 0.612, 0.305), 0.02))
  dog.add(bright_eye, oval(vec(0, 0.712, 0.315), vec(0.023, 0.016, 0.016)))
  dog.add_pair(bright_eye, ball(vec(0.045, 0.758, 0.218), 0.017))
  dog.add_pair(cream, oval(vec(0.045, 0.787, 0.203), vec(0.016, 0.008, 0.012)))
  dog.add_pair(dark, oval(vec(0.112, 0.705, 0.12), vec(0.022, 0.1, 0.055), axis: vec(-0.3, 1, 0)))
  dog
}

fn pigeon() -> Model {
  (gray, slate, pink) = (matte(0x98a0b8), matte(0x5c6488), matte(0xd86868))
  var pigeon = Model()
  pigeon.add(gray, spindle(vec(0, 0.06, -0.15), vec(0, 0.19, 0.13), 0.075))
  neck = matte(0x805890, :fade(color(0x30806c, ultraviolet: 0.4)))
  pigeon.add(neck, spindle(vec(0, 0.11, 0.055), vec(0, 0.3, 0.1), 0.052))
  pigeon.add(slate, oval(vec(0, 0.295, 0.108), vec(0.033, 0.034, 0.04)))
  pigeon.add(matte(0x403838), tube(vec(0, 0.292, 0.14), vec(0, 0.28, 0.178), 0.01, taper: 0.1))
  pigeon.add(matte(0xf0f0f0), ball(vec(0, 0.297, 0.149), 0.007))
  pigeon.add_pair(matte(0xf08828), ball(vec(0.025, 0.303, 0.12), 0.008))
  pigeon.add_pair(bright_eye, ball(vec(0.0295, 0.3035, 0.1215), 0.0045))
  wing = matte(0xa0a8bc, :stripes(color(0x5c6480), 2.5))
  pigeon.add_pair(
    wing,
    oval(vec(0.055, 0.125, -0.04), vec(0.028, 0.13, 0.05), axis: vec(0.15, 0.45, 1), facing: up),
  )
  pigeon.add(slate, blade(vec(0, 0.1, -0.08), vec(0, 0.04, -0.27), 0.04))
  pigeon.add_pair(pink, tube(vec(0.025, 0, 0.01), vec(0.025, 0.08, 0), 0.005))
  pigeon.add_pair(pink, spindle(vec(0.022, 0.004, -0.015), vec(0.032, 0.004, 0.05), 0.006))
  pigeon
}

fn bee() -> Model {
  (black, gold) = (matte(0x241a10), color(0xf0b020))
  var bee = Model()
  bee.add(
    matte(0x241a10, :stripes(gold, 2.6)),
    spindle(vec(0, -0.009, -0.036), vec(0, 0.001, 0), 0.0115),
  )
  bee.add(matte(0x241a10, :stripes(gold, -1)), spindle(vec(0, 0, 0.015), vec(0, 0, -0.005), 0.0095))
  bee.add(black, ball(vec(0, -0.001, 0.018), 0.0065))
  bee.add_pair(bright_eye, oval(vec(0.0045, 0, 0.02), vec(0.003, 0.0045, 0.003)))
  bee.add_pair(black, tube(vec(0.002, 0.003, 0.022), vec(0.006, 0.011, 0.031), 0.0005))
  wing = thin(color(0xb8c0c8, ultraviolet: 0.3))
  bee.add_pair(
    wing,
    blade(vec(0.003, 0.007, 0.005), vec(0.016, 0.027, -0.008), 0.0055, facing: vec(1, 0, 0)),
  )
  for z in [-0.003, 0.003, 0.009] {
    bee.add_pair(black, tube(vec(0.004, -0.006, z), vec(0.008, -0.019, z - 0.005), 0.0008))
  }

  bee
}

fn snail() -> Model {
  skin = Paint { color: color(0xd08848, ultraviolet: 0.35), openness: 1.5, is_glossy: true }
  var snail = Model()
  snail.add(skin, oval(vec(0, 0.004, -0.005), vec(0.014, 0.01, 0.062)))
  snail.add(skin, spindle(vec(0, 0, 0.022), vec(0, 0.032, 0.06), 0.0105))
  snail.add_pair(skin, tube(vec(0.003, 0.024, 0.052), vec(0.012, 0.05, 0.062), 0.002, taper: 0.6))
  snail.add_pair(bright_eye, ball(vec(0.012, 0.05, 0.062), 0.0024))

  // The shell is a chain of balls that shrink as they wind inward.
  for step in 0..90 {
    (turn, size) = (F64(step) * 0.17, (F64(step) * -0.022).exp())
    around = vec(0, -turn.cos(), -turn.sin()) * (0.022 * size)
    shell = Paint {
      color: color(0xe86c38, ultraviolet: 0.35).mix(color(0xc04428), F64(step % 2) / 3.0),
      openness: 1.75,
      is_glossy: true,
    }

    snail.add_pair(shell, ball(vec(0.022 * (1.0 - size), 0.043, -0.002) + around, 0.0165 * size))
  }

  snail
}

fn ladder(height: F64) -> Model {
  wood = matte(0xc8a068, :mottled(color(0xa88050), 5))
  var ladder = Model()
  ladder.add(wood, block(vec(0, height - 0.012, -0.02), vec(0.17, 0.012, 0.07)))
  ladder.add(wood, tube(vec(0, 0, -0.8), vec(0, height - 0.02, -0.05), 0.022))
  (foot, top) = (vec(0.36, 0, 0.25), vec(0.13, height - 0.02, -0.02))
  ladder.add_pair(wood, tube(foot, top, 0.024))
  for rung in 1..6 {
    end = foot.mix(top, F64(rung) / 6.0)
    ladder.add(wood, tube(end, vec(-end.x, end.y, end.z), 0.016))
  }

  ladder
}

fn mossy_stone() -> Model {
  var stone = Model()
  stone.add(
    matte(0x4c7830, :mottled(color(0x648c38), 30)),
    oval(vec(0, 0.03, -0.02), vec(0.12, 0.072, 0.13)),
  )
  stone
}
