// The flower bed that the bee is working, and the wild flowers in the grass.
import random { Rng }
import ../rules/target { Target }
import ../scene/light { color }
import ../scene/noise
import ../scene/paint { Paint, matte, thin }
import ../scene/solid { blade, oval, tube }
import ../scene/space { Pose, Vec, heading, up, vec }
import ./creatures
import ./layout { below, eye_of }
import ./model { Model, any_direction, between }
import ./trees { leaf_paint }

const daisy_white = thin(color(0xe8e8e0, ultraviolet: 0.09))

pub fn plant_flowers(edit orchard: Model) {
  var dice = random.new(5)
  plant_near_bee(edit orchard, edit dice)
  for _ in 0..46 {
    at = eye_of(:bee) + heading(between(edit dice, -5, 90)) * between(edit dice, 0.34, 0.95)
    head = below(at) + up * between(edit dice, 0.22, 0.52)
    facing = heading(between(edit dice, 190, 260), between(edit dice, 25, 65))
    plant(edit orchard, edit dice, any_flower(edit dice), Pose { at: head, facing })
  }

  for _ in 0..420 {
    at = heading(between(edit dice, 0, 360)) * (1.9 + dice.float().pow(1.5) * 8.0)

    // They grow in drifts.
    if noise.noise(at.x * 0.7, at.z * 0.7) < 0.5 or is_in_hedgehogs_door(at) { continue }
    pose = Pose {
      at: at + up * between(edit dice, 0.09, 0.16),
      facing: heading(215, 55),
      scale: 0.75,
    }

    orchard.place(any_flower(edit dice), pose)
    orchard.add(leaf_paint(0.3), tube(at, pose.at, 0.002))
  }

  // The first of these hides the bee from the pigeon.
  for head in [
    eye_of(:bee).mix(eye_of(:pigeon), 0.15),
    vec(2.1, 0.95, -1.15),
    vec(1.95, 0.72, -0.75),
  ] {
    plant(edit orchard, edit dice, sunflower(), Pose { at: head, facing: heading(215, 22) })
  }
}

fn is_in_hedgehogs_door(at: Vec) -> Bool { (at - vec(1.9, 0, 0.9)).length() < 0.6 }

fn plant_near_bee(edit orchard: Model, edit dice: Rng) {
  plant(edit orchard, edit dice, primrose(:find(:bullseye)), before_bee(52, -14, 0.17))
  plant(edit orchard, edit dice, poppy(), before_bee(76, 4, 0.25))

  var ambush = daisy()
  on_petals = Pose { at: vec(-0.018, 0.013, 0.001), facing: vec(0, 1, -0.001), scale: 1.05 }
  ambush.place(creatures.crab_spider(daisy_white), on_petals, target: :find(:spider))
  plant(edit orchard, edit dice, ambush, Pose { ..before_bee(96, -24, 0.16), scale: 1.15 })

  basking = before_bee(12, -10, 0.2)
  orchard.place(creatures.brimstone(), Pose {
    at: basking.at,
    facing: heading(20, 50),
    scale: 1.15,
  })

  plant(edit orchard, edit dice, daisy(), Pose {
    at: basking.at + heading(12, -45) * 0.05,
    facing: heading(200, 70),
    scale: 0.8,
  })
}

// A pose at this bearing, elevation and distance from the bee, which faces back at it.
fn before_bee(bearing: F64, elevation: F64, distance: F64) -> Pose {
  away = heading(bearing, elevation)
  Pose { at: eye_of(:bee) + away * distance, facing: up * 0.2 - away }
}

// Puts a flower on a leafy stem.
fn plant(edit orchard: Model, edit dice: Rng, flower: Model, pose: Pose) {
  neck = pose.point(vec(0, -0.02, -0.04))
  thickness = 0.001 + pose.at.y.powi(2) * 0.014
  orchard.place(flower, pose)
  orchard.add(leaf_paint(0.4), tube(below(neck), neck, thickness))
  orchard.add(leaf_paint(0.4), tube(neck, pose.point(vec(0, 0, -0.006)), thickness))
  for leaf in 0..6 {
    stalk = below(neck).mix(neck, 0.15 + F64(leaf) * 0.1)
    tip = stalk + heading(between(edit dice, 0, 360), 25) * (neck.y * 0.24)
    orchard.add(
      leaf_paint(dice.float()),
      blade(stalk, tip, neck.y * 0.05, facing: up + any_direction(edit dice) * 0.4),
    )
  }
}

fn any_flower(edit dice: Rng) -> Model {
  match dice.below(7) {
    0 | 1 => daisy()
    2 | 3 => poppy()
    4 => cornflower()
    else => primrose(none)
  }
}

data Petals { count: Int, length: F64, half_width: F64, paint: Paint, target: Target? = none }

fn flower(petals: Petals, heart: Paint, heart_radius: F64) -> Model {
  var flower = Model()
  for i in 0..petals.count {
    turn = (360.0 * F64(i) / F64(petals.count)).to_radians()
    tip = vec(turn.sin(), turn.cos(), 0.04 * F64(i % 2)) * petals.length

    // The petals overlap like the blades of a fan.
    facing = vec(turn.cos() * 0.14, -turn.sin() * 0.14, 1)
    flower.add(
      petals.paint,
      blade(tip * 0.02, tip, petals.half_width, facing: facing),
      target: petals.target,
    )
  }

  flower.add(heart, oval(vec(0, 0, 0), vec(heart_radius, heart_radius, heart_radius * 0.45)))
  flower
}

// Yellow petals that reflect ultraviolet at their tips, and none toward the nectar.
fn guide_paint(hex: Int, up_to: F64) -> Paint {
  thin(color(hex, ultraviolet: 0.75), :mark(color(hex, ultraviolet: 0.01), up_to))
}

fn primrose(target: Target?) -> Model {
  petals = Petals {
    count: 5,
    length: 0.045,
    half_width: 0.018,
    paint: guide_paint(0xecd030, 0.3),
    target,
  }

  flower(petals, matte(0xe0a820), 0.005)
}

fn sunflower() -> Model {
  petals = Petals { count: 20, length: 0.15, half_width: 0.022, paint: guide_paint(0xf8c420, 0.4) }
  flower(petals, matte(0x583418, :mottled(color(0x382010), 14)), 0.07)
}

fn daisy() -> Model {
  flower(
    Petals { count: 16, length: 0.045, half_width: 0.0085, paint: daisy_white },
    matte(0xf0c020),
    0.009,
  )
}

fn poppy() -> Model {
  paint = thin(color(0xf02818, ultraviolet: 0.5), :mark(color(0x201018), -0.45))
  flower(Petals { count: 4, length: 0.042, half_width: 0.025, paint }, matte(0x88a060), 0.005)
}

fn cornflower() -> Model {
  paint = thin(color(0x4868f0, ultraviolet: 0.25))
  flower(Petals { count: 10, length: 0.03, half_width: 0.006, paint }, matte(0x502888), 0.007)
}
