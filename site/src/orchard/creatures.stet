// The creatures that can be discovered, but whose eyes can't be borrowed.
import random
import ../scene/light { Light, color }
import ../scene/paint { Paint, glossy, matte, thin }
import ../scene/solid { ball, blade, oval, spindle, tube }
import ../scene/space { heading, unit, vec }
import ./animals { bright_eye }
import ./model { Model, any_direction }

pub fn owl() -> Model {
  (white, buff) = (matte(0xfaf4e8), matte(0xe0b070, :mottled(color(0xb89060), 8)))
  var owl = Model()
  owl.add(white, oval(vec(0, 0.18, 0), vec(0.1, 0.17, 0.1)))
  owl.add_pair(buff, oval(vec(0.085, 0.16, -0.01), vec(0.04, 0.15, 0.08)))
  owl.add(buff, oval(vec(0, 0.37, 0), vec(0.11, 0.1, 0.09)))
  owl.add_pair(
    white,
    oval(vec(0.036, 0.365, 0.075), vec(0.054, 0.075, 0.028), axis: vec(0.35, 1, 0)),
  )
  owl.add_pair(bright_eye, ball(vec(0.042, 0.378, 0.094), 0.019))
  owl.add(matte(0x907050), spindle(vec(0, 0.31, 0.105), vec(0, 0.36, 0.1), 0.009))
  owl
}

pub fn hedgehog() -> Model {
  (fur, spine) = (matte(0xe8d0a8), matte(0x786048, :fade(color(0xfff4dc))))
  (middle, size) = (vec(0, 0.09, -0.02), vec(0.095, 0.09, 0.12))
  var hedgehog = Model(), dice = random.new(4)
  hedgehog.add(matte(0xa08868), oval(middle, size))
  hedgehog.add(fur, ball(vec(0, 0.085, 0.085), 0.056))
  hedgehog.add(fur, tube(vec(0, 0.085, 0.105), vec(0, 0.078, 0.19), 0.048, taper: 0.2))
  hedgehog.add(bright_eye, ball(vec(0, 0.079, 0.192), 0.014))
  hedgehog.add_pair(bright_eye, ball(vec(0.032, 0.11, 0.124), 0.01))
  hedgehog.add_pair(fur, oval(vec(0.048, 0.13, 0.085), vec(0.016, 0.018, 0.007)))
  for _ in 0..420 {
    outward = any_direction(edit dice)
    if outward.z > 0.7 or outward.y < -0.4 { continue }
    root = middle + outward.times(size) * 0.95
    hedgehog.add(spine, tube(root, root + unit(outward - vec(0, 0, 0.5)) * 0.05, 0.007, taper: 0))
  }

  hedgehog
}

pub fn toad() -> Model {
  skin = matte(0xd8cc90, :mottled(color(0xa89860), 6))
  var toad = Model()
  toad.add(skin, spindle(vec(0, 0.004, -0.05), vec(0, 0.058, 0.03), 0.032))
  toad.add(skin, oval(vec(0, 0.06, 0.022), vec(0.032, 0.016, 0.028)))
  toad.add(matte(0x201810), oval(vec(0, 0.052, 0.024), vec(0.031, 0.004, 0.027)))
  toad.add(matte(0xf8f0d0), oval(vec(0, 0.04, 0.021), vec(0.029, 0.015, 0.025)))
  toad.add_pair(skin, ball(vec(0.018, 0.075, 0.024), 0.012))
  toad.add_pair(bright_eye, ball(vec(0.02, 0.077, 0.03), 0.008))
  toad.add_pair(skin, spindle(vec(0.022, 0.045, 0.008), vec(0.034, -0.004, 0.032), 0.008))
  toad.add_pair(skin, spindle(vec(0.02, 0, -0.045), vec(0.052, 0.026, 0), 0.014))
  toad
}

pub fn ladybird() -> Model {
  var ladybird = Model()
  size = vec(0.0052, 0.0045, 0.006)
  ladybird.add(glossy(0xf02c18), oval(vec(0, 0.001, 0), size))
  ladybird.add(bright_eye, ball(vec(0, 0.0012, 0.0056), 0.0026))
  for spot in [vec(0.45, 1, 0.55), vec(1, 0.6, -0.1), vec(0.45, 0.8, -0.65)] {
    ladybird.add_pair(bright_eye, ball(vec(0, 0.001, 0) + unit(spot).times(size) * 0.84, 0.0014))
  }

  ladybird
}

pub fn buzzard() -> Model {
  feathers = matte(0x503824)
  var buzzard = Model()
  buzzard.add(feathers, spindle(vec(0, 0, -0.25), vec(0, 0, 0.3), 0.075))
  buzzard.add_pair(feathers, blade(vec(-0.05, 0, 0.04), vec(0.6, 0.06, 0.08), 0.14))
  for i in 0..4 {
    spread = F64(i)
    buzzard.add_pair(
      feathers,
      blade(vec(0.35, 0.04, 0.08), vec(0.76 - spread * 0.03, 0.1, 0.17 - spread * 0.08), 0.028),
    )
    buzzard.add_pair(feathers, blade(vec(0, 0, -0.1), vec(spread * 0.04, 0, -0.42), 0.035))
  }

  buzzard
}

// Like a daisy's petals, it's white. Unlike them, it reflects ultraviolet.
pub fn crab_spider(white: Paint) -> Model {
  skin = Paint { ..white, color: Light { ..white.color, ultraviolet: 0.8 } }
  var spider = Model()
  spider.add(skin, oval(vec(0, 0.002, -0.006), vec(0.0085, 0.003, 0.008)))
  spider.add(skin, oval(vec(0, 0.002, 0.004), vec(0.005, 0.002, 0.005)))
  for leg in 0..4 {
    (bearing, length) = (50.0 + F64(leg) * 27.0, if leg < 2 { 0.015 } else { 0.012 })
    knee = vec(0, 0.002, 0.003) + heading(bearing) * length
    foot = knee + heading(bearing + if leg < 2 { -55.0 } else { 30.0 }) * (length * 0.7)
    spider.add_pair(skin, blade(vec(0, 0.002, 0.003), knee * 1.1, 0.0017))
    spider.add_pair(skin, blade(knee.mix(foot, -0.15), foot, 0.0014))
  }

  spider
}

// A male brimstone's wings are yellow all over, with a patch of ultraviolet on each forewing.
pub fn brimstone() -> Model {
  yellow = color(0xf0e860)
  forewing = thin(yellow, :mark(Light { ..yellow, ultraviolet: 0.9 }, 0.35))
  var butterfly = Model()
  butterfly.add(matte(0x686840), spindle(vec(0, 0.002, -0.016), vec(0, 0.002, 0.014), 0.0028))
  butterfly.add_pair(matte(0x686840), tube(vec(0, 0.002, 0.012), vec(0.008, 0.004, 0.03), 0.0004))
  butterfly.add_pair(
    forewing,
    blade(vec(0.038, 0.006, 0.022), vec(0, 0.001, 0.001), 0.013),
    target: :find(:brimstone),
  )
  butterfly.add_pair(thin(yellow), blade(vec(0, 0, 0.001), vec(0.028, 0.003, -0.022), 0.012))
  butterfly
}
