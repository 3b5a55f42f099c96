import ../rules/survey
import ../rules/target { targets }
import ../scene/space
import ./measure { measure }

test "the pigeon has blue sky above it and green grass below" {
  scene = grow()
  (sky, grass) = (look(scene, :pigeon, 0, 35).light, look(scene, :pigeon, 0, -40).light)
  expect sky.blue > sky.green > sky.red
  expect grass.green > grass.red > grass.blue
}

test "each animal sees from where its body is" {
  scene = grow()
  for animal in Animal.all {
    var body = space.nowhere
    for solid in scene.solids_of(:animal(animal)) { body = body.joined(solid.bounds()) }

    expect eye_of(animal).min(body.high).max(body.low) == eye_of(animal)
  }
}

test "a ray brings the same light to every animal, unless it meets that animal's own body" {
  scene = grow()
  for bearing in 0..120 {
    for elevation in -20..10 {
      ray = Ray {
        from: space.vec(0, 1.2, -2),
        toward: heading(F64(bearing * 3), F64(elevation * 3)),
      }

      glimpses = Animal.all.map(host => scene.glimpse(ray, host))
      if glimpses.any(it => it.target is some(:animal(_))) { continue }
      expect glimpses.all(it => it == glimpses[0])
    }
  }
}

// If this fails after a change to the scene or an eye, run scripts/survey.stet.
test "the survey that the rules go by is what the scene measures" {
  set_time_limit(120s)
  scene = grow()
  for viewer in Animal.all {
    for target in targets {
      expect survey.sighting(viewer, target) == measure(scene, viewer, target)
    }
  }
}

test "past straight up there's only sky, and past straight down only ground" {
  scene = grow()
  for animal in Animal.all {
    for i in 0..500 {
      (bearing, elevation) = (F64(i * 37), 90.0 + F64(i) * 0.28)
      above = pictured(scene, animal, bearing, elevation)
      below = pictured(scene, animal, bearing, -elevation)
      expect above.blue > 0.6 and above.ultraviolet >= 0.6
      expect below.green > below.red > below.blue and below.green > 0.1
    }
  }
}
