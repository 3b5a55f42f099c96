// The part of the page that runs as Wasm in a worker: it keeps the scene, and takes pictures of it.
import ../orchard/layout { eye_of }
import ../orchard/orchard
import ../rules/animal { Animal }
import ../rules/retina
import ../scene/picture
import ../scene/scene { Scene }
import ./shot { Shot }

pub unique type Studio { scene: Scene }

export fn open() -> Studio { Studio { scene: orchard.grow() } }

export fn shoot(studio: Studio, shot: Shot) -> List<u8> {
  // Every ray goes from the right animal's eye into the one scene, with nothing taken out of it.
  claim before Scene.glimpse(scene, ray, host, without) {
    host == rightful_place(shot)
      and identical(ray.from, eye_of(host))
      and identical(scene, studio.scene)
      and without is none
  }

  // The sharpness and the colors are those of the right eyes.
  claim before picture.develop(eyes, _, _) { eyes == rightful_eyes(shot) }
  claim before retina.of(eyes) { eyes == rightful_eyes(shot) }

  (from, eyes) = match shot {
    :tile(animal, _) => (animal, animal)
    :portrait(entry, eyes) => (entry.finder, eyes)
    :patch(vantage, eyes, _) => (vantage.place, eyes)
  }

  picture.develop(eyes, shot.frame(), (x, y) => orchard.pictured(studio.scene, from, x, y))
}

// An animal's surroundings are drawn from the place that its jumps and discoveries go by, a
// discovery from where the finder was, and a comparison from its one place. These two are for the
// claims alone.
spec fn rightful_place(shot: Shot) -> Animal {
  match shot {
    :tile(animal, _) => animal
    :portrait(entry, _) => entry.finder
    :patch(vantage, _, _) => vantage.place
  }
}

spec fn rightful_eyes(shot: Shot) -> Animal {
  match shot {
    :tile(eyes, _) | :portrait(_, eyes) | :patch(_, eyes, _) => eyes
  }
}
