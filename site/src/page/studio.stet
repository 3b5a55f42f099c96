// The part of the page that runs as Wasm in a worker: it keeps the scene, and takes pictures of it.
import ../orchard/orchard
import ../rules/animal { Animal }
import ../scene/picture { Frame }
import ../scene/scene { Scene }

pub unique type Studio { scene: Scene }

export fn open() -> Studio { Studio { scene: orchard.grow() } }

// The view from where one animal is, through the eyes of the same one or another.
export fn shoot(studio: Studio, from: Animal, eyes: Animal, frame: Frame) -> List<u8> {
  picture.develop(eyes, frame, (x, y) => orchard.look(studio.scene, from, x, y).light)
}
