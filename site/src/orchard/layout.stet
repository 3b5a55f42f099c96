// Where the animals are. Everything else is planted around them.
import ../rules/animal { Animal }
import ../scene/space { Vec, vec }

// The point that an animal sees from.
pub table eye_of(animal: Animal) -> Vec {
  :pigeon => vec(-0.9, 1.95, -4.1)
  :bee    => vec(0.3, 0.5, -0.85)
  :dog    => vec(-0.5, 0.74, -0.35)
  :snail  => vec(0.6, 0.15, -1.28)
}

// The point on the ground below another.
pub fn below(point: Vec) -> Vec { vec(point.x, 0, point.z) }
