// Shapes that belong together, built around their own origin with z to the front.
import random { Rng }
import ../rules/target { Target }
import ../scene/paint { Paint }
import ../scene/scene { Hollow, Scene, Shape }
import ../scene/solid { Solid }
import ../scene/space { Pose, Vec, unit, vec }

pub type Model { shapes: List<Shape> = [], hollows: List<Hollow> = [] }

pub fn Model.new() -> Model { Model {} }

pub fn Model.add(edit self, paint: Paint, solid: Solid, target: Target? = none) {
  @shapes.push(Shape { solid, paint, target })
}

// Adds one on each side, as for ears and legs.
pub fn Model.add_pair(edit self, paint: Paint, solid: Solid, target: Target? = none) {
  @add(paint, solid, target: target)
  @add(paint, solid.mirrored(), target: target)
}

pub fn Model.darken(edit self, space: Solid, light: F64) { @hollows.push(Hollow { space, light }) }

// With a `target`, the whole of `part` is that target.
pub fn Model.place(edit self, part: Model, pose: Pose, target: Target? = none) {
  for shape in part.shapes {
    @add(
      shape.paint,
      shape.solid.moved(pose),
      target: if target is none { shape.target } else { target },
    )
  }

  for hollow in part.hollows { @darken(hollow.space.moved(pose), hollow.light) }
}

pub fn Model.into_scene(take self) -> Scene {
  Model { shapes, hollows } = take self
  Scene(shapes, hollows)
}

pub fn between(edit dice: Rng, low: F64, high: F64) -> F64 { low + dice.float() * (high - low) }

pub fn any_direction(edit dice: Rng) -> Vec {
  unit(vec(dice.normal(), dice.normal(), dice.normal()))
}
