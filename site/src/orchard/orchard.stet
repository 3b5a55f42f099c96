// The one scene. Every picture and every measurement is made from what this builds.
import ../rules/animal { Animal }
import ../rules/target { Target }
import ../scene/backdrop
import ../scene/light { Light }
import ../scene/scene { Glimpse, Scene }
import ../scene/space { Ray, heading }
import ./animals { add_animals }
import ./country { add_country }
import ./farm { add_farm }
import ./flowers { plant_flowers }
import ./grass { sow_grass }
import ./layout { eye_of }
import ./model { Model }
import ./nooks { add_nooks }
import ./trees { plant_trees }

pub fn grow() -> Scene {
  var orchard = Model()
  add_country(edit orchard)
  plant_trees(edit orchard)
  sow_grass(edit orchard)
  add_animals(edit orchard)
  add_farm(edit orchard)
  plant_flowers(edit orchard)
  add_nooks(edit orchard)
  orchard.into_scene()
}

// What lies at this bearing and elevation from where an animal is.
pub fn look(
  scene: Scene,
  from: Animal,
  bearing: F64,
  elevation: F64,
  without: Target? = none,
) -> Glimpse {
  scene.glimpse(
    Ray { from: eye_of(from), toward: heading(bearing, elevation) },
    from,
    without: without,
  )
}

// The light that a picture shows there. It may reach past straight up or down.
pub fn pictured(scene: Scene, from: Animal, bearing: F64, elevation: F64) -> Light {
  share = backdrop.share_at(elevation)
  if share == 1.0 { return backdrop.light_at(bearing, elevation) }
  light = look(scene, from, bearing, elevation).light
  if share == 0.0 { light } else { light.mix(backdrop.light_at(bearing, elevation), share) }
}
