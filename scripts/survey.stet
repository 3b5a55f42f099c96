// Measures the scene, and writes the table that the rules go by. After changing the scene or an
// eye, run this from the top of the project:
//
//     stet run scripts/survey.stet && stet check --fix
import io
import /site/src/orchard/measure { measure }
import /site/src/orchard/orchard
import /site/src/rules/animal { Animal }
import /site/src/rules/sight { Sighting }
import /site/src/rules/target { Target, targets }

const preamble = """
  // How each target looks from each animal's place. scripts/survey.stet writes this file by measuring
  // the scene, which is too much work for a constant. A test fails if the two no longer agree.
  import ./angle \{ Bearing }
  import ./animal \{ Animal }
  import ./gaze \{ Elevation }
  import ./sight \{ Extent, Sighting }
  import ./target \{ Target }

  fn seen(at: (Bearing, Elevation), reach: (Extent, Extent), size: Extent, contrasts: [Int; 4]) -> Sighting \{
    Sighting \{ bearing: at.0, elevation: at.1, half_width: reach.0, half_height: reach.1, size, contrasts }
  }

  // It's none if the target is hidden from where the animal is.
  pub table sighting(viewer: Animal, target: Target) -> Sighting? \{
  """

fn row(viewer: Animal, target: Target, it: Sighting) -> Text {
  pattern = match target {
    :animal(animal) => ":animal(:{animal.name})"
    :find(find) => ":find(:{find.name})"
  }

  contrasts = it.contrasts.map(contrast => "{contrast}").join(", ")
  box = "({it.bearing}, {it.elevation}), ({it.half_width}, {it.half_height})"
  "  :{viewer.name} | {pattern} => seen({box}, {it.size}, [{contrasts}])"
}

fn main() -> u8 {
  scene = orchard.grow()
  var lines: List<Text> = [preamble]
  for viewer in Animal.all {
    for target in targets {
      if measure(scene, viewer, target) is some(it) { lines.push(row(viewer, target, it)) }
    }
  }

  lines.push("  _ | _ => none\n}\n")
  io.save("site/src/rules/survey.stet", lines.join("\n")) catch e {
    Log.line("couldn't save the survey: {e}")
    return 1
  }

  0
}
