// How each animal turns light into color. The pictures and the measure of contrast both come from
// `Retina.signal`, so what the rules call distinct is what looks distinct on the screen.
import ../scene/light { Light }
import ./animal { Animal }

// A color on the screen, with each part from 0 to 1.
pub data Rgb { r: F64 = 0.0, g: F64 = 0.0, b: F64 = 0.0 }
pub Rgb is vector

// One kind of light-sensing cell: the bands that it catches, and the color that stands for it.
data Receptor { catches: Light, shown_as: Rgb }

// `night_vision` is the share of a receptor's signal that's given to faint light. Half of that
// share is reached in light as dim as `dimmest`.
pub type Retina { receptors: List<Receptor>, night_vision: F64 = 0.0, dimmest: F64 = 1.0 }

const pigeon_retina = Retina {
  receptors: [
    Receptor { catches: Light { blue: 1.0 }, shown_as: Rgb { b: 1.0 } },
    Receptor { catches: Light { green: 1.0 }, shown_as: Rgb { g: 1.0 } },
    Receptor { catches: Light { red: 1.0 }, shown_as: Rgb { r: 1.0 } },
  ],
}

// A screen has no ultraviolet, so purple stands in for it.
const bee_retina = Retina {
  receptors: [
    Receptor { catches: Light { ultraviolet: 1.0 }, shown_as: Rgb { r: 0.6, b: 0.5 } },
    Receptor { catches: Light { blue: 1.0 }, shown_as: Rgb { r: -0.05, g: 0.2, b: 0.5 } },
    Receptor { catches: Light { green: 1.0 }, shown_as: Rgb { r: 0.45, g: 0.8 } },
  ],
}

// One receptor catches both red and green, so it can't tell them apart.
const dog_retina = Retina {
  receptors: [
    Receptor { catches: Light { blue: 1.0 }, shown_as: Rgb { r: 0.05, g: 0.18, b: 1.0 } },
    Receptor { catches: Light { green: 0.7, red: 0.3 }, shown_as: Rgb { r: 0.95, g: 0.82 } },
  ],
  night_vision: 0.28,
  dimmest: 0.008,
}

const snail_retina = Retina {
  receptors: [
    Receptor { catches: Light { blue: 0.4, green: 0.6 }, shown_as: Rgb { r: 1.0, g: 1.0, b: 1.0 } },
  ],
  night_vision: 0.42,
  dimmest: 0.001,
}

pub fn of(animal: Animal) -> read Retina {
  match animal {
    :pigeon => pigeon_retina
    :bee => bee_retina
    :dog => dog_retina
    :snail => snail_retina
  }
}

// How strongly a receptor responds, from 0 in the dark to 1 for white in full sun.
fn Retina.signal(self, receptor: Receptor, light: Light) -> F64 {
  caught = min(light.times(receptor.catches).total(), 1.0)
  by_day = (1.0 + 12.0 * caught).ln() / F64(13).ln()
  by_night = caught * (1.0 + @dimmest) / (caught + @dimmest)
  by_day + (by_night - by_day) * @night_vision
}

pub fn Retina.color(self, light: Light) -> Rgb {
  var color = Rgb {}
  for receptor in @receptors { color += receptor.shown_as * @signal(receptor, light) }

  color
}

// How different two lights look, in percent, to the receptor that tells them apart best.
pub fn Retina.contrast(self, a: Light, b: Light) -> Int {
  gaps = @receptors.map(receptor => (@signal(receptor, a) - @signal(receptor, b)).abs())
  ((gaps.max() else 0.0) * 100.0).round().to_int_clamped(0, 100)
}

pub fn Rgb.bytes(self) -> (u8, u8, u8) { (byte(@r), byte(@g), byte(@b)) }

fn byte(part: F64) -> u8 { u8((part * 255.0 + 0.5).to_int_clamped(0, 255)) }
