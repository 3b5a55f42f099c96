// The color of a surface. It belongs to the surface alone, and is the same whoever looks at it.
import ./light { Light, color }
import ./noise { ease, noise }
import ./space { Vec }

// Where a second color shows. `fade` has it at the top end of a solid, `stripes` has it in rings,
// and `mark` has it on the bottom end, up to a height from -1 to 1.
pub type Pattern =
  | plain
  | fade(Light)
  | stripes(Light, count: F64)
  | mottled(Light, scale: F64)
  | mark(Light, up_to: F64)

// `openness` is the share of the sky's light that reaches it. The sun shines through what's thin.
pub data Paint {
  color: Light,
  pattern: Pattern = :plain,
  openness: F64 = 1.0,
  is_glossy: Bool = false,
  is_thin: Bool = false,
}

pub fn matte(hex: Int, pattern: Pattern = :plain) -> Paint { Paint { color: color(hex), pattern } }

pub fn glossy(hex: Int, pattern: Pattern = :plain) -> Paint {
  Paint { ..matte(hex, pattern), is_glossy: true }
}

pub fn thin(color: Light, pattern: Pattern = :plain) -> Paint {
  Paint { color, pattern, is_thin: true }
}

// The color at a point in a solid's own coordinates.
pub fn Paint.color_at(self, own: Vec) -> Light {
  match @pattern {
    :plain => @color
    :fade(other) => @color.mix(other, ease(-1, 1, own.y))
    :stripes(other, count) => @color.mix(other, ease(-0.3, 0.3, (own.y * count * 3.14).sin()))
    :mottled(other, scale) => {
      blotch = noise((own.x + own.z * 0.7) * scale, (own.y - own.z * 0.6) * scale)
      @color.mix(other, ease(0.3, 0.7, blotch))
    }
    :mark(other, up_to) => if is_marked(own, up_to) { other } else { @color }
  }
}

// A mark is a thing to see by itself, apart from the rest of the surface that it's on.
pub fn Paint.is_beside_mark(self, own: Vec) -> Bool {
  @pattern is :mark(_, up_to) and not is_marked(own, up_to)
}

// A mark has a rounded top.
fn is_marked(own: Vec, up_to: F64) -> Bool { own.y + 0.6 * own.x * own.x < up_to }
