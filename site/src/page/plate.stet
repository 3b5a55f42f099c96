// Where things fall in a comparison's picture, which has the same pixels in any window.
import ../rules/angle { in_degrees }
import ../rules/animal { Animal }
import ../rules/gaze { Gaze, Span }
import ../scene/picture { Frame }

pub const plate_width = 720
pub const plate_height = 480

// A patch is about as much work as a tile, and takes about as much room.
const patch_pixels = 120

// A rectangle of a picture's pixels.
pub data Patch { left: Int, top: Int, right: Int, bottom: Int }

pub const whole_plate = Patch { left: 0, top: 0, right: plate_width, bottom: plate_height }

// The part that these eyes see. The rest is blind, and is never painted.
pub fn seen_by(eyes: Animal, span: Span) -> Patch {
  // It has exactly the pixels of which no part is more than half the field from the middle.
  claim every x in 0..720 {
    (result.left <= x < result.right) == (max(360 - x, x + 1 - 360) * span <= 360 * eyes.field)
  }

  claim every y in 0..480 {
    (result.top <= y < result.bottom) == (max(240 - y, y + 1 - 240) * span <= 360 * eyes.field)
  }

  claim result.is_within(whole_plate)

  reach = eyes.field * plate_width / (2 * span)
  (left, top) = (max(plate_width / 2 - reach, 0), max(plate_height / 2 - reach, 0))
  Patch { left, top, right: plate_width - left, bottom: plate_height - top }
}

// Cuts it up for the workers.
pub fn Patch.cut_up(self) -> List<Patch> {
  claim every patch in result { patch.is_within(self) }

  var patches = List<Patch>()
  for top in @top..@bottom by patch_pixels {
    for left in @left..@right by patch_pixels {
      patches.push(Patch {
        left,
        top,
        right: min(left + patch_pixels, @right),
        bottom: min(top + patch_pixels, @bottom),
      })
    }
  }

  patches
}

spec fn Patch.is_within(self, other: Patch) -> Bool {
  other.left <= @left and @right <= other.right and other.top <= @top and @bottom <= other.bottom
}

// It isn't told whose eyes it's for, so all four pictures have the same direction and scale.
pub fn Patch.frame(self, gaze: Gaze) -> Frame {
  pixel = in_degrees(gaze.span) / plate_width
  Frame {
    left: in_degrees(gaze.bearing) + F64(@left - plate_width / 2) * pixel,
    top: in_degrees(gaze.elevation) + F64(plate_height / 2 - @top) * pixel,
    pixel,
    width: @right - @left,
    height: @bottom - @top,
  }
}
