// Where the visitor is looking, and how closely.
import ./angle { Bearing, degree, full_turn, turn_between }
import ./animal { Animal }

pub const steepest = 70 * degree

pub type Elevation = Int where -steepest <= it <= steepest
pub type Span = Int where 0 < it <= full_turn

// `span` is the angle that the longer side of the picture covers.
pub data Gaze { bearing: Bearing, elevation: Elevation, span: Span }

// No animal sees wider than its field of view, or zooms in past its limit.
pub fn Gaze.suits(self, animal: Animal) -> Bool { animal.closest <= @span <= animal.field }

// The nearest gaze that this animal can take.
pub fn nearest(animal: Animal, bearing: Int, elevation: Int, span: Int) -> Gaze {
  claim result.suits(animal)

  Gaze {
    bearing: angle.bearing(bearing),
    elevation: elevation.clamp(-steepest, steepest),
    span: span.clamp(animal.closest, animal.field),
  }
}

// How far a direction is from the middle of the view, either across or up, whichever is more.
pub fn Gaze.offset_to(self, bearing: Bearing, elevation: Elevation) -> Int {
  max(turn_between(@bearing, bearing).abs(), (elevation - @elevation).abs())
}

expect nearest(:dog, -degree, 90 * degree, full_turn)
  == Gaze { bearing: 359_000, elevation: 70_000, span: 240_000 }

expect nearest(:dog, 0, 0, 1).span == 20_000
expect nearest(:bee, 359_000, 0, 1).offset_to(2000, -1000) == 3000
