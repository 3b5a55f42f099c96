// Where the visitor is looking, and how closely.
import json { Json }
import ./angle { Bearing, degree, full_turn, turn_between }
import ./animal { Animal }

pub const steepest = 70 * degree

pub type Elevation = Int where -steepest <= it <= steepest
pub type Span = Int where 0 < it <= full_turn

// `span` is the angle that the longer side of the picture covers.
pub data Gaze { bearing: Bearing, elevation: Elevation, span: Span }
pub Gaze is Json

// No animal sees wider than its field of view, or zooms in past its limit.
pub fn Gaze.suits(self, animal: Animal) -> Bool { animal.closest <= @span <= animal.field }

// The nearest gaze that this animal can take.
pub fn nearest(animal: Animal, bearing: Int, elevation: Int, span: Int) -> Gaze {
  claim result.suits(animal)

  // It turns all the way around, and stops only at its limits.
  claim result.bearing == bearing.floor_mod(360 * degree)
  claim result.elevation == min(max(elevation, -70 * degree), 70 * degree)
  claim result.span == min(max(span, animal.closest), animal.field)

  Gaze {
    bearing: angle.bearing(bearing),
    elevation: elevation.clamp(-steepest, steepest),
    span: span.clamp(animal.closest, animal.field),
  }
}

// How far a direction is from the middle of the view, either across or up, whichever is more.
pub fn Gaze.offset_to(self, bearing: Bearing, elevation: Elevation) -> Int {
  max(turn_between(@bearing, bearing).abs(), (elevation - @elevation).abs())
}

// The limits that README.md gives, written out again so that a slip in the table is noticed.
pub proof fn each_animal_has_its_limits(gaze: Gaze) {
  claim -70 * degree <= gaze.elevation <= 70 * degree
  claim gaze.suits(:pigeon) == (8 * degree <= gaze.span <= 320 * degree)
  claim gaze.suits(:bee) == (40 * degree <= gaze.span <= 280 * degree)
  claim gaze.suits(:dog) == (20 * degree <= gaze.span <= 240 * degree)
  claim gaze.suits(:snail) == (60 * degree <= gaze.span <= 140 * degree)
}

expect nearest(:dog, -degree, 90 * degree, full_turn)
  == Gaze { bearing: 359_000, elevation: 70_000, span: 240_000 }

expect nearest(:dog, 0, 0, 1).span == 20_000
expect nearest(:bee, 359_000, 0, 1).offset_to(2000, -1000) == 3000
