// A view from an animal's place: what a comparison shows, a snapshot keeps and Go there heads for.
import json { Json }
import ./animal { Animal }
import ./gaze { Gaze }

// The gaze is one that the animal at `place` can take, though other eyes may not.
pub data Vantage { place: Animal, gaze: Gaze } where gaze.suits(place)
pub Vantage is Json

// Zooming in and out again ends at 99.999°, so views that are under a pixel apart are the same.
pub fn Vantage.is_same_view(self, other: Vantage) -> Bool {
  claim result == are_the_same(self, other)

  apart = max(
    @gaze.offset_to(other.gaze.bearing, other.gaze.elevation),
    (@gaze.span - other.gaze.span).abs(),
  )
  @place == other.place and apart <= min(@gaze.span, other.gaze.span) / 1000
}

// The rule as README.md gives it, for the claim. It shares no number or helper with the code above.
spec fn are_the_same(a: Vantage, b: Vantage) -> Bool {
  around = (a.gaze.bearing - b.gaze.bearing).abs()
  narrower = min(a.gaze.span, b.gaze.span)
  a.place == b.place
    and 1000 * min(around, 360_000 - around) <= narrower
    and 1000 * (a.gaze.elevation - b.gaze.elevation).abs() <= narrower
    and 1000 * (a.gaze.span - b.gaze.span).abs() <= narrower
}
