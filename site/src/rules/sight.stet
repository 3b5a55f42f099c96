// The rule for making something out: it has to be looked at, large enough and distinct enough.
import ./angle { Bearing, full_turn, turn_between }
import ./animal { Animal }
import ./gaze { Elevation, Gaze }

// A thing has to be this many of the eye's cells across.
pub const least_cells = 4

// It has to differ from its background by this many percent.
pub const least_contrast = 12

// And the view can be at most this many times as wide as it is.
const widest_view = 50

// How one thing looks from one place, as measured in the scene.
pub data Sighting {
  // The box around the part of it that shows.
  bearing: Bearing,
  elevation: Elevation,
  half_width: Extent,
  half_height: Extent,
  size: Extent,         // The width of a disc that's as large as that part.
  contrasts: [Int; 4],  // How much it differs from what it hides, to each animal's eyes.
}

pub fn Sighting.contrast_for(self, animal: Animal) -> Int { @contrasts[Int(animal)] }

pub type Extent = Int where 0 <= it <= full_turn

pub type Verdict = too_small | too_faint | needs_zoom | clear

// What these eyes make of it at their best, with as much zoom as it takes.
pub fn Sighting.verdict_at_best(self, animal: Animal) -> Verdict {
  claim (result == :clear) == (is_large(self, animal) and is_distinct(self, animal))
  claim (result == :too_small) == not is_large(self, animal)
  claim result != :needs_zoom

  if @size < least_cells * animal.grain { return :too_small }
  if @contrast_for(animal) < least_contrast { return :too_faint }
  :clear
}

pub fn Sighting.verdict(self, animal: Animal, gaze: Gaze) -> Verdict {
  at_best = @verdict_at_best(animal)
  if at_best == :clear and @size * widest_view < gaze.span { :needs_zoom } else { at_best }
}

// The middle of the view has to be on the thing, give or take a fingertip.
pub fn Sighting.is_aimed_at(self, gaze: Gaze) -> Bool {
  claim result == is_near_the_middle(self, gaze)

  @missed_by(gaze) <= gaze.span / 50
}

// How far the middle of the view is outside the box, either across or up, whichever is more.
pub fn Sighting.missed_by(self, gaze: Gaze) -> Int {
  claim result >= 0 and (result == 0) == is_in_the_box(self, gaze)

  across = turn_between(gaze.bearing, @bearing).abs() - @half_width
  up = (gaze.elevation - @elevation).abs() - @half_height
  max(max(across, up), 0)
}

pub fn Sighting.is_made_out(self, animal: Animal, gaze: Gaze) -> Bool {
  claim result == meets_the_rule(self, animal, gaze)

  // Whatever the zoom, nothing is made out that the eye's cells are too coarse for, that fades into
  // its background, or that's a mere speck on the screen.
  claim if result {
    @size >= 4 * animal.grain and @contrast_for(animal) >= 12 and @size * 50 >= gaze.span
  }

  @is_aimed_at(gaze) and @verdict(animal, gaze) == :clear
}

// A gaze that shows the thing well, with some of its surroundings.
pub fn Sighting.framed_for(self, animal: Animal) -> Gaze {
  claim result.suits(animal)

  // So if the eyes are good enough, then there's a way to turn and zoom that works.
  claim @is_made_out(animal, result) == (@verdict_at_best(animal) == :clear)

  gaze.nearest(animal, @bearing, @elevation, @size * 10)
}

// The rule as README.md gives it, for the claims. It shares no number or helper with the code
// above, so that one slip can't change both.
pub spec fn meets_the_rule(it: Sighting, animal: Animal, gaze: Gaze) -> Bool {
  is_near_the_middle(it, gaze) and meets_the_limits(it, animal, gaze)
}

pub spec fn meets_the_limits(it: Sighting, animal: Animal, gaze: Gaze) -> Bool {
  is_large(it, animal) and is_distinct(it, animal) and 50 * it.size >= gaze.span
}

spec fn is_near_the_middle(it: Sighting, gaze: Gaze) -> Bool {
  apart = (gaze.bearing - it.bearing).abs()
  beside = min(apart, 360_000 - apart) - it.half_width
  above_or_below = (gaze.elevation - it.elevation).abs() - it.half_height
  50 * beside <= gaze.span and 50 * above_or_below <= gaze.span
}

pub spec fn is_in_the_box(it: Sighting, gaze: Gaze) -> Bool {
  apart = (gaze.bearing - it.bearing).abs()
  min(apart, 360_000 - apart) <= it.half_width
    and (gaze.elevation - it.elevation).abs() <= it.half_height
}

spec fn is_large(it: Sighting, animal: Animal) -> Bool {
  match animal {
    :pigeon => it.size >= 4 * 40
    :bee => it.size >= 4 * 1000
    :dog => it.size >= 4 * 200
    :snail => it.size >= 4 * 2000
  }
}

spec fn is_distinct(it: Sighting, animal: Animal) -> Bool {
  match animal {
    :pigeon => it.contrasts[0] >= 12
    :bee => it.contrasts[1] >= 12
    :dog => it.contrasts[2] >= 12
    :snail => it.contrasts[3] >= 12
  }
}
