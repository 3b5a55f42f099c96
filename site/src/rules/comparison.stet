// One view through all four pairs of eyes, and what each pair catches in it.
import json { Json }
import ./album { Album, Entry }
import ./angle { turn_between }
import ./animal { Animal }
import ./gaze { Gaze }
import ./sight { Sighting, meets_the_limits }
import ./survey
import ./target { Find, Target }
import ./visit { Visit }

// The gaze is one that the animal at `place` can take, though the other eyes may not.
pub data Comparison { place: Animal, gaze: Gaze } where gaze.suits(place)
pub Comparison is Json

// What's written under a picture. A thing that isn't in the album is only counted.
pub data Tally { named: List<Find>, not_found: Int }

pub fn Comparison.new(visit: Visit) -> Comparison {
  claim result.place == visit.animal and result.gaze == visit.gaze

  Comparison { place: visit.animal, gaze: visit.gaze }
}

// The view of a discovery that a hint would give its finder. It's none only for an entry that no
// album can have.
pub fn Comparison.of_discovery(entry: Entry) -> Comparison? {
  sighting = try survey.sighting(entry.finder, :find(entry.find))
  Comparison { place: entry.finder, gaze: sighting.framed_for(entry.finder) }
}

// Each discovery has a view, which is its finder's, is centered on it, and is just as a hint turns
// her.
pub proof fn a_discovery_is_shown_as_by_a_hint(album: Album, entry: Entry, visit: Visit) {
  require album.entries.has(entry) and visit.animal == entry.finder
  claim Comparison.of_discovery(entry) == Comparison(after_facing(visit, entry.find))
  claim Comparison.of_discovery(entry) is some(shown)
    and survey.sighting(entry.finder, :find(entry.find)) is some(it)
    and (shown.gaze.bearing, shown.gaze.elevation) == (it.bearing, it.elevation)
}

spec fn after_facing(visit: Visit, find: Find) -> Visit {
  var after = visit
  after.face(:find(find))
  after
}

// She never goes back to a discovery and finds a speck there, or has a neighbor picked in its
// place.
pub proof fn a_discovery_is_made_out_again(album: Album, entry: Entry, visit: Visit) {
  require album.entries.has(entry) and Comparison.of_discovery(entry) == Comparison(visit)
  claim visit.makes_out(:find(entry.find)) and visit.focus()?.target == Target.find(entry.find)
}

// Zooming in and out again ends at 99.999°, so views that are under a pixel apart are the same.
pub fn Comparison.is_same_view(self, other: Comparison) -> Bool {
  claim result == are_the_same(self, other)

  apart = max(
    @gaze.offset_to(other.gaze.bearing, other.gaze.elevation),
    (@gaze.span - other.gaze.span).abs(),
  )
  @place == other.place and apart <= min(@gaze.span, other.gaze.span) / 1000
}

pub fn Comparison.catches(self, eyes: Animal, find: Find) -> Bool {
  claim result == counts(self, eyes, find)

  it = survey.sighting(@place, :find(find)) else return false
  across = turn_between(@gaze.bearing, it.bearing).abs()
  up = (it.elevation - @gaze.elevation).abs()
  is_in_picture = across <= @gaze.span / 2 and up <= @gaze.span / 3
  is_in_picture and max(across, up) <= eyes.field / 2 and it.verdict(eyes, @gaze) == :clear
}

pub fn Comparison.tally(self, eyes: Animal, album: Album) -> Tally {
  claim result.named == Find.all.filter(find => counts(self, eyes, find) and album.has(find))
  claim result.not_found == Find.all.count(find => counts(self, eyes, find) and not album.has(find))

  // Nothing is given away that she has yet to find.
  claim every find in result.named {
    any entry in album.entries { entry.find == find }
  }

  Tally {
    named: Find.all.filter(find => @catches(eyes, find) and album.has(find)),
    not_found: Find.all.count(find => @catches(eyes, find) and not album.has(find)),
  }
}

// The rule as README.md gives it, for the claims. It shares no number or helper with the code
// above.
spec fn counts(comparison: Comparison, eyes: Animal, find: Find) -> Bool {
  survey.sighting(comparison.place, :find(find)) is some(it)
    and shows(it, eyes, comparison.gaze)
    and meets_the_limits(it, eyes, comparison.gaze)
}

spec fn shows(it: Sighting, eyes: Animal, gaze: Gaze) -> Bool {
  apart = (gaze.bearing - it.bearing).abs()
  (across, up) = (min(apart, 360_000 - apart), (gaze.elevation - it.elevation).abs())
  reach = match eyes {
    :pigeon => 160_000
    :bee => 140_000
    :dog => 120_000
    :snail => 70_000
  }

  2 * across <= gaze.span and 3 * up <= gaze.span and across <= reach and up <= reach
}

spec fn are_the_same(a: Comparison, b: Comparison) -> Bool {
  around = (a.gaze.bearing - b.gaze.bearing).abs()
  narrower = min(a.gaze.span, b.gaze.span)
  a.place == b.place
    and 1000 * min(around, 360_000 - around) <= narrower
    and 1000 * (a.gaze.elevation - b.gaze.elevation).abs() <= narrower
    and 1000 * (a.gaze.span - b.gaze.span).abs() <= narrower
}
