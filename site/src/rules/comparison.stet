// One view through all four pairs of eyes, and what each pair catches in it.
import ./album { Album }
import ./angle { turn_between }
import ./animal { Animal }
import ./gaze { Gaze }
import ./sight { Sighting, meets_the_limits }
import ./survey
import ./target { Find }
import ./vantage { Vantage }

// What's written under a picture. A thing that isn't in the album is only counted.
pub data Tally { named: List<Find>, not_found: Int }

pub fn catches(vantage: Vantage, eyes: Animal, find: Find) -> Bool {
  claim result == counts(vantage, eyes, find)

  it = survey.sighting(vantage.place, :find(find)) else return false
  across = turn_between(vantage.gaze.bearing, it.bearing).abs()
  up = (it.elevation - vantage.gaze.elevation).abs()
  is_in_picture = across <= vantage.gaze.span / 2 and up <= vantage.gaze.span / 3
  is_in_picture and max(across, up) <= eyes.field / 2 and it.verdict(eyes, vantage.gaze) == :clear
}

pub fn tally(vantage: Vantage, eyes: Animal, album: Album) -> Tally {
  claim result.named == Find.all.filter(find => counts(vantage, eyes, find) and album.has(find))
  claim result.not_found
    == Find.all.count(find => counts(vantage, eyes, find) and not album.has(find))

  // Nothing is given away that she has yet to find.
  claim every find in result.named {
    any entry in album.entries { entry.find == find }
  }

  Tally {
    named: Find.all.filter(find => catches(vantage, eyes, find) and album.has(find)),
    not_found: Find.all.count(find => catches(vantage, eyes, find) and not album.has(find)),
  }
}

// The rule as README.md gives it, for the claims. It shares no number or helper with the code
// above.
spec fn counts(vantage: Vantage, eyes: Animal, find: Find) -> Bool {
  survey.sighting(vantage.place, :find(find)) is some(it)
    and shows(it, eyes, vantage.gaze)
    and meets_the_limits(it, eyes, vantage.gaze)
}

spec fn shows(it: Sighting, eyes: Animal, gaze: Gaze) -> Bool {
  apart = (gaze.bearing - it.bearing).abs()
  (across, up) = (min(apart, 360_000 - apart), (gaze.elevation - it.elevation).abs())
  reach = match eyes {
    :pigeon => 160_000
    :bee => 140_000
    :dog => 120_000
    :snail => 70_000
  }

  2 * across <= gaze.span and 3 * up <= gaze.span and across <= reach and up <= reach
}
