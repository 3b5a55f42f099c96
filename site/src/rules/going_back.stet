// Going back to a discovery or a snapshot: which view to go to, and the way there.
import ./album { Album, Entry }
import ./animal { Animal }
import ./survey
import ./target { Find, Target }
import ./vantage { Vantage }
import ./visit { Visit, stepping_stone }

// The view of a discovery that a hint would give its finder. It's none only for an entry that no
// album can have.
pub fn vantage_of(entry: Entry) -> Vantage? {
  sighting = try survey.sighting(entry.finder, :find(entry.find))
  Vantage { place: entry.finder, gaze: sighting.framed_for(entry.finder) }
}

// Each discovery has a view, which is its finder's, is centered on it, and is just as a hint turns
// her.
pub proof fn a_discovery_is_shown_as_by_a_hint(album: Album, entry: Entry, visit: Visit) {
  require album.entries.has(entry) and visit.animal == entry.finder
  claim vantage_of(entry) == after_facing(visit, entry.find).vantage()
  claim vantage_of(entry) is some(shown)
    and survey.sighting(entry.finder, :find(entry.find)) is some(it)
    and (shown.gaze.bearing, shown.gaze.elevation) == (it.bearing, it.elevation)
}

spec fn after_facing(visit: Visit, find: Find) -> Visit {
  var after = visit
  after.face(:find(find))
  after
}

// She never goes back to a discovery and finds a speck there, or has a neighbor picked in its
// place.
pub proof fn a_discovery_is_made_out_again(album: Album, entry: Entry, visit: Visit) {
  require album.entries.has(entry) and vantage_of(entry) == visit.vantage()
  claim visit.makes_out(:find(entry.find)) and visit.focus()?.target == Target.find(entry.find)
}

// Turns to the next animal on the way to a view, and returns that animal, for her to jump into.
// Once she's in the view's own animal, it turns to the view and returns none.
pub fn head_for(edit visit: Visit, goal: Vantage) -> Animal? {
  claim visit.animal == old visit.animal
  claim (result is none) == (visit.animal == goal.place)
  claim if result is some(next) { visit.makes_out(:animal(next)) } else { visit.gaze == goal.gaze }

  if visit.animal == goal.place {
    visit.look(goal.gaze.bearing, goal.gaze.elevation, goal.gaze.span)
    return none
  }

  next = stepping_stone(visit.animal, goal.place)
  visit.face(:animal(next))
  next
}

// The visit after heading for a view, and trying any jump that's called for.
spec fn after_leg(visit: Visit, goal: Vantage) -> Visit {
  var after = visit
  if head_for(edit after, goal) is some(next) { _ = after.jump(next) }
  after
}

// Wherever she is, two jumps and a turn are enough to bring her to exactly any view.
pub proof fn every_view_can_be_reached(visit: Visit, goal: Vantage) {
  claim after_leg(after_leg(after_leg(visit, goal), goal), goal).vantage() == goal
}
