// Whose eyes the visitor has, where she's looking, and where she can jump to.
import ./angle { degree }
import ./animal { Animal }
import ./gaze { Gaze }
import ./sight { Sighting, Verdict, is_in_the_box, meets_the_rule }
import ./survey
import ./target { Target, targets }
import ./vantage { Vantage }

// Other files can't write `animal`, and package.stet says which may make a Visit.
pub type Visit { pub readonly animal: Animal, pub readonly gaze: Gaze }
  claim @gaze.suits(@animal)
  // No method, even one that's added later, moves her into an animal that she wasn't making out.
  claim every method {
    @animal == old @animal or (old self).makes_out(:animal(@animal))
  }

// What's in the middle of the view, and what the visitor's eyes make of it.
pub data Focus { target: Target, sighting: Sighting, verdict: Verdict }

// Where an animal is looking when the visitor arrives.
pub table first_gaze(animal: Animal) -> Gaze {
  :pigeon => Gaze { bearing: 8 * degree, elevation: -9 * degree, span: 100 * degree }
  :bee    => Gaze { bearing: 33 * degree, elevation: 3 * degree, span: 170 * degree }
  :dog    => Gaze { bearing: 80 * degree, elevation: -4 * degree, span: 115 * degree }
  :snail  => Gaze { bearing: 56 * degree, elevation: 3 * degree, span: 140 * degree }
}

pub fn Visit.new() -> Visit { Visit { animal: :pigeon, gaze: first_gaze(:pigeon) } }

pub fn Visit.vantage(self) -> Vantage {
  claim result.place == @animal and result.gaze == @gaze

  Vantage { place: @animal, gaze: @gaze }
}

// Whether this animal's eyes are good enough for the target, given the right turn and zoom.
pub fn can_make_out(animal: Animal, target: Target) -> Bool {
  survey.sighting(animal, target) is some(it) and it.verdict_at_best(animal) == :clear
}

// Whether the visitor makes the target out, just as she's looking now.
pub fn Visit.makes_out(self, target: Target) -> Bool {
  claim result
    == (survey.sighting(@animal, target) is some(it) and meets_the_rule(it, @animal, @gaze))
  claim if result { can_make_out(@animal, target) }

  // Nothing is made out that's behind the animal, or far above or below where it's looking.
  claim if result {
    survey.sighting(@animal, target) is some(it)
      and angle.turn_between(@gaze.bearing, it.bearing).abs() < 30 * degree
      and (@gaze.elevation - it.elevation).abs() < 30 * degree
  }

  survey.sighting(@animal, target) is some(it) and it.is_made_out(@animal, @gaze)
}

// Turns and zooms, as far as this animal can.
pub fn Visit.look(edit self, bearing: Int, elevation: Int, span: Int) {
  claim @animal == old @animal
  claim @gaze == gaze.nearest(@animal, bearing, elevation, span)

  @gaze = gaze.nearest(@animal, bearing, elevation, span)
}

// Turns and zooms to the target, unless it's hidden.
pub fn Visit.face(edit self, target: Target) {
  claim @animal == old @animal
  claim @makes_out(target) == can_make_out(@animal, target)

  // The page acts on the focus, so nothing else may stand in the way.
  claim if can_make_out(@animal, target) { @focus()?.target == target }

  if survey.sighting(@animal, target) is some(it) { @gaze = it.framed_for(@animal) }
}

pub fn Visit.jump(edit self, to: Animal) -> Bool {
  claim result == (old self).makes_out(:animal(to))
  claim if result { @animal == to } else { identical(self, old self) }

  // She never lands in an animal that was hidden from her, or that was only a blur.
  claim if @animal != old @animal {
    survey.sighting(old @animal, :animal(@animal)) is some(it)
      and it.size >= 4 * (old @animal).grain
      and it.contrast_for(old @animal) >= 12
  }

  if not @makes_out(:animal(to)) { return false }
  self = Visit { animal: to, gaze: first_gaze(to) }
  true
}

// Where several things overlap, one that the eyes are good enough for comes before one that they
// aren't. Then the one whose box is nearest to the middle wins, and then the nearest center.
pub fn Visit.focus(self) -> Focus? {
  claim if result is some(it) {
    survey.sighting(@animal, it.target) == it.sighting
      and it.sighting.is_aimed_at(@gaze)
      and (it.verdict == :clear) == @makes_out(it.target)
      and (it.verdict is :clear | :needs_zoom) == can_make_out(@animal, it.target)
  }

  // What she makes out is never passed over for something that her eyes aren't good enough for.
  claim every target: Target {
    if @makes_out(target) { result is some(it) and can_make_out(@animal, it.target) }
  }

  // With the middle of the view right on something that she can make out, no neighbor is picked.
  claim every target: Target {
    if is_right_on(self, target) { result?.target == target }
  }

  aimed_at = targets.filter_map(target => @focus_on(target))
  prove every target: Target {
    if @focus_on(target) is some(it) { aimed_at.has(it) }
  }

  picked = aimed_at.min_by(
    it => (
      not can_make_out(@animal, it.target),
      it.sighting.missed_by(@gaze),
      @gaze.offset_to(it.sighting.bearing, it.sighting.elevation),
    )
  )

  if picked is some(it) {
    prove every target: Target {
      if is_right_on(self, target) { it.target == target }
    } by {
      boxes_are_apart(self, it.target, target)
    }
  }

  picked
}

// The eyes are good enough for the target, and the middle of the view is in its box.
spec fn is_right_on(visit: Visit, target: Target) -> Bool {
  can_make_out(visit.animal, target)
    and survey.sighting(visit.animal, target) is some(it)
    and is_in_the_box(it, visit.gaze)
}

// If a change to the scene breaks this, then one thing's box has come to overlap another's.
proof fn boxes_are_apart(visit: Visit, one: Target, other: Target) {
  claim if is_right_on(visit, one) and is_right_on(visit, other) { one == other }
}

// What to draw an outline around. One around anything that she can't make out would give it away.
pub fn Visit.outlined(self) -> Sighting? {
  claim (result is not none) == (@focus() is some(it) and @makes_out(it.target))
  claim if result is some(sighting) {
    @focus()?.sighting == sighting and meets_the_rule(sighting, @animal, @gaze)
  }

  it = try @focus()
  if it.verdict == :clear { it.sighting } else { none }
}

fn Visit.focus_on(self, target: Target) -> Focus? {
  sighting = try survey.sighting(@animal, target)
  if not sighting.is_aimed_at(@gaze) { return none }
  Focus { target, sighting, verdict: sighting.verdict(@animal, @gaze) }
}

// The visit after turning to an animal, and trying to jump into it.
fn Visit.after_jump(self, to: Animal) -> Visit {
  claim result.animal == if can_make_out(@animal, :animal(to)) { to } else { @animal }

  var visit = self
  visit.face(:animal(to))
  _ = visit.jump(to)
  visit
}

// An animal to go by, for when `to` can't be made out from `from`. It's `to` itself otherwise.
pub fn stepping_stone(from: Animal, to: Animal) -> Animal {
  claim if from != to { can_make_out(from, :animal(result)) }

  if from == to or can_make_out(from, :animal(to)) { return to }
  Animal.all.first_where(via => can_make_out(from, :animal(via)) and can_make_out(via, :animal(to)))
    else to
}

// Wherever the visitor is, and however she's looking, two jumps are enough to reach any animal.
pub proof fn every_animal_can_be_reached(visit: Visit, goal: Animal) {
  claim visit.after_jump(stepping_stone(visit.animal, goal)).after_jump(goal).animal == goal
}
