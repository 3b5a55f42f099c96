// The things that the visitor can do.
import ../rules/angle { from_degrees }
import ../rules/animal { Animal }
import ../rules/invitation { Invitation }
import ../rules/target { Target }
import ../rules/vantage { Vantage }
import ../rules/visit { can_make_out }
import ./camera { Camera }
import ./collection
import ./whereabouts
import ./words

// Between two jumps she waits this long, which is what the eyelids take to open, in stage.css.
const stopover = 700ms

pub live visit = whereabouts.visit
pub live invitation = Invitation(@visit, collection.album)
pub live is_on_her_way = whereabouts.jump.running or go_to.running

// Why the last thing that she asked for was refused. It's shown until she moves.
pub var refusal: Text? = none

task forget_refusal {
  restart on @visit

  @refusal = none
}

pub fn look_through(camera: Camera) {
  whereabouts.look(
    from_degrees(camera.bearing),
    from_degrees(camera.elevation),
    from_degrees(camera.span),
  )
}

// Each step is a twentieth of the view.
pub fn turn(right: Int, up: Int) {
  gaze = @visit.gaze
  whereabouts.look(
    gaze.bearing + right * gaze.span / 20,
    gaze.elevation + up * gaze.span / 20,
    gaze.span,
  )
}

pub fn zoom_in() { zoom_to(@visit.gaze.span * 2 / 3) }
pub fn zoom_out() { zoom_to(@visit.gaze.span * 3 / 2) }

fn zoom_to(span: Int) {
  whereabouts.look(@visit.gaze.bearing, @visit.gaze.elevation, span)
}

pub fn face(target: Target) {
  whereabouts.face(target)
  show_picture()
}

// Closes the album, and takes her to a view by the jumps that she could have made herself.
pub action go_to(goal: Vantage) {
  restart if running

  claim never uses collection.discover
  claim never uses Storage.set

  collection.open(:closed)
  show_picture()

  // A jump that has begun would land after she had arrived, and carry her off again.
  await until not whereabouts.jump.running
  while whereabouts.head_for(goal) is some(next) {
    whereabouts.jump(next)
    await until not whereabouts.jump.running
    if whereabouts.head_for(goal) is not none { await sleep(stopover) }
  }
}

// Leaves the keyboard on the picture, where Enter takes the next step.
fn show_picture() {
  @refusal = none
  Window.focus("view")
  Window.scroll_into_view("view")
}

pub fn take_hint() {
  if collection.album.hint(@visit.animal) is some(target) { face(target) }
}

pub fn look_for(animal: Animal) {
  if can_make_out(@visit.animal, :animal(animal)) {
    face(:animal(animal))
  } else {
    @refusal = words.why_no_jump(@visit.animal, animal)
  }
}

// Does whatever the thing in the middle of the view invites.
pub fn act() {
  if @is_on_her_way { return }
  match @invitation {
    :look_closer(target) => face(target)
    :jump(animal) => whereabouts.jump(animal)
    :discover(find) => collection.discover(find)
    :see_in_album(find) => collection.open(:one(find))
    :nothing_there | :too_small | :too_faint => {}
  }
}

// A click on the picture jumps or discovers at once. For anything else it only turns, and this
// returns false.
pub fn act_on_click() -> Bool {
  is_at_once = @invitation is :jump(_) | :discover(_)
  if is_at_once { act() }
  is_at_once
}
