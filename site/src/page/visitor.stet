// The visitor's state, and the things that she can do.
import ../rules/angle { from_degrees }
import ../rules/animal { Animal }
import ../rules/target { Target }
import ../rules/visit { Visit, can_make_out }
import ./camera { Camera }
import ./collection
import ./words

// This is how long the eyelids take to close, in stage.css.
const blink_time = 450ms

pub var visit = Visit()
pub live focus = @visit.focus()

// Why the last thing that she asked for was refused. It's shown until she moves.
pub var refusal: Text? = none

task forget_refusal {
  restart on @visit

  @refusal = none
}

pub fn look_through(camera: Camera) {
  @visit.look(
    from_degrees(camera.bearing),
    from_degrees(camera.elevation),
    from_degrees(camera.span),
  )
}

// Each step is a twentieth of the view.
pub fn turn(right: Int, up: Int) {
  gaze = @visit.gaze
  @visit.look(
    gaze.bearing + right * gaze.span / 20,
    gaze.elevation + up * gaze.span / 20,
    gaze.span,
  )
}

pub fn zoom_in() { zoom_to(@visit.gaze.span * 2 / 3) }
pub fn zoom_out() { zoom_to(@visit.gaze.span * 3 / 2) }

fn zoom_to(span: Int) {
  @visit.look(@visit.gaze.bearing, @visit.gaze.elevation, span)
}

// Turns to a target, and leaves the keyboard on the picture, where Enter takes the next step.
pub fn face(target: Target) {
  @visit.face(target)
  @refusal = none
  Window.focus("view")
  Window.scroll_into_view("view")
}

pub fn take_hint() {
  if collection.album.hint(@visit.animal) is some(target) { face(target) }
}

pub fn look_for(animal: Animal) {
  if can_make_out(@visit.animal, :animal(animal)) {
    face(:animal(animal))
  } else {
    @refusal = words.why_no_jump(@visit.animal, animal)
  }
}

// Does whatever the thing in the middle of the view invites.
pub fn act() {
  it = @focus else return
  if jump.running { return }
  match (it.verdict, it.target) {
    (:needs_zoom, target) => face(target)
    (:clear, :animal(animal)) => jump(animal)
    (:clear, :find(find)) if collection.album.has(find) => collection.open(:one(find))
    (:clear, :find(find)) => collection.discover(@visit, find)
    else => {}
  }
}

// A click on the picture jumps or discovers at once. For anything else, it only turns.
pub fn act_on_click() {
  it = @focus else return
  is_known = it.target is :find(find) and collection.album.has(find)
  if it.verdict == :clear and not is_known { act() }
}

// The jump is judged at once, and takes effect while the eyes are shut.
pub action jump(to: Animal) {
  skip if running

  var after = @visit
  if not after.jump(to) { return }
  await sleep(blink_time)
  @visit = after
  Window.focus("view")
}
