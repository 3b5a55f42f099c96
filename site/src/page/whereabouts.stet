// Whose eyes the visitor has, and where she's looking. Only this file can change that, so it's kept
// small: it turns her and it jumps, by the rules' own functions, and does nothing else.
import ../rules/animal { Animal }
import ../rules/going_back
import ../rules/target { Target }
import ../rules/vantage { Vantage }
import ../rules/visit { Visit }

// A jump lands after this long. The eyelids are shut by then, since they take 400 ms in stage.css.
const blink_time = 450ms

pub var visit = arrival()

// This file could still arrive again, or put back an old copy, which no proof would see. So the
// page's tests check after every event that she's where her last jump landed.
var landed_in = Animal.pigeon
tested claim @visit.animal == @landed_in

// app.stet claims that nothing else makes a visit.
fn arrival() -> Visit { Visit() }

pub fn look(bearing: Int, elevation: Int, span: Int) { @visit.look(bearing, elevation, span) }

pub fn face(target: Target) { @visit.face(target) }

pub fn head_for(goal: Vantage) -> Animal? { going_back.head_for(edit @visit, goal) }

// The jump is judged at once, and takes effect while the eyes are shut.
pub action jump(to: Animal) {
  skip if running

  var after = @visit
  if not after.jump(to) { return }
  await sleep(blink_time)
  @visit = after
  @landed_in = to
  Window.focus("view")
}
