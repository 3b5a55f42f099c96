// The visitor's state, and the things that she can do.
import ../rules/angle { from_degrees }
import ../rules/visit { Visit }
import ./camera { Camera }

pub var visit = Visit()

pub fn look_through(camera: Camera) {
  @visit.look(
    from_degrees(camera.bearing),
    from_degrees(camera.elevation),
    from_degrees(camera.span),
  )
}

// Each step is a twentieth of the view.
pub fn turn(right: Int, up: Int) {
  gaze = @visit.gaze
  @visit.look(
    gaze.bearing + right * gaze.span / 20,
    gaze.elevation + up * gaze.span / 20,
    gaze.span,
  )
}

pub fn zoom_in() { zoom_to(@visit.gaze.span * 2 / 3) }
pub fn zoom_out() { zoom_to(@visit.gaze.span * 3 / 2) }

fn zoom_to(span: Int) {
  @visit.look(@visit.gaze.bearing, @visit.gaze.elevation, span)
}
