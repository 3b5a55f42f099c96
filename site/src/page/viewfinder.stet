// The camera of the main picture, which glides after the visitor's gaze.
import browser
import extra/gestures { Motion }
import ../rules/angle { from_degrees, in_degrees }
import ../rules/animal { Animal }
import ./camera { Camera }
import ./darkroom
import ./panorama
import ./visitor

// A glide covers about two thirds of what's left in this many milliseconds.
const turning_time = 110.0
const settling_time = 420.0

var glide_time = turning_time
var size = panorama.Extent {}

// `shown` follows `goal`, a little behind.
pub live goal = Camera(visitor.visit.gaze, @size.width, @size.height, density: @size.density)
pub var shown = Camera(visitor.visit.gaze, 0, 0)

live animal = visitor.visit.animal

// Not even in the middle of a glide is the picture wider than the animal's field of view.
tested claim from_degrees(@shown.span) <= @animal.field

task order_tiles {
  restart on @animal, @goal

  // The picture sharpens in two passes.
  passes = [max(@goal.level() - 2, 0), @goal.level()]
  darkroom.want(:stage, passes.flat_map(level => panorama.shots_for(@animal, @goal, level)))

  // Every animal gets a coarse picture of all its surroundings, so that no jump lands in the dark.
  darkroom.want(
    :spares,
    panorama.coarse_shots(@animal)
      + Animal.all.flat_map(panorama.coarse_shots)
      + panorama.coarse_backdrop(@animal),
  )
}

// New eyes open on their whole field of view, and then settle.
task open_eyes {
  restart on @animal

  @shown = Camera { ..@goal, span: in_degrees(@animal.field) }
  @glide_time = settling_time
  await sleep(2s)
  @glide_time = turning_time
}

task glide {
  run while @shown != @goal

  var last_frame = await Window.next_frame()
  loop {
    now = await Window.next_frame()
    is_calm = Window.matches_media("(prefers-reduced-motion: reduce)")
    @shown = if is_calm {
      @goal
    } else {
      @shown.toward(@goal, 1.0 - ((last_frame - now) / @glide_time).exp())
    }

    last_frame = now
  }
}

pub fn keep_painted(canvas: HTMLCanvasElement) {
  ResizeObserver(_ => @size = panorama.extent_of(canvas)).observe(canvas)
  loop {
    _ = await Window.next_frame()
    panorama.paint(canvas, @animal, @shown)
    await panorama.until_stale(() => (@animal, @shown))
  }
}

// What was under the gesture stays under it. This goes by the goal, since what's shown may be
// partway through a glide, and she'd be left there.
pub fn follow(motion: Motion) {
  from = @goal
  span = (from.span / motion.scale).clamp(in_degrees(@animal.closest), in_degrees(@animal.field))
  (bearing, elevation) =
    (from.bearing_at(motion.x - motion.dx), from.elevation_at(motion.y - motion.dy))
  visitor.look_through(Camera { ..from, span }.holding(bearing, elevation, motion.x, motion.y))
}

// A drag keeps up with the pointer, with no glide.
pub fn drag(motion: Motion) {
  follow(motion)
  @shown = @goal
}

pub fn center_on(x: F64, y: F64) {
  visitor.look_through(Camera {
    ..@goal,
    bearing: @shown.bearing_at(x),
    elevation: @shown.elevation_at(y),
  })
}
