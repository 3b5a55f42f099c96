// The main picture, and the gestures that turn and zoom it.
import browser
import icons { Icon }
import extra/gestures { Motion }
import ../rules/angle { degree, in_degrees }
import ../rules/animal { Animal }
import ./caption { Caption }
import ../rules/gaze { Gaze }
import ../rules/sight { Sighting, Verdict }
import ./camera { Camera, shortest_turn }
import ./collection
import ./darkroom
import ./panorama
import ./visitor

// A glide covers about two thirds of what's left in this many milliseconds.
const turning_time = 110.0
const settling_time = 420.0

var glide_time = turning_time
var size = panorama.Extent {}
var pointers = gestures.Pointers.new()
var taps = gestures.Taps.new()

// `shown` follows `goal`, a little behind.
pub live goal = Camera(visitor.visit.gaze, @size.width, @size.height, density: @size.density)
pub var shown = Camera(visitor.visit.gaze, 0, 0)

live animal = visitor.visit.animal

task order_tiles {
  restart on @animal, @goal

  // The picture sharpens in two passes.
  passes = [max(@goal.level() - 2, 0), @goal.level()]
  darkroom.want(:stage, passes.flat_map(level => panorama.shots_for(@animal, @goal, level)))

  // Every animal gets a coarse picture of all its surroundings, so that no jump lands in the dark.
  darkroom.want(
    :spares,
    panorama.coarse_shots(@animal) + Animal.all.flat_map(panorama.coarse_shots),
  )
}

// New eyes open on their whole field of view, and then settle.
task open_eyes {
  restart on @animal

  @shown = Camera { ..@goal, span: in_degrees(@animal.field) }
  @glide_time = settling_time
  await sleep(2s)
  @glide_time = turning_time
}

// A press that was under way when the album opened mustn't turn or jump behind it.
task let_go {
  restart on collection.opening

  @pointers = gestures.Pointers.new()
}

task glide {
  run while @shown != @goal

  var last_frame = await Window.next_frame()
  loop {
    now = await Window.next_frame()
    is_calm = Window.matches_media("(prefers-reduced-motion: reduce)")
    @shown = if is_calm {
      @goal
    } else {
      @shown.toward(@goal, 1.0 - ((last_frame - now) / @glide_time).exp())
    }

    last_frame = now
  }
}

fn keep_painted(canvas: HTMLCanvasElement) {
  ResizeObserver(_ => @size = panorama.extent_of(canvas)).observe(canvas)
  await panorama.keep_painted(canvas, () => (@animal, @shown))
}

// What was under the gesture stays under it.
fn follow(motion: Motion, from: Camera) {
  span = (from.span / motion.scale).clamp(in_degrees(@animal.closest), in_degrees(@animal.field))
  (bearing, elevation) =
    (from.bearing_at(motion.x - motion.dx), from.elevation_at(motion.y - motion.dy))
  visitor.look_through(Camera { ..from, span }.holding(bearing, elevation, motion.x, motion.y))
}

fn drag(event: PointerEvent) {
  motion = @pointers.move(event) else return
  follow(motion, @shown)
  @shown = @goal
}

fn tap(event: PointerEvent) {
  // The first tap has already turned to the spot, and dealt with anything that's there.
  if @taps.is_double(event) {
    if visitor.focus?.verdict != Verdict.clear { visitor.zoom_in() }
    return
  }

  visitor.look_through(Camera {
    ..@goal,
    bearing: @shown.bearing_at(event.x),
    elevation: @shown.elevation_at(event.y),
  })

  visitor.act_on_click()
}

fn direction(gaze: Gaze) -> Text {
  bearing = (gaze.bearing + degree / 2) / degree % 360
  point = ["N", "NE", "E", "SE", "S", "SW", "W", "NW"][(bearing + 22) / 45 % 8]
  tilt = (gaze.elevation.abs() + degree / 2) / degree
  "{point} {bearing}°, {tilt}° {if gaze.elevation < 0 { "down" } else { "up" }}"
}

pub view Stage() {
  live gaze = visitor.visit.gaze

  <section class="stage" aria-busy={darkroom.is_busy}>
    <canvas
      id="view"
      role="img"
      tabindex="0"
      autofocus
      aria-label="The orchard, as the {@animal.name} sees it"
      class.is-held={@pointers.count() > 0}
      on.mount={await keep_painted(element)}
      on.pointerdown={if event.button == 0 { @pointers.press(event) }}
      on.pointermove={drag(event)}
      on.pointerup={if @pointers.lift(event) { tap(event) }}
      on.keydown.enter.prevent={if not event.repeat { visitor.act() }}
      on.pointercancel={@pointers.cancel(event)}
      on.wheel={
        event.prevent_default()
        follow(gestures.wheel(event, always_zooms: true), @goal)
      }
    ></canvas>
    <p id="direction">{direction(@gaze)}</p>
    <div class="reticle"></div>
    if visitor.focus is some(it) and it.verdict == :clear { <Outline around={it.sighting}/> }
    <div class="eyelids" class.is-shut={visitor.jump.running}></div>
    <Caption/>
    <div class="zoom">
      <button
        aria-label="Zoom in"
        disabled={@gaze.span == @animal.closest}
        on.click={visitor.zoom_in()}
      >
        <Icon name={icons.plus}/>
      </button>
      <span id="span" title="How wide the view is">"{in_degrees(@gaze.span).to_fixed(0)}°"</span>
      <button
        aria-label="Zoom out"
        disabled={@gaze.span == @animal.field}
        on.click={visitor.zoom_out()}
      >
        <Icon name={icons.minus}/>
      </button>
    </div>
    if darkroom.has_failed and darkroom.prints_made == 0 {
      <p class="waiting" role="alert">"The orchard couldn't be loaded. Try reloading the page."</p>
    } else if darkroom.prints_made == 0 {
      <p class="waiting">"Opening your eyes…"</p>
    }
  </section>
}

view Outline(around: Sighting) {
  live x = @shown.x_of(@shown.bearing + shortest_turn(in_degrees(around.bearing) - @shown.bearing))
  live y = @shown.y_of(in_degrees(around.elevation))

  fn pixels(half: Int) -> F64 { 2.0 * in_degrees(half) / @shown.degrees_per_pixel() + 24.0 }

  <div
    class="outline"
    style.left="{@x}px"
    style.top="{@y}px"
    style.width="{pixels(around.half_width)}px"
    style.height="{pixels(around.half_height)}px"
  ></div>
}
