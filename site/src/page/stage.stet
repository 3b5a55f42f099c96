// The main picture, and the gestures that turn and zoom it.
import browser
import icons { Icon }
import extra/gestures { Motion }
import ../rules/angle { in_degrees }
import ../rules/sight { Sighting }
import ./camera { shortest_turn }
import ./caption { Caption }
import ./clicks
import ./collection
import ./comparing
import ./darkroom
import ./viewfinder
import ./visitor
import ./whereabouts
import ./words

var pointers = gestures.Pointers.new()
var first_tap: PointerEvent? = none
var is_second_tap = false
var last_tap_acted = false

// Where a press had crept to during a blink, while it might still have been a tap.
var crept_to: PointerEvent? = none

// A press that was under way when a dialog opened mustn't turn or jump behind it.
task let_go {
  restart on collection.opening, comparing.shown

  @pointers = gestures.Pointers.new()
}

fn press(event: PointerEvent) {
  @pointers.press(event)
  @crept_to = none
  @is_second_tap = @first_tap.take() is some(first) and clicks.is_double(first, event)
}

fn move(event: PointerEvent) {
  motion = @pointers.move(event) else {
    if visitor.is_on_her_way { @crept_to = event }
    return
  }

  // A drag's first motion goes back to the press, but what came before a landing doesn't count.
  if @crept_to.take() is some(from) and from.id == event.id {
    viewfinder.drag(Motion { ..motion, dx: event.x - from.x, dy: event.y - from.y })
  } else {
    viewfinder.drag(motion)
  }
}

fn tap(event: PointerEvent) {
  // The first tap has already turned to the spot. If it jumped or discovered, that's enough.
  if @is_second_tap {
    if not @last_tap_acted { visitor.zoom_in() }
    return
  }

  @first_tap = event
  viewfinder.center_on(event.x, event.y)
  @last_tap_acted = visitor.act_on_click()
}

pub view Stage() {
  live animal = visitor.visit.animal
  live gaze = visitor.visit.gaze

  <section class="stage" aria-busy={darkroom.is_busy}>
    <canvas
      id="view"
      role="img"
      tabindex="0"
      autofocus
      aria-label="The orchard, as the {@animal.name} sees it"
      class.is-held={@pointers.count() > 0}
      on.mount={await viewfinder.keep_painted(element)}
      on.pointerdown={if event.button == 0 and not clicks.is_ignored(event) { press(event) }}
      on.pointermove={move(event)}
      on.pointerup={if @pointers.lift(event) { tap(event) }}
      on.pointercancel={@pointers.cancel(event)}
      on.keydown.enter.prevent={if not event.repeat { visitor.act() }}
      on.wheel={
        event.prevent_default()
        viewfinder.follow(gestures.wheel(event, always_zooms: true))
      }
    ></canvas>
    <p id="direction">{words.direction(@gaze)}</p>
    <div class="reticle"></div>
    if visitor.visit.outlined() is some(it) { <Outline around={it}/> }
    <div class="eyelids" class.is-shut={whereabouts.jump.running}></div>
    <Caption/>
    <button class="compare" on.click={comparing.open()}>
      <Icon name={icons.layout_grid}/>"Compare"
    </button>
    <div class="zoom">
      <button
        aria-label="Zoom in"
        disabled={@gaze.span == @animal.closest}
        on.click={visitor.zoom_in()}
      >
        <Icon name={icons.plus}/>
      </button>
      <span id="span" tabindex="0" data-tip="How wide the view is">
        "{in_degrees(@gaze.span).to_fixed(0)}°"
      </span>
      <button
        aria-label="Zoom out"
        disabled={@gaze.span == @animal.field}
        on.click={visitor.zoom_out()}
      >
        <Icon name={icons.minus}/>
      </button>
    </div>
    if darkroom.has_failed and darkroom.prints_made == 0 {
      <p class="waiting" role="alert">"The orchard couldn't be loaded. Try reloading the page."</p>
    } else if darkroom.prints_made == 0 {
      <p class="waiting">"Opening your eyes…"</p>
    }
  </section>
}

view Outline(around: Sighting) {
  live shown = viewfinder.shown
  live x = @shown.x_of(@shown.bearing + shortest_turn(in_degrees(around.bearing) - @shown.bearing))
  live y = @shown.y_of(in_degrees(around.elevation))

  fn pixels(half: Int) -> F64 { 2.0 * in_degrees(half) / @shown.degrees_per_pixel() + 24.0 }

  <div
    class="outline"
    style.left="{@x}px"
    style.top="{@y}px"
    style.width="{pixels(around.half_width)}px"
    style.height="{pixels(around.half_height)}px"
  ></div>
}
