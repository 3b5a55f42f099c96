// The main picture, and what lies over it. What a press on it does is in clicks.stet.
import browser
import icons { Icon }
import extra/gestures
import ../rules/angle { in_degrees }
import ../rules/sight { Sighting }
import ./camera { shortest_turn }
import ./caption { Caption }
import ./clicks
import ./comparing
import ./darkroom
import ./viewfinder
import ./visitor
import ./whereabouts
import ./words

pub view Stage() {
  live animal = visitor.visit.animal
  live gaze = visitor.visit.gaze

  <section class="stage" aria-busy={darkroom.is_busy}>
    <canvas
      id="view"
      role="img"
      tabindex="0"
      autofocus
      aria-label="The orchard, as the {@animal.name} sees it"
      class.is-held={clicks.is_picture_held}
      on.mount={await viewfinder.keep_painted(element)}
      on.pointerdown={clicks.press(event)}
      on.pointermove={clicks.move(event)}
      on.pointerup={clicks.lift(event)}
      on.pointercancel={clicks.cancel(event)}
      on.keydown.enter.prevent={if not event.repeat { visitor.act() }}
      on.wheel={
        event.prevent_default()
        viewfinder.follow(gestures.wheel(event, always_zooms: true))
      }
    ></canvas>
    <p id="direction">{words.direction(@gaze)}</p>
    <div class="reticle"></div>
    if visitor.visit.outlined() is some(it) { <Outline around={it}/> }
    <div class="eyelids" class.is-shut={whereabouts.jump.running}></div>
    <Caption/>
    <button class="compare" on.click={comparing.open()}>
      <Icon name={icons.layout_grid}/>"Compare"
    </button>
    <div class="zoom">
      <button
        aria-label="Zoom in"
        disabled={@gaze.span == @animal.closest}
        on.click={visitor.zoom_in()}
      >
        <Icon name={icons.plus}/>
      </button>
      <span id="span" tabindex="0" data-tip="How wide the view is">
        "{in_degrees(@gaze.span).to_fixed(0)}°"
      </span>
      <button
        aria-label="Zoom out"
        disabled={@gaze.span == @animal.field}
        on.click={visitor.zoom_out()}
      >
        <Icon name={icons.minus}/>
      </button>
    </div>
    if darkroom.has_failed and darkroom.prints_made == 0 {
      <p class="waiting" role="alert">"The orchard couldn't be loaded. Try reloading the page."</p>
    } else if darkroom.prints_made == 0 {
      <p class="waiting">"Opening your eyes…"</p>
    }
  </section>
}

view Outline(around: Sighting) {
  live shown = viewfinder.shown
  live x = @shown.x_of(@shown.bearing + shortest_turn(in_degrees(around.bearing) - @shown.bearing))
  live y = @shown.y_of(in_degrees(around.elevation))

  fn pixels(half: Int) -> F64 { 2.0 * in_degrees(half) / @shown.degrees_per_pixel() + 24.0 }

  <div
    class="outline"
    style.left="{@x}px"
    style.top="{@y}px"
    style.width="{pixels(around.half_width)}px"
    style.height="{pixels(around.half_height)}px"
  ></div>
}
