// The field notes beside the picture, on the eyes that the visitor has borrowed.
import icons { Icon }
import widgets/shortcuts
import ../rules/album { finds_for }
import ../rules/angle { in_degrees }
import ../rules/animal { Animal }
import ../rules/retina
import ../scene/light { Light, even }
import ./collection
import ./keys
import ./visitor
import ./words

table Swatch  | label: Str | light: Light {
  ultraviolet | "UV"       | Light { ultraviolet: 0.9 }
  blue        | "Blue"     | Light { blue: 0.8, green: 0.04 }
  green       | "Green"    | Light { green: 0.35 }
  yellow      | "Yellow"   | Light { green: 0.75, red: 0.9 }
  red         | "Red"      | Light { red: 0.8 }
  gloom       | "Gloom"    | even(0.015)
}

pub view Notes() {
  live animal = visitor.visit.animal

  <aside aria-label="Field notes">
    <section>
      <h2>"You are the {@animal.name}"</h2>
      <p>{words.introduction(@animal)}</p>
      <dl>
        <div>
          <Fan degrees={in_degrees(@animal.field)}/>
          <dt>"Field of view"</dt>
          <dd>"{in_degrees(@animal.field).to_fixed(0)}°"</dd>
        </div>
        <div>
          <Grain degrees={in_degrees(@animal.grain)}/>
          <dt>"Finest detail"</dt>
          <dd>"{in_degrees(@animal.grain).to_fixed(2)}°"</dd>
        </div>
      </dl>
      <Swatches animal={@animal}/>
    </section>
    <Checklist animal={@animal}/>
    <details class="wide-only">
      <summary>"Keyboard"</summary>
      <p>"While the picture has the focus, Enter presses the button on it."</p>
      <shortcuts.Sheet commands={keys.commands}/>
    </details>
  </aside>
}

view Checklist(animal: Animal) {
  <section>
    <header>
      <h3>"What a {animal.name} can find"</h3>
      if not collection.album.is_full() {
        <button class="small" on.click={visitor.take_hint()}>
          <Icon name={icons.lightbulb}/>"Hint"
        </button>
      }
    </header>
    <ul class="checklist">
      for find in finds_for(animal) {
        <li>
          if collection.album.has(find) {
            <button class="plain" on.click={collection.open(:one(find))}>
              <Icon name={icons.circle_check}/>{words.describe(find).title}
            </button>
          } else {
            <span><Icon name={icons.circle_dashed}/>{words.describe(find).riddle}</span>
          }
        </li>
      }
    </ul>
    <p id="next">{words.next_step(collection.album, animal)}</p>
  </section>
}

// The field of view from above, as a slice of a pie.
view Fan(degrees: F64) {
  <svg viewBox="-20 -20 40 40" aria-hidden="true">
    <circle class="all" r="19"/>
    <circle
      class="seen"
      r="9.5"
      pathLength="360"
      stroke-dasharray="{degrees} 360"
      transform="rotate({-90.0 - degrees / 2.0})"
    />
  </svg>
}

// Bars that are wider for coarser eyes. They aren't to scale.
view Grain(degrees: F64) {
  <svg viewBox="0 0 40 40" aria-hidden="true">
    <line x1="1" y1="20" x2="40" y2="20" stroke-dasharray="{degrees.sqrt() * 7.0}"/>
  </svg>
}

view Swatches(animal: Animal) {
  <ul class="swatches" aria-label="How colors look to the {animal.name}">
    for swatch in Swatch.all {
      (r, g, b) = retina.of(animal).color(swatch.light).bytes()
      <li><span style.background-color="rgb({r} {g} {b})"></span>{swatch.label}</li>
    }
  </ul>
}
