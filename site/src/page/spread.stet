// One discovery, side by side through all four pairs of eyes.
import browser
import icons { Icon }
import ../rules/album { Entry }
import ../rules/animal { Animal }
import ../rules/going_back
import ../rules/survey
import ./bar { icon_of }
import ./blackout
import ./easel { Piece }
import ./go_there { GoThere }
import ./shot { portrait_pixels }
import ./words

pub view Spread(entry: Entry) {
  description = words.describe(entry.find)
  sighting = survey.sighting(entry.finder, :find(entry.find)) else return
  goal = going_back.vantage_of(entry) else return

  <article>
    <header>
      <div>
        <h3>{description.title}</h3>
        <small>"Found by the {entry.finder.name}, and seen here from where it was"</small>
      </div>
      <GoThere title={description.title} goal={goal}/>
    </header>
    <div class="portraits">
      for eyes in Animal.all {
        verdict = sighting.verdict_at_best(eyes)
        <figure class.is-clear={verdict == :clear}>
          // A canvas is painted once, so another entry needs another canvas, as does a blackout.
          <canvas
            key={(entry, blackout.recoveries)}
            class="portrait-{eyes.name}"
            width={portrait_pixels}
            height={portrait_pixels}
            role="img"
            aria-label="{description.title}, through the {eyes.name}'s eyes"
            on.mount={await easel.paint(element, [Piece { shot: :portrait(entry, eyes) }])}
          ></canvas>
          <figcaption>
            <b><Icon name={icon_of(eyes)}/>{eyes.title}</b>
            <span class="outcome">{words.outcome(verdict)}</span>
          </figcaption>
        </figure>
      }
    </div>
    <p>{description.story}</p>
  </article>
}
