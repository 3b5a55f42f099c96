// One discovery, side by side through all four pairs of eyes.
import ../rules/album { Entry }
import ../rules/animal { Animal }
import ../rules/going_back
import ../rules/survey
import ./animal_label { AnimalLabel }
import ./easel { Easel, Piece }
import ./go_there { GoThere }
import ./shot { portrait_pixels }
import ./words

pub view Spread(entry: Entry) {
  description = words.describe(entry.find)
  sighting = survey.sighting(entry.finder, :find(entry.find)) else return
  goal = going_back.vantage_of(entry) else return

  <article>
    <header>
      <div>
        <h3>{description.title}</h3>
        <small>"Found by the {entry.finder.name}, and seen here from where it was"</small>
      </div>
      <GoThere title={description.title} goal={goal}/>
    </header>
    <div class="portraits">
      for eyes in Animal.all {
        verdict = sighting.verdict_at_best(eyes)
        <figure class.is-clear={verdict == :clear}>
          <Easel
            class="portrait-{eyes.name}"
            width={portrait_pixels}
            height={portrait_pixels}
            aria-label="{description.title}, through the {eyes.name}'s eyes"
            pieces={[Piece { shot: :portrait(entry, eyes) }]}
          />
          <figcaption>
            <AnimalLabel animal={eyes}/>
            <span class="verdict">{words.verdict(verdict)}</span>
          </figcaption>
        </figure>
      }
    </div>
    <p>{description.story}</p>
  </article>
}
