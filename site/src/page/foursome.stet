// A comparison's four pictures, each with a list of what those eyes catch.
import ../rules/animal { Animal }
import ../rules/comparison { Tally }
import ../rules/vantage { Vantage }
import ./animal_label { AnimalLabel }
import ./collection
import ./easel { Easel, Piece }
import ./plate { Patch, plate_height, plate_width, whole_plate }
import ./words

pub view Foursome(vantage: Vantage) {
  <div class="foursome">
    for eyes in Animal.all {
      seen = plate.seen_by(eyes, vantage.gaze.span)
      <figure>
        // The hatching is the canvas's background, which shows wherever nothing is painted.
        <Easel
          class="plate-{eyes.name}"
          width={plate_width}
          height={plate_height}
          aria-label="The view from the {vantage.place.name}'s place, through the {eyes.name}'s eyes"
          pieces={pieces_of(seen, vantage, eyes)}
          undercoat={seen}
        />
        <figcaption>
          <AnimalLabel animal={eyes}/>
          <Catches tally={comparison.tally(vantage, eyes, collection.album)}/>
          if seen != whole_plate {
            <small>"Blind where it's hatched"</small>
          }
        </figcaption>
      </figure>
    }
  </div>
}

view Catches(tally: Tally) {
  <ul>
    for find in tally.named { <li class="is-found">{words.describe(find).title}</li> }
    if tally.not_found > 0 {
      <li>"{tally.not_found} not found yet"</li>
    } else if tally.named.is_empty() {
      <li>"None of the twelve"</li>
    }
  </ul>
}

fn pieces_of(seen: Patch, vantage: Vantage, eyes: Animal) -> List<Piece> {
  seen.cut_up().map(it => Piece { shot: :patch(vantage, eyes, it), left: it.left, top: it.top })
}
