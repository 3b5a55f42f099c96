// A comparison's four pictures, each with a list of what those eyes catch.
import browser
import icons { Icon }
import ../rules/animal { Animal }
import ../rules/comparison { Tally }
import ../rules/vantage { Vantage }
import ./bar { icon_of }
import ./blackout
import ./collection
import ./easel { Piece }
import ./plate { plate_height, plate_width, whole_plate }
import ./words

const unpainted = "#2d3a30"

pub view Foursome(vantage: Vantage) {
  <div class="foursome">
    for eyes in Animal.all {
      <figure>
        <canvas
          key={(vantage, blackout.recoveries)}
          class="plate-{eyes.name}"
          width={plate_width}
          height={plate_height}
          role="img"
          aria-label="The view from the {vantage.place.name}'s place, through the {eyes.name}'s eyes"
          on.mount={await paint(element, vantage, eyes)}
        ></canvas>
        <figcaption>
          <b><Icon name={icon_of(eyes)}/>{eyes.title}</b>
          <Catches tally={comparison.tally(vantage, eyes, collection.album)}/>
          if plate.seen_by(eyes, vantage.gaze.span) != whole_plate {
            <small>"Blind where it's hatched"</small>
          }
        </figcaption>
      </figure>
    }
  </div>
}

view Catches(tally: Tally) {
  <ul>
    for find in tally.named { <li class="is-found">{words.describe(find).title}</li> }
    if tally.not_found > 0 {
      <li>"{tally.not_found} not found yet"</li>
    } else if tally.named.is_empty() {
      <li>"None of the twelve"</li>
    }
  </ul>
}

// The hatching is the canvas's background, which shows wherever nothing is painted.
fn paint(canvas: HTMLCanvasElement, vantage: Vantage, eyes: Animal) {
  seen = plate.seen_by(eyes, vantage.gaze.span)
  pen = canvas.get_context("2d") else return
  pen.fill_style = unpainted
  pen.fill_rect(seen.left, seen.top, seen.right - seen.left, seen.bottom - seen.top)

  pieces =
    seen.cut_up().map(it => Piece { shot: :patch(vantage, eyes, it), left: it.left, top: it.top })
  await easel.paint(canvas, pieces)
}
