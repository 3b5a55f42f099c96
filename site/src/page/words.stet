// What the page says about each animal and each discovery.
import ../rules/animal { Animal }
import ../rules/sight { Verdict }
import ../rules/visit { stepping_stone }
import ../rules/survey

pub table introduction(animal: Animal) -> Str {
  :pigeon => "You see almost all the way around, in rich color and fine detail. But dark places are black to you."
  :bee    => "Your world is a mosaic. Red is dark, but you see ultraviolet, which is shown here as purple."
  :dog    => "You see in blues and yellows, so red and green look alike. But you can see into dark places."
  :snail  => "Everything is a gray blur, and only what's near has a shape. But hardly anywhere is too dark."
}

// This doesn't name the thing, since the visitor hasn't made it out.
pub fn obstacle(verdict: Verdict, eyes: Animal) -> Text {
  match verdict {
    :too_small => "Something is here, but it's too small for a {eyes.name}'s eyes."
    :too_faint => "Something is here, but to a {eyes.name} it melts into the background."
    :needs_zoom => "There's a speck here. What could it be?"
    :clear => ""
  }
}

pub fn why_no_jump(from: Animal, to: Animal) -> Text {
  reason = match survey.sighting(from, :animal(to))?.verdict_at_best(from) {
    none => "is hidden from the {from.name}"
    some(:too_small) => "is too small for the {from.name} to make out"
    else => "is too faint for the {from.name} to make out"
  }

  "The {to.name} {reason}. Go by way of the {stepping_stone(from, to).name}."
}
