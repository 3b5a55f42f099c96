// The page's wording for what the rules work out, and what it tells of each animal and discovery.
import ../rules/album { Album }
import ../rules/angle { degree, in_degrees }
import ../rules/animal { Animal }
import ../rules/gaze { Gaze }
import ../rules/invitation { Invitation }
import ../rules/shelf { longest_title, most_snapshots }
import ../rules/sight { Verdict }
import ../rules/survey
import ../rules/target { Find }
import ../rules/vantage { Vantage }
import ../rules/visit { stepping_stone }
import ./snapshots { Outcome }

pub table introduction(animal: Animal) -> Str {
  :pigeon => "You see almost all the way around, in rich color and fine detail. But dark places are black to you."
  :bee    => "Your world is a mosaic. Red is dark, but you see ultraviolet, which is shown here as purple."
  :dog    => "You see in blues and yellows, so red and green look alike. But you can see into dark places."
  :snail  => "Everything is a gray blur, and only what's near has a shape. But hardly anywhere is too dark."
}

pub fn direction(gaze: Gaze) -> Text {
  bearing = (gaze.bearing + degree / 2) / degree % 360
  point = ["N", "NE", "E", "SE", "S", "SW", "W", "NW"][(bearing + 22) / 45 % 8]
  tilt = (gaze.elevation.abs() + degree / 2) / degree
  "{point} {bearing}°, {tilt}° {if gaze.elevation < 0 { "down" } else { "up" }}"
}

pub fn vantage(of: Vantage) -> Text {
  span = in_degrees(of.gaze.span).to_fixed(0)
  "From the {of.place.name}'s place: {direction(of.gaze)}, {span}° wide"
}

pub fn outcome(of: Outcome) -> Text {
  match of {
    :kept => "Kept. It's in the album."
    :retitled => "This view was already kept, and now has this title."
    :too_long => "A title can have {longest_title} characters at most."
    :full => "There are {most_snapshots} snapshots already, which is the most. Delete one in the album first."
    :not_saved => "The browser couldn't save that. Its storage may be full or turned off."
  }
}

// A thing isn't named until she makes it out, and a discovery not until it's in the album.
pub fn caption(invitation: Invitation, eyes: Animal) -> Text {
  match invitation {
    :nothing_there => "Drag to look around. Click what catches your eye."
    :too_small => "Something is here, but it's too small for a {eyes.name}'s eyes."
    :too_faint => "Something is here, but to a {eyes.name} it is too faint to make out."
    :look_closer(_) => "There's a speck here. What could it be?"
    :jump(animal) => "You can make out the {animal.name}."
    :discover(_) => "You've spotted something."
    :see_in_album(find) => "{describe(find).title}."
  }
}

// The label of the caption's button, if it has one.
pub fn offer(invitation: Invitation) -> Text? {
  match invitation {
    :look_closer(_) => "Look closer"
    :jump(_) => "Borrow its eyes"
    :discover(_) => "Add to album"
    :see_in_album(_) => "See it in the album"
    :nothing_there | :too_small | :too_faint => none
  }
}

pub fn why_no_jump(from: Animal, to: Animal) -> Text {
  reason = match survey.sighting(from, :animal(to))?.verdict_at_best(from) {
    none => "is hidden from the {from.name}"
    some(:too_small) => "is too small for the {from.name} to make out"
    else => "is too faint for the {from.name} to make out"
  }

  "The {to.name} {reason}. Go by way of the {stepping_stone(from, to).name}."
}

pub fn next_step(album: Album, eyes: Animal) -> Text {
  match album.hint(eyes) {
    none => "Your album is full. Wander as you like."
    some(:find(_)) => "Click on another animal to borrow its eyes."
    some(:animal(next)) => "That's all that a {eyes.name} can find. Try the {next.name} next."
  }
}

// `riddle` is shown before a thing is found, and `title` and `story` after.
pub data Description { title: Literal, riddle: Literal, story: Literal }

pub fn describe(find: Find) -> Description {
  match find {
    :windfalls => Description {
      title: "Windfall apples",
      riddle: "Something red has fallen",
      story: "To a pigeon they blaze against the grass. A dog has one kind of cell for both red and green, so it has to find them by nose.",
    }
    :ladybird => Description {
      title: "A ladybird",
      riddle: "Spots on a leaf, close by",
      story: "Its red coat warns birds that it tastes foul. The warning is wasted on eyes that can't see red, or can't see anything so small.",
    }
    :buzzard => Description {
      title: "A buzzard",
      riddle: "Trouble, high and far away",
      story: "A pigeon's life depends on noticing a speck like this. For the others, it's lost in the blur of the sky.",
    }
    :bullseye => Description {
      title: "The primrose's bullseye",
      riddle: "A plain flower that isn't plain",
      story: "An evening primrose reflects ultraviolet from the tips of its petals, and soaks it up in the middle. The mark leads bees to the nectar.",
    }
    :spider => Description {
      title: "A crab spider",
      riddle: "An ambush, white on white",
      story: "It's as white as its daisy, which hides it from birds. But some crab spiders shine in ultraviolet, and bees are drawn to the glow.",
    }
    :brimstone => Description {
      title: "The brimstone's patches",
      riddle: "Wings with a secret signal",
      story: "A male brimstone butterfly looks yellow all over. The ultraviolet patches on his forewings are meant for other butterflies.",
    }
    :hedgehog => Description {
      title: "A hedgehog",
      riddle: "Prickles in the dark",
      story: "It waits out the day under the logs. A dog has a mirror behind its retina, which gives faint light a second chance to be caught.",
    }
    :owl => Description {
      title: "A barn owl",
      riddle: "Someone is home upstairs",
      story: "The loft is nearly black to eyes that are made for daylight. A dog gives up some color and detail, and gets the dusk in return.",
    }
    :ball => Description {
      title: "A blue ball",
      riddle: "A toy left out in the grass",
      story: "Blue is the color that stands out best on a lawn for a dog. A red ball is easier only for whoever throws it.",
    }
    :toad => Description {
      title: "A toad",
      riddle: "The flowerpot has a lodger",
      story: "Toads eat snails. This one sits so deep in the gloom that only the orchard's blurriest eyes can tell that it's there.",
    }
    :gills => Description {
      title: "A toadstool's gills",
      riddle: "What the umbrella keeps dry",
      story: "Any of these eyes could see under the cap. But only the snail is ever low enough to look up at it.",
    }
    :eggs => Description {
      title: "A clutch of eggs",
      riddle: "Pearls in a hollow log",
      story: "Snails lay their eggs where it's damp and dark. Their eyes are poor at shapes, but good at faint light.",
    }
  }
}

pub table verdict(of: Verdict) -> Str {
  :too_small            => "Too small"
  :too_faint            => "Too faint"
  :needs_zoom or :clear => "Makes it out"
}

expect Animal.all.all(eyes => caption(:too_faint, eyes).ends_with("is too faint to make out."))
