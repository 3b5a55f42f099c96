// What the visitor has discovered.
import json { Json }
import ./animal { Animal }
import ./survey
import ./target { Find, Target }
import ./visit { Visit, can_make_out, stepping_stone }

pub data Entry { find: Find, finder: Animal }
pub Entry is Json

// A saved album that breaks these claims isn't loaded.
pub type Album { pub readonly entries: List<Entry> = [] }
  claim every entry in @entries { can_make_out(entry.finder, :find(entry.find)) }
  // allow(slow-guard): a repeat comes within thirteen entries, and ends the search.
  claim every later in 0..@entries.size {
    every earlier in 0..later { @entries[earlier].find != @entries[later].find }
  }
  // No method, even one that's added later, loses a discovery or changes who made it.
  claim every method {
    @entries.size >= old @entries.size and @entries[..old @entries.size] == old @entries
  }

pub Album is Json

pub fn Album.new() -> Album { Album {} }

pub fn Album.has(self, find: Find) -> Bool { @entries.any(entry => entry.find == find) }

pub fn Album.is_full(self) -> Bool { Find.all.all(find => @has(find)) }

// Returns whether it's a new discovery.
pub fn Album.discover(edit self, visit: Visit, find: Find) -> Bool {
  claim result == (visit.makes_out(:find(find)) and not (old self).has(find))
  claim if result {
    @entries == old @entries + [Entry { find, finder: visit.animal }]
  }

  claim if not result { identical(self, old self) }

  // Whatever she makes out is in the album afterward.
  claim if visit.makes_out(:find(find)) {
    any entry in @entries { entry.find == find }
  }

  // Nothing goes in that was hidden from its finder, or that was only a blur.
  claim if result {
    survey.sighting(visit.animal, :find(find)) is some(it)
      and it.size >= 4 * visit.animal.grain
      and it.contrast_for(visit.animal) >= 12
  }

  if not visit.makes_out(:find(find)) or @has(find) { return false }
  @entries.push(Entry { find, finder: visit.animal })
  true
}

pub fn finds_for(animal: Animal) -> List<Find> {
  Find.all.filter(find => can_make_out(animal, :find(find)))
}

// What to look for next: something new for these eyes, or else an animal on the way to something.
pub fn Album.hint(self, animal: Animal) -> Target? {
  claim (result is none) == every find: Find {
    any entry in @entries { entry.find == find }
  }

  // A hint turns her to its target, so one that she couldn't make out would give it away.
  claim if result is some(target) { can_make_out(animal, target) }
  claim if result is some(:find(find)) {
    every entry in @entries { entry.find != find }
  }

  if @next_find(animal) is some(find) { return Target.find(find) }
  goals = Animal.all.filter(other => @next_find(other) is not none)
  goal = try goals.min_by(other => not can_make_out(animal, :animal(other)))
  Target.animal(stepping_stone(animal, goal))
}

fn Album.next_find(self, animal: Animal) -> Find? {
  claim if result is some(find) { can_make_out(animal, :find(find)) and not @has(find) }
  claim if result is none {
    every find: Find { @has(find) or not can_make_out(animal, :find(find)) }
  }

  finds_for(animal).first_where(find => not @has(find))
}

pub proof fn the_album_can_be_filled(find: Find) {
  claim any animal: Animal { can_make_out(animal, :find(find)) }
}

pub proof fn each_animal_reveals_what_the_others_miss(animal: Animal) {
  claim any find: Find {
    every other: Animal { can_make_out(other, :find(find)) == (other == animal) }
  }
}

// Visitors may have saved any of these, and one that went bad would cost them their whole album. So
// a change to the scene or an eye may add to this list, but never take from it.
pub proof fn saved_discoveries_stay_good(finder: Animal, find: Find) {
  claim can_make_out(finder, :find(find)) == match finder {
    :pigeon => find is :windfalls | :ladybird | :buzzard | :ball
    :bee => find is :bullseye | :spider | :brimstone
    :dog => find is :hedgehog | :owl | :ball
    :snail => find is :toad | :gills | :eggs
  }
}

// Where she is after taking a hint, if it's to jump.
spec fn after_hint(album: Album, animal: Animal) -> Animal {
  if album.hint(animal) is some(:animal(next)) { next } else { animal }
}

// The hints never go around in circles: after two jumps at most, they point to something new.
pub proof fn hints_lead_to_a_discovery(album: Album, animal: Animal) {
  claim album.hint(after_hint(album, after_hint(album, animal))) is none | some(:find(_))
}
