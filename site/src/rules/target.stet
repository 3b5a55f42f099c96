// What there is to make out in the orchard: the animals, and twelve things to discover.
import json { Json }
import ./animal { Animal }

pub type Find =
  | windfalls
  | ladybird
  | buzzard
  | bullseye
  | spider
  | brimstone
  | hedgehog
  | owl
  | ball
  | toad
  | gills
  | eggs

pub Find is Json

pub type Target = animal(Animal) | find(Find)

pub const targets: List<Target> =
  Animal.all.map(it => Target.animal(it)) + Find.all.map(it => Target.find(it))

expect targets.size == 16
