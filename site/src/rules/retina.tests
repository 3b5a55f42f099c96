import ../scene/light { darkness, even }

data Sample { ultraviolet: u8, blue: u8, green: u8, red: u8 }

fn Sample.light(self) -> Light {
  Light { ultraviolet: F64(@ultraviolet), blue: F64(@blue), green: F64(@green), red: F64(@red) }
    / 255.0
}

test "black is black and white is white to every animal" (animal: Animal) {
  expect of(animal).color(darkness).bytes() == (0, 0, 0)
  expect of(animal).color(even(1.0)).bytes() == (255, 255, 255)
  expect of(animal).contrast(darkness, even(1.0)) == 100
}

test "only the bee sees ultraviolet" (sample: Sample, animal: Animal) {
  without = Light { ..sample.light(), ultraviolet: 0.0 }
  marked = Light { ..sample.light(), ultraviolet: 1.0 }
  expect of(animal).contrast(without, marked) == if animal == :bee { 100 } else { 0 }
  expect (of(animal).color(without) == of(animal).color(marked)) == (animal != :bee)
}

test "the bee and the snail are blind to red" (sample: Sample) {
  animal = each(Animal.bee, Animal.snail)
  expect of(animal).color(sample.light()) == of(animal).color(Light { ..sample.light(), red: 0.0 })
}

test "the snail sees only grays" (sample: Sample) {
  (r, g, b) = of(:snail).color(sample.light()).bytes()
  expect r == g and g == b
}

test "a red and a green that the pigeon can't confuse are the same to the dog" {
  (red, green) = (Light { red: 0.7 }, Light { green: 0.3 })
  expect of(:dog).contrast(red, green) == 0
  expect of(:pigeon).contrast(red, green) == 87  // ln 9.4 / ln 13
}

test "the snail sees best in the dark, and then the dog" {
  expect Animal.all.map(animal => of(animal).contrast(darkness, even(0.01))) == [4, 4, 19, 41]
}
