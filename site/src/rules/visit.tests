pub fn as_animal(animal: Animal) -> Visit {
  Visit().after_jump(stepping_stone(:pigeon, animal)).after_jump(animal)
}

fn jumps_from(animal: Animal) -> List<Animal> {
  Animal.all.filter(other => can_make_out(animal, :animal(other)))
}

test "only the dog can make out the bee, and the snail can make out only the dog" {
  expect jumps_from(:pigeon) == [:dog, :snail]
  expect jumps_from(:bee) == [:dog, :snail]
  expect jumps_from(:dog) == [:pigeon, :bee]
  expect jumps_from(:snail) == [:dog]
}

test "the pigeon has to turn to the snail and zoom in before it can jump" {
  var visit = Visit()
  expect not visit.jump(:snail)
  visit.look(27_400, -30_100, 100_000)
  expect visit.focus()?.verdict == Verdict.needs_zoom and not visit.jump(:snail)
  visit.look(27_400, -30_100, 40_000)
  expect visit.jump(:snail) and visit.animal == :snail
}

test "the dog looks straight at the windfalls, and loses them in the grass" {
  var visit = as_animal(:dog)
  visit.face(:find(:windfalls))
  expect visit.focus()?.verdict == Verdict.too_faint
}

test "whatever can be made out gets the focus when it's faced" {
  (animal, target) = (each(Animal.all), each(targets))
  var visit = as_animal(animal)
  visit.face(target)
  if can_make_out(animal, target) { expect visit.focus()?.target == target }
}

test "of two things that overlap, the nearer gets the focus, unless the eyes aren't good enough" {
  // The widest view has both the dog and the ball within its margin.
  var visit = Visit()
  visit.look(5000, -20_000, 320_000)
  expect visit.focus()?.target == Target.animal(:dog)
  visit.look(10_000, -17_000, 320_000)
  expect visit.focus()?.target == Target.find(:ball)

  // The eggs are right in the middle, but they're too faint for the pigeon.
  visit.look(27_791, -28_907, 40_000)
  expect visit.focus()?.target == Target.animal(:snail)
}

test "nothing is in focus on arriving, so a second press can't jump again" (animal: Animal) {
  expect as_animal(animal).focus() is none
}

test "the dog's brow picks the dog, though the middle of the ball is nearer than the dog's" {
  var visit = Visit()
  visit.look(6447, -16_522, 225_000)
  expect visit.makes_out(:animal(:dog))
  expect visit.focus()?.target == Target.animal(:dog)
}
