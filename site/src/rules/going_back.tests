import ./gaze { Gaze }
import ./visit { as_animal }

// The animals that she jumps into on the way.
fn route(from: Animal, to: Animal) -> List<Animal> {
  goal = Vantage { place: to, gaze: Gaze { bearing: 359_999, elevation: -70_000, span: 66_666 } }
  var visit = as_animal(from), jumps = List<Animal>()
  while head_for(edit visit, goal) is some(next) {
    expect visit.jump(next) and jumps.size < 2
    jumps.push(next)
  }

  expect visit.vantage() == goal
  jumps
}

test "the way to a view goes by a third animal only if the view's own can't be made out" {
  expect Animal.all.map(to => route(:pigeon, to)) == [[], [:dog, :bee], [:dog], [:snail]]
  expect Animal.all.map(to => route(:bee, to)) == [[:dog, :pigeon], [], [:dog], [:snail]]
  expect Animal.all.map(to => route(:dog, to)) == [[:pigeon], [:bee], [], [:pigeon, :snail]]
  expect Animal.all.map(to => route(:snail, to)) == [[:dog, :pigeon], [:dog, :bee], [:dog], []]
}
