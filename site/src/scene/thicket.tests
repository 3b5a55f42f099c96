import random
import ./solid { ball, blade, block, dome, tube }
import ./space { unit }

fn somewhere(edit dice: random.Rng) -> Vec { vec(dice.normal(), dice.normal(), dice.normal()) }

fn some_solid(edit dice: random.Rng) -> Solid {
  (at, reach) = (somewhere(edit dice) * 2.0, somewhere(edit dice))
  match dice.below(5) {
    0 => ball(at, 0.4)
    1 => block(at, vec(0.2, 0.5, 0.1), axis: reach)
    2 => blade(at, at + reach, 0.3)
    3 => dome(at, 0.4, 0.3)
    else => tube(at, at + reach, 0.2, taper: dice.float() * 2.0)
  }
}

test "a thicket finds what trying every solid would" (seed: u16, count: u8) {
  var dice = random.new(seed)
  solids = List.filled_by(count, _ => some_solid(edit dice))
  thicket = Thicket(solids)
  for _ in 0..20 {
    ray = Ray { from: somewhere(edit dice), toward: unit(somewhere(edit dice)) }
    var expected: Hit? = none
    for id, solid in solids {
      distance = solid.distance_along(ray)
      if id % 5 != 0 and distance < (expected?.distance else 3.0) {
        expected = Hit { id, distance }
      }
    }

    expect thicket.hit(ray, 3.0, false, id => id % 5 != 0) == expected
    expect (thicket.hit(ray, 3.0, true, id => id % 5 != 0) is none) == (expected is none)
  }
}

test "solids that share a middle are all found" {
  thicket = Thicket(List.filled_by(9, i => ball(vec(0, 0, 20), F64(i + 1))))
  ray = Ray { from: vec(0, 0, 0), toward: vec(0, 0, 1) }
  expect thicket.hit(ray, far, false, _ => true)?.id == 8
}
