import test_tabs
import ../steps { jump_into, open_orchard, place, text_of }

with test_tabs

test "an animal's button is dashed if it can't be made out from here" {
  set_time_limit(240s)
  tab = open_orchard(width: 1280, height: 800)
  expect text_of(tab, "nav .is-out-of-sight") == "Bee"
  for (animal, dashed) in [("dog", "Snail"), ("bee", "Pigeon"), ("snail", "Pigeon|Bee")] {
    jump_into(tab, animal)
    expect (animal, text_of(tab, "nav .is-out-of-sight")) == (animal, dashed)
  }
}

test "a dashed button doesn't turn her, and the caption says why until she moves" {
  set_time_limit(240s)
  tab = open_orchard(width: 1280, height: 800)
  jump_into(tab, "dog")
  tab.click("Look for the snail")
  expect place(tab) == "Dog, E 80°, 4° down, 115°"
  expect text_of(tab, "#caption")
    == "The snail is too faint for the dog to make out. Go by way of the pigeon."
  tab.press("up")
  expect place(tab) == "Dog, E 80°, 2° up, 115°"
  expect text_of(tab, "#caption") == "Drag to look around. Click what catches your eye."
}
