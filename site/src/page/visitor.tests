import test_tabs { css, wait }
import ../steps { click_at, host, jump_into, keep_looking, open_orchard, text_of }

with test_tabs

test "a chain of jumps visits every animal, and each has its own field of view" {
  set_time_limit(120s)
  tab = open_orchard()
  var visited = List<Text>()
  for animal in ["dog", "bee", "snail", "dog", "pigeon"] {
    jump_into(tab, animal)
    for _ in 0..4 { tab.press("-") }

    visited.push("{host(tab)} {text_of(tab, "#span")}")
  }

  expect visited == ["Dog 240°", "Bee 280°", "Snail 140°", "Dog 240°", "Pigeon 320°"]
}

test "an animal that can't be made out can't be jumped into, and the page says why" {
  set_time_limit(120s)
  tab = open_orchard()
  tab.click("Look for the bee")
  expect tab.is_visible("The bee is hidden from the pigeon. Go by way of the dog.")
  expect not tab.is_visible("Borrow its eyes")
  jump_into(tab, "snail")
  tab.click("Look for the pigeon")
  expect tab.is_visible("The pigeon is too small for the snail to make out. Go by way of the dog.")

  // The bee is up to the snail's left, at 322° and 35°.
  wait(3s)
  click_at(tab, -47, 16)
  wait(1s)
  click_at(tab, -47, 16)
  tab.press("enter")
  wait(1s)
  expect text_of(tab, "#caption") == "Something is here, but it's too small for a snail's eyes."
  expect host(tab) == "Snail"
}

test "a click on the dog jumps into it, and a speck needs a closer look first" {
  set_time_limit(120s)
  tab = open_orchard()
  click_at(tab, 19.4, -21.1)
  wait(1s)
  expect text_of(tab, "#caption") == "There's a speck here. What could it be?"
  expect host(tab) == "Pigeon"
  tab.click("Look closer")
  expect text_of(tab, "#caption") == "You can make out the snail."

  tab.reload()
  wait(3s)
  click_at(tab, -4, -13)
  wait(1s)
  expect host(tab) == "Dog"
}

test "pressing again or turning away in the middle of a blink makes just the one jump" {
  set_time_limit(120s)
  tab = open_orchard()
  tab.click("Look for the dog")
  tab.press("enter")
  tab.click("Look for the snail")
  tab.press("enter")
  wait(2s)
  expect host(tab) == "Dog" and text_of(tab, "#direction") == "E 80°, 4° down"
}

test "nothing but a jump takes the visitor out of the bee, which can't make out the pigeon" {
  set_time_limit(240s)
  tab = open_orchard()
  jump_into(tab, "dog")
  jump_into(tab, "bee")
  always(
    () => host(tab) == "Bee",
    () => {
      for key in ["left", "right", "up", "down", "+", "-", "enter", "h", "enter"] { tab.press(key) }

      wait(1s)
      keep_looking(tab)
      for label in ["Open the album", "Start a new album", "Empty it"] { tab.click(label) }

      tab.press("escape")
      for animal in ["snail", "dog", "pigeon"] { tab.click("Look for the {animal}") }

      tab.click(css("#strip"))
      wait(1s)
    },
  )
}
