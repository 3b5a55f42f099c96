import test_tabs { BrowserTab, css, wait }
import ../steps { Hand, Spot, jump_into, middle_of, open_orchard, place, text_of }

with test_tabs

const blink = 450ms

fn right_of_middle(tab: BrowserTab, pixels: F64) -> Spot {
  middle = middle_of(tab, css("#view"))
  Spot { x: middle.x + pixels, y: middle.y }
}

fn drag_right(tab: BrowserTab, hand: Hand, pixels: F64) {
  hand.press(tab, right_of_middle(tab, 0))
  hand.slide(tab, right_of_middle(tab, pixels))
  hand.lift(tab)
}

fn set_off_for_the_ladybird(tab: BrowserTab) {
  tab.store(:local, "album", `{"entries":[{"find":"ladybird","finder":"pigeon"}]}`)
  jump_into(tab, "dog")
  for label in ["Open the album", "Go there: A ladybird"] { tab.click(label) }
}

test "a drag just after a jump, or just after the page opens, leaves the zoom as it was" {
  set_time_limit(240s)
  tab = open_orchard(width: 1280, height: 800)
  for label in ["Look for the dog", "Borrow its eyes"] { tab.click(label) }

  wait(blink + 200ms)
  drag_right(tab, :mouse, 20)
  expect place(tab) == "Dog, E 78°, 4° down, 115°"

  tab.reload()
  wait(500ms)
  drag_right(tab, :mouse, 20)
  expect place(tab) == "Pigeon, N 6°, 9° down, 100°"
}

test "a drag through the landing of a Go there, or just after it, keeps the ladybird in view" {
  set_time_limit(240s)
  tab = open_orchard(width: 1000, height: 700)
  set_off_for_the_ladybird(tab)
  Hand.mouse.press(tab, right_of_middle(tab, 0))
  Hand.mouse.slide(tab, right_of_middle(tab, 20))
  wait(blink + 50ms)
  Hand.mouse.slide(tab, right_of_middle(tab, 21))
  Hand.mouse.lift(tab)
  expect (place(tab), text_of(tab, "#caption")) == ("Pigeon, NE 37°, 0° down, 8°", "A ladybird.")

  set_off_for_the_ladybird(tab)
  wait(blink + 200ms)
  drag_right(tab, :mouse, 20)
  expect (place(tab), text_of(tab, "#caption")) == ("Pigeon, NE 37°, 0° down, 8°", "A ladybird.")
}
