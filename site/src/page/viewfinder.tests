import test_tabs { BrowserTab, css, wait }
import ../steps {
  Hand, Spot, begin_jump, blink, click_at, go_there, jump_into, keep, middle_of, move_to,
  open_orchard, place, point, store_album, text_of,
}

with test_tabs

fn right_of_middle(tab: BrowserTab, pixels: F64) -> Spot {
  middle = middle_of(tab, css("#view"))
  Spot { x: middle.x + pixels, y: middle.y }
}

fn drag_right(tab: BrowserTab, hand: Hand, pixels: F64) {
  hand.press(tab, right_of_middle(tab, 0))
  hand.slide(tab, right_of_middle(tab, pixels))
  hand.lift(tab)
}

fn set_off_for_the_ladybird(tab: BrowserTab) {
  store_album(tab, [(:ladybird, :pigeon)])
  jump_into(tab, "dog")
  go_there(tab, "A ladybird")
}

test "a drag just after a jump, or just after the page opens, leaves the zoom as it was" {
  set_time_limit(240s)
  tab = open_orchard(width: 1280, height: 800)
  begin_jump(tab, "dog")
  wait(blink + 200ms)
  drag_right(tab, :mouse, 20)
  expect place(tab) == "Dog, E 78°, 4° down, 115°"

  tab.reload()
  wait(500ms)
  drag_right(tab, :mouse, 20)
  expect place(tab) == "Pigeon, N 6°, 9° down, 100°"
}

test "a drag through the landing of a Go there, or just after it, keeps the ladybird in view" {
  set_time_limit(240s)
  tab = open_orchard(width: 1000, height: 700)
  set_off_for_the_ladybird(tab)
  Hand.mouse.press(tab, right_of_middle(tab, 0))
  Hand.mouse.slide(tab, right_of_middle(tab, 20))
  wait(blink + 50ms)
  Hand.mouse.slide(tab, right_of_middle(tab, 21))
  Hand.mouse.lift(tab)
  expect (place(tab), text_of(tab, "#caption")) == ("Pigeon, NE 37°, 0° down, 8°", "A ladybird.")

  set_off_for_the_ladybird(tab)
  wait(blink + 200ms)
  drag_right(tab, :mouse, 20)
  expect (place(tab), text_of(tab, "#caption")) == ("Pigeon, NE 37°, 0° down, 8°", "A ladybird.")
}

// All that sets the picture gliding.
type Glide = opening | jump | go_there | hint | zoom_in | zoom_out | wheel | click | arrow

// Goes back to the opening view, which has been kept as "Home", and begins a glide from there.
fn Glide.begin(self, tab: BrowserTab) {
  go_there(tab, "Home")
  wait(4s)
  match self {
    :opening => tab.reload()
    :jump => jump_into(tab, "dog")
    :go_there => {
      set_off_for_the_ladybird(tab)
      wait(blink)
      tab.store(:local, "album", none)
    }
    :hint => tab.press("h")
    :zoom_in => tab.press("+")
    :zoom_out => tab.press("-")
    :wheel => tab.scroll_by(css("#view"), 0, -300)
    :click => click_at(tab, 20, 30)
    :arrow => tab.press("left")
  }
}

test "however soon a drag comes, it ends where it would once the picture had settled" {
  set_time_limit(480s)
  (tab, hand) = (open_orchard(), each(Hand.all))
  _ = keep(tab, "Home")
  for glide in Glide.all {
    ends = [4s, 10ms, 200ms].map(delay => {
      glide.begin(tab)
      wait(delay)
      zoom = text_of(tab, "#span")
      drag_right(tab, hand, 60)
      expect (glide, delay, text_of(tab, "#span")) == (glide, delay, zoom)
      place(tab)
    })

    expect (glide, ends) == (glide, List.filled(3, ends[0]))
  }
}

test "only what's dragged after a jump has landed turns her, however little came before" {
  set_time_limit(240s)
  (tab, hand) = (open_orchard(), each(Hand.all))

  // Three pixels are too few to have told the drag from a click.
  for before in [0.0, 3.0, -50.0] {
    begin_jump(tab, "dog")
    hand.press(tab, right_of_middle(tab, 0))
    hand.slide(tab, right_of_middle(tab, before))
    wait(blink + 50ms)
    expect place(tab) == "Dog, E 80°, 4° down, 115°"

    // The picture is 364 pixels wide, so this is 19°.
    hand.slide(tab, right_of_middle(tab, before + 60.0))
    hand.lift(tab)
    expect (before, place(tab)) == (before, "Dog, NE 61°, 4° down, 115°")
    jump_into(tab, "pigeon")
  }
}

test "a drag carries the orchard with it, and a click turns to the spot" {
  set_time_limit(120s)
  tab = open_orchard()
  move_to(tab, 20, 0)
  tab.pointer_down()
  move_to(tab, -10, -5)
  tab.pointer_up()
  expect text_of(tab, "#direction") == "NE 38°, 4° down"
  click_at(tab, 30, 14)
  expect text_of(tab, "#direction") == "E 68°, 10° up"
}

test "a drag that the album interrupts doesn't go on after it's closed" {
  set_time_limit(120s)
  tab = open_orchard()
  click_at(tab, -34, -15)
  move_to(tab, 20, 10)
  tab.pointer_down()
  wait(1s)
  tab.pointer_up()
  tab.press("escape")
  move_to(tab, -20, 10)
  expect text_of(tab, "#direction") == "NW 334°, 24° down"
}

test "a pinch zooms, and a finger that's interrupted lets go" {
  set_time_limit(120s)
  tab = open_orchard()
  (x, y) = point(tab, 0, 0)
  tab.finger_down(css("#view"), x - 40.0, y)
  tab.finger_down(css("#view"), x + 40.0, y, finger: 2)
  tab.finger_move(css("#view"), x - 80.0, y)
  tab.finger_move(css("#view"), x + 80.0, y, finger: 2)
  tab.cancel_touch()
  move_to(tab, 10, 10)
  expect text_of(tab, "#span") == "50°" and text_of(tab, "#direction") == "N 8°, 9° down"
}

test "the wheel zooms" {
  set_time_limit(120s)
  tab = open_orchard()
  tab.scroll_by(css("#view"), 0, -100)
  expect (try text_of(tab, "#span").replace("°", "").to_int()) < 90
}

test "a pinch just after a jump zooms from where the view is heading" {
  set_time_limit(240s)
  tab = open_orchard(width: 1280, height: 800)
  begin_jump(tab, "dog")
  wait(blink + 200ms)
  (x, y) = point(tab, 0, 0)
  tab.finger_down(css("#view"), x - 40.0, y)
  tab.finger_down(css("#view"), x + 40.0, y, finger: 2)
  tab.finger_move(css("#view"), x - 60.0, y)
  tab.finger_move(css("#view"), x + 60.0, y, finger: 2)
  for finger in 1..=2 { tab.finger_up(finger: finger) }

  expect place(tab) == "Dog, E 80°, 4° down, 77°"
}
