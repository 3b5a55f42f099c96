import test_tabs { BrowserTab, css, wait }
import ../steps {
  Hand, Spot, begin_jump, blink, click_at, go_there, jump_into, keep, middle_of, open_orchard,
  place, store_album, text_of,
}

with test_tabs

fn right_of_middle(tab: BrowserTab, pixels: F64) -> Spot {
  middle = middle_of(tab, css("#view"))
  Spot { x: middle.x + pixels, y: middle.y }
}

fn drag_right(tab: BrowserTab, hand: Hand, pixels: F64) {
  hand.press(tab, right_of_middle(tab, 0))
  hand.slide(tab, right_of_middle(tab, pixels))
  hand.lift(tab)
}

fn set_off_for_the_ladybird(tab: BrowserTab) {
  store_album(tab, [(:ladybird, :pigeon)])
  jump_into(tab, "dog")
  go_there(tab, "A ladybird")
}

test "a drag just after a jump, or just after the page opens, leaves the zoom as it was" {
  set_time_limit(240s)
  tab = open_orchard(width: 1280, height: 800)
  begin_jump(tab, "dog")
  wait(blink + 200ms)
  drag_right(tab, :mouse, 20)
  expect place(tab) == "Dog, E 78°, 4° down, 115°"

  tab.reload()
  wait(500ms)
  drag_right(tab, :mouse, 20)
  expect place(tab) == "Pigeon, N 6°, 9° down, 100°"
}

test "a drag through the landing of a Go there, or just after it, keeps the ladybird in view" {
  set_time_limit(240s)
  tab = open_orchard(width: 1000, height: 700)
  set_off_for_the_ladybird(tab)
  Hand.mouse.press(tab, right_of_middle(tab, 0))
  Hand.mouse.slide(tab, right_of_middle(tab, 20))
  wait(blink + 50ms)
  Hand.mouse.slide(tab, right_of_middle(tab, 21))
  Hand.mouse.lift(tab)
  expect (place(tab), text_of(tab, "#caption")) == ("Pigeon, NE 37°, 0° down, 8°", "A ladybird.")

  set_off_for_the_ladybird(tab)
  wait(blink + 200ms)
  drag_right(tab, :mouse, 20)
  expect (place(tab), text_of(tab, "#caption")) == ("Pigeon, NE 37°, 0° down, 8°", "A ladybird.")
}

// All that sets the picture gliding.
type Glide = opening | jump | go_there | hint | zoom_in | zoom_out | wheel | click | arrow

// Goes back to the opening view, which has been kept as "Home", and begins a glide from there.
fn Glide.begin(self, tab: BrowserTab) {
  go_there(tab, "Home")
  wait(4s)
  match self {
    :opening => tab.reload()
    :jump => jump_into(tab, "dog")
    :go_there => {
      set_off_for_the_ladybird(tab)
      wait(blink)
      tab.store(:local, "album", none)
    }
    :hint => tab.press("h")
    :zoom_in => tab.press("+")
    :zoom_out => tab.press("-")
    :wheel => tab.scroll_by(css("#view"), 0, -300)
    :click => click_at(tab, 20, 30)
    :arrow => tab.press("left")
  }
}

test "however soon a drag comes, it ends where it would once the picture had settled" {
  set_time_limit(480s)
  (tab, hand) = (open_orchard(), each(Hand.all))
  _ = keep(tab, "Home")
  for glide in Glide.all {
    ends = [4s, 10ms, 200ms].map(delay => {
      glide.begin(tab)
      wait(delay)
      zoom = text_of(tab, "#span")
      drag_right(tab, hand, 60)
      expect (glide, delay, text_of(tab, "#span")) == (glide, delay, zoom)
      place(tab)
    })

    expect (glide, ends) == (glide, List.filled(3, ends[0]))
  }
}

test "only what's dragged after a jump has landed turns her, however little came before" {
  set_time_limit(240s)
  (tab, hand) = (open_orchard(), each(Hand.all))

  // Three pixels are too few to have told the drag from a click.
  for before in [0.0, 3.0, -50.0] {
    begin_jump(tab, "dog")
    hand.press(tab, right_of_middle(tab, 0))
    hand.slide(tab, right_of_middle(tab, before))
    wait(blink + 50ms)
    expect place(tab) == "Dog, E 80°, 4° down, 115°"

    // The picture is 364 pixels wide, so this is 19°.
    hand.slide(tab, right_of_middle(tab, before + 60.0))
    hand.lift(tab)
    expect (before, place(tab)) == (before, "Dog, NE 61°, 4° down, 115°")
    jump_into(tab, "pigeon")
  }
}
