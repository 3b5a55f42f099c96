import test_tabs { BrowserTab, css, wait }
import ../steps {
  Discovery, Hand, Spot, all_saved, double_click, keep, middle_of, open_orchard, place, spot_at,
  state, store_album, text_of,
}

with test_tabs

fn turn(tab: BrowserTab, lefts: Int, downs: Int) {
  for _ in 0..lefts { tab.press("left") }

  for _ in 0..downs { tab.press("down") }

  wait(1s)
}

test "a double click on Close doesn't discover the windfalls or jump into the dog behind it" {
  set_time_limit(240s)
  (lefts, downs, direction) = each((15, 8, "NW 293°, 49° down"), (9, 7, "NW 323°, 44° down"))
  tab = open_orchard(width: 820, height: 1100)
  turn(tab, lefts, downs)
  tab.press("c")
  double_click(tab, middle_of(tab, "Close"))
  expect state(tab) == ("Pigeon, {direction}, 100°", "0/12", 0)
}

test "a double click on Keep looking doesn't jump into the dog behind it" {
  set_time_limit(240s)
  tab = open_orchard(width: 1920, height: 1080)
  turn(tab, 8, 4)
  tab.press("a")
  double_click(tab, middle_of(tab, "Keep looking"))
  expect state(tab) == ("Pigeon, NW 328°, 29° down, 100°", "0/12", 0)
}

test "a double click outside a comparison only closes it, and a later click there turns" {
  set_time_limit(240s)
  (tab, outside) = (open_orchard(width: 1280, height: 800), Spot { x: 50, y: 400 })
  tab.press("c")
  double_click(tab, outside)
  expect state(tab) == ("Pigeon, N 8°, 9° down, 100°", "0/12", 0)
  Hand.mouse.click(tab, outside)
  expect place(tab) == "Pigeon, NW 321°, 11° down, 100°"
}

// The buttons that open a dialog, and the one that closes it. With none, it's a click outside.
const closings: List<(List<Text>, Text?)> = [
  (["Compare"], "Close"),
  (["Compare"], none),
  (["Open the album"], "Keep looking"),
  (["Open the album"], none),
  (["Open the album"], "Go there: Barn"),
  (["Open the album", "Retitle Barn"], "Save"),
  (["Open the album", "Retitle Barn"], "Cancel"),
  (["Open the album", "Retitle Barn"], none),
  (["Open the album", "Start a new album"], "Cancel"),
  (["Open the album", "Start a new album"], "Empty it"),
  (["Open the album", "Delete Barn"], "Cancel"),
  (["Open the album", "Delete Barn"], "Delete it"),
]

// A stray click shows in at least one of these, since even one on nothing moves the focus.
fn everything(tab: BrowserTab) -> (Text, List<(Text, Text?)>, Text) {
  (tab.screen(), all_saved(tab), text_of(tab, ":focus"))
}

test "however a click or a tap closes a dialog, a second on that spot changes nothing" {
  set_time_limit(240s)

  // The window is wide, since the browser takes a tap that's just outside a dialog to be on it.
  (tab, hand) = (open_orchard(width: 1200, height: 360), each(Hand.all))
  _ = keep(tab, "Barn")
  store_album(tab, [(:ball, :pigeon)])
  for (openers, closer) in closings {
    for label in openers { tab.click(label) }

    var spot = Spot { x: 20, y: 200 }
    if closer is some(label) {
      tab.focus(label)
      spot = middle_of(tab, label)
    }

    hand.click(tab, spot)
    expect (openers, closer, tab.count(css("dialog"))) == (openers, closer, openers.size - 1)
    closed = everything(tab)
    wait(480ms)
    hand.click(tab, spot)
    wait(100ms)
    expect (openers, closer, everything(tab)) == (openers, closer, closed)
    tab.press("escape")
  }
}

// In a window 900 wide, this is outside a comparison, and has the picture behind it.
const at_the_edge = Spot { x: 20, y: 200 }

fn close_comparison(tab: BrowserTab, hand: Hand) {
  tab.press("c")
  hand.click(tab, at_the_edge)
  expect tab.count(css("dialog")) == 0
}

test "a second press that's held past the half second, and slips, still does nothing" {
  set_time_limit(120s)
  tab = open_orchard(width: 900, height: 300)
  close_comparison(tab, :mouse)
  wait(400ms)
  Hand.mouse.press(tab, at_the_edge)
  wait(300ms)
  Hand.mouse.slide(tab, Spot { ..at_the_edge, x: 30 })
  Hand.mouse.lift(tab)
  expect place(tab) == "Pigeon, N 8°, 9° down, 100°"
}

test "the keys work at once after a click closes a dialog, and a click at once after a key does" {
  set_time_limit(120s)
  tab = open_orchard(width: 900, height: 300)
  close_comparison(tab, :mouse)
  Hand.mouse.click(tab, at_the_edge)
  tab.press("left")
  tab.press_in("Zoom in", "enter")
  expect place(tab) == "Pigeon, N 3°, 9° down, 67°"

  // The ignored click doesn't take the next one with it.
  tab.press("c")
  tab.click("Close")
  expect tab.count(css("dialog")) == 0

  tab.press("c")
  title = middle_of(tab, "Title")
  Hand.mouse.click(tab, title)
  tab.press("escape")
  Hand.mouse.click(tab, title)
  expect place(tab) != "Pigeon, N 3°, 9° down, 67°"
}

test "a double click on the grass zooms at 420 ms, and at 700 ms it's two clicks" {
  set_time_limit(240s)
  (gap, ending, count, dialogs) = each(
    (420ms, "Pigeon, N 351°, 17° down, 67°", "0/12", 0),
    (700ms, "Pigeon, NW 334°, 24° down, 100°", "1/12", 1),
  )
  tab = open_orchard(width: 1280, height: 800)
  double_click(tab, Spot { x: 323, y: 452 }, gap: gap)
  expect state(tab) == (ending, count, dialogs)
}

test "the picture and the dialogs agree on what a double click is: one spot, within half a second" {
  set_time_limit(480s)
  (tab, hand) = (open_orchard(width: 900, height: 300), each(Hand.all))
  for (gap, right, up, is_double) in [
    (360ms, 0.0, 0.0, true),
    (490ms, 0.0, 0.0, true),
    (510ms, 0.0, 0.0, false),
    (490ms, 20.0, 20.0, true),
    (0ms, 0.0, 20.0, true),
    (0ms, 28.0, 0.0, false),
    (0ms, 0.0, 28.0, false),
  ] {
    // Only a double click zooms. She looks at the sky, which has nothing to find on this side.
    tab.reload()
    for _ in 0..6 { tab.press("up") }

    second = Spot { x: at_the_edge.x + right, y: at_the_edge.y - up }
    wait(2s)
    hand.click(tab, at_the_edge)
    wait(gap)
    hand.click(tab, second)
    zooms = text_of(tab, "#span") == "67°"

    wait(600ms)
    before = place(tab)
    close_comparison(tab, hand)
    wait(gap)
    hand.click(tab, second)
    is_ignored = place(tab) == before
    expect (gap, right, up, zooms, is_ignored) == (gap, right, up, is_double, is_double)
  }
}

test "a double click zooms in on something that's already in the album" {
  set_time_limit(120s)
  tab = open_orchard()
  store_album(tab, [(:windfalls, :pigeon)])
  double_click(tab, spot_at(tab, -34, -15), gap: 0ms)
  expect text_of(tab, "#caption") == "Windfall apples." and text_of(tab, "#span") == "67°"
}

test "a double click does exactly one thing: it jumps or discovers if it can, and otherwise zooms" {
  set_time_limit(240s)
  tab = open_orchard()
  known: List<Discovery> = [(:windfalls, :pigeon)]
  for (thing, album, right, up, ending, dialogs) in [
    ("the sky", known, 15.0, 30.0, "Pigeon, NE 23°, 21° up, 67°", 0),
    ("the owl, which is too faint", known, 4.0, 13.4, "Pigeon, N 12°, 4° up, 67°", 0),
    ("the ladybird, which is a speck", known, 29.4, 8.9, "Pigeon, NE 37°, 0° down, 67°", 0),
    ("the windfalls, which are known", known, -34.0, -15.0, "Pigeon, NW 334°, 24° down, 67°", 0),
    ("the dog", known, -4.0, -13.0, "Dog, E 80°, 4° down, 115°", 0),
    ("the windfalls, which are new", [], -34.0, -15.0, "Pigeon, NW 334°, 24° down, 100°", 1),
  ] {
    store_album(tab, album)
    tab.reload()
    wait(3s)
    double_click(tab, spot_at(tab, right, up), gap: 0ms)
    expect (thing, state(tab)) == (thing, (ending, "1/12", dialogs))
  }
}

test "the second click of a double click on Go there doesn't fall on the picture behind it" {
  set_time_limit(120s)
  tab = open_orchard()
  store_album(tab, [(:ball, :pigeon)])
  tab.click("Open the album")
  button = tab.bounding_box("Go there: A blue ball")
  corner = Spot { x: button.x + 5.0, y: button.y + 30.0 }
  double_click(tab, corner)
  expect place(tab) == "Pigeon, N 12°, 17° down, 18°" and tab.is_focused(css("#view"))

  // A later click there is her own.
  Hand.mouse.click(tab, corner)
  expect text_of(tab, "#direction") != "N 12°, 17° down"
}

test "a right click on the dog does nothing" {
  set_time_limit(120s)
  tab = open_orchard(width: 1280, height: 800)
  Hand.mouse.slide(tab, Spot { x: 446, y: 503, on: css("#view") })
  tab.right_click(css("#view"))
  wait(1s)
  expect place(tab) == "Pigeon, N 8°, 9° down, 100°"
}
