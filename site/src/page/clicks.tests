import test_tabs { BrowserTab, css, wait }
import ../steps { Hand, Spot, all_saved, keep, middle_of, open_orchard, place, text_of }

with test_tabs

fn double_click(tab: BrowserTab, spot: Spot, gap: Duration = 150ms) {
  Hand.mouse.click(tab, spot)
  wait(gap)
  Hand.mouse.click(tab, spot)
  wait(1s)
}

// Where she is, how full the album is, and how many dialogs are open.
fn state(tab: BrowserTab) -> (Text, Text, Int) {
  (place(tab), text_of(tab, "#count"), tab.count(css("dialog")))
}

fn turn(tab: BrowserTab, lefts: Int, downs: Int) {
  for _ in 0..lefts { tab.press("left") }

  for _ in 0..downs { tab.press("down") }

  wait(1s)
}

test "a double click on Close doesn't discover the windfalls or jump into the dog behind it" {
  set_time_limit(240s)
  (lefts, downs, direction) = each((15, 8, "NW 293°, 49° down"), (9, 7, "NW 323°, 44° down"))
  tab = open_orchard(width: 820, height: 1100)
  turn(tab, lefts, downs)
  tab.press("c")
  double_click(tab, middle_of(tab, "Close"))
  expect state(tab) == ("Pigeon, {direction}, 100°", "0/12", 0)
}

test "a double click on Keep looking doesn't jump into the dog behind it" {
  set_time_limit(240s)
  tab = open_orchard(width: 1920, height: 1080)
  turn(tab, 8, 4)
  tab.press("a")
  double_click(tab, middle_of(tab, "Keep looking"))
  expect state(tab) == ("Pigeon, NW 328°, 29° down, 100°", "0/12", 0)
}

test "a double click outside a comparison only closes it, and a later click there turns" {
  set_time_limit(240s)
  (tab, outside) = (open_orchard(width: 1280, height: 800), Spot { x: 50, y: 400 })
  tab.press("c")
  double_click(tab, outside)
  expect state(tab) == ("Pigeon, N 8°, 9° down, 100°", "0/12", 0)
  Hand.mouse.click(tab, outside)
  expect place(tab) == "Pigeon, NW 321°, 11° down, 100°"
}

// The buttons that open a dialog, and the one that closes it. With none, it's a click outside.
const closings: List<(List<Text>, Text?)> = [
  (["Compare"], "Close"),
  (["Compare"], none),
  (["Open the album"], "Keep looking"),
  (["Open the album"], none),
  (["Open the album"], "Go there: Barn"),
  (["Open the album", "Retitle Barn"], "Save"),
  (["Open the album", "Retitle Barn"], "Cancel"),
  (["Open the album", "Retitle Barn"], none),
  (["Open the album", "Start a new album"], "Cancel"),
  (["Open the album", "Start a new album"], "Empty it"),
  (["Open the album", "Delete Barn"], "Cancel"),
  (["Open the album", "Delete Barn"], "Delete it"),
]

// A stray click shows in at least one of these, since even one on nothing moves the focus.
fn everything(tab: BrowserTab) -> (Text, List<(Text, Text?)>, Text) {
  (tab.screen(), all_saved(tab), text_of(tab, ":focus"))
}

test "however a click or a tap closes a dialog, a second on that spot changes nothing" {
  set_time_limit(240s)
  (tab, hand) = (open_orchard(), each(Hand.all))
  _ = keep(tab, "Barn")
  tab.store(:local, "album", `{"entries":[{"find":"ball","finder":"pigeon"}]}`)
  for (openers, closer) in closings {
    for label in openers { tab.click(label) }

    var spot = Spot { x: 4, y: 240 }
    if closer is some(label) {
      tab.focus(label)
      spot = middle_of(tab, label)
    }

    hand.click(tab, spot)
    expect tab.count(css("dialog")) == openers.size - 1
    closed = everything(tab)
    wait(480ms)
    hand.click(tab, spot)
    wait(100ms)
    expect (openers, closer, everything(tab)) == (openers, closer, closed)
    tab.press("escape")
  }
}
