import test_tabs { BrowserTab, css, role, wait }
import ../steps {
  click_at, full_album, is_painted, jump_into, keep, lists, none_of_them, open_orchard, store_album,
  store_snapshot, text_of, wait_for_paint,
}

with test_tabs

const no_room = "There are 24 snapshots already, which is the most. Delete one in the album first."

fn titles(tab: BrowserTab) -> List<Text> { tab.texts(css(".snapshot h3")) }

test "a snapshot outlasts a reload and a new album, and its lists follow the album" {
  set_time_limit(240s)
  tab = open_orchard()
  expect keep(tab, "  Barn ") == "Kept. It's in the album."
  expect text_of(tab, "#count") == "0/12"
  for key in ["h", "enter"] { tab.press(key) }

  wait(600ms)
  expect text_of(tab, "dialog h3") == "Windfall apples" and tab.is_visible("See all")
  tab.press("escape")
  jump_into(tab, "dog")
  wait(3s)
  for _ in 0..4 { tab.press("left") }

  wait(1s)
  click_at(tab, -42, 18)  // The owl.
  tab.reload()
  tab.press("a")
  expect text_of(tab, "#progress") == "2 of 12 found" and titles(tab) == ["Barn"]
  expect text_of(tab, ".snapshot header small")
    == "From the pigeon's place: N 8°, 9° down, 100° wide"
  expect lists(tab, ".snapshot")
    == ["Windfall apples", none_of_them, "A barn owl|1 not found yet", none_of_them]

  tab.click("Start a new album")
  tab.click("Empty it")
  expect text_of(tab, "#progress") == "0 of 12 found" and titles(tab) == ["Barn"]
  expect lists(tab, ".snapshot")
    == ["1 not found yet", none_of_them, "2 not found yet", none_of_them]
  expect tab.has_text(css("dialog"), "No discoveries yet.")
}

test "keeping the same view offers its title and only retitles it, even after zooming in and out" {
  set_time_limit(120s)
  tab = open_orchard()
  _ = keep(tab, "Barn")
  tab.press("+")
  tab.press("c")
  expect tab.value("Title") == ""
  tab.click("Keep")
  expect tab.value("Title") == "Untitled"
  tab.type("Title", "  ")
  tab.press("enter")
  expect tab.value("Title") == "Untitled"
  for key in ["escape", "-", "c"] { tab.press(key) }

  expect tab.value("Title") == "Barn"
  tab.press("escape")
  expect keep(tab, "Red barn") == "This view was already kept, and now has this title."
  tab.press("a")
  expect titles(tab) == ["Untitled", "Red barn"]
}

test "a title that's too long is refused, and so is one that the browser can't save" {
  set_time_limit(120s)
  tab = open_orchard()
  expect keep(tab, "x".repeat(41)) == "A title can have 40 characters at most."
  tab.set_storage_full(true)
  expect keep(tab, "Barn")
    == "The browser couldn't save that. Its storage may be full or turned off."
  tab.press("a")
  expect titles(tab) == [] and tab.has_text(css("dialog"), "Nothing here yet.")
  tab.press("escape")

  tab.set_storage_full(false)
  _ = keep(tab, " {"W".repeat(40)} ")
  tab.press("a")
  expect titles(tab) == ["W".repeat(40)] and not tab.overflows_horizontally(css("dialog"))
}

test "a snapshot's buttons stay in one row on any phone, beside a long title or below it" {
  set_time_limit(120s)
  tab = open_orchard()
  _ = keep(tab, "A rather long title that fills the space")
  tab.press("a")
  for width in [320, 360, 390, 430, 568] {
    tab.resize(width, 480)
    first = tab.bounding_box(css(".snapshot button:first-of-type"))
    last = tab.bounding_box(css(".snapshot button:last-of-type"))
    expect (width, first.y) == (width, last.y)
    expect not tab.overflows_horizontally(css("dialog"))
  }
}

test "two tabs share their snapshots and discoveries, and a bad snapshot is left out alone" {
  set_time_limit(240s)
  (first, second) = (open_orchard(), open_orchard())
  _ = keep(first, "Barn")
  first.press("a")
  second.press("+")
  wait(1s)
  click_at(second, 3.8, -7.8)  // The ball.
  wait(600ms)
  second.press("escape")
  _ = keep(second, "Ball")
  second.press("a")
  for tab in [first, second] {
    expect text_of(tab, "dialog h3") == "A blue ball|Ball|Barn" and tab.count(css("#left-out")) == 0
  }

  for key in first.stored_keys(:local) {
    text = try first.stored(:local, key)
    first.store(
      :local,
      key,
      if text.contains("Barn") {
        text.replace("pigeon", "snail").replace("100000", "320000")
      } else {
        text
      },
    )
  }

  first.reload()
  first.press("a")
  expect text_of(first, "dialog h3") == "A blue ball|Ball"
  expect text_of(first, "#left-out") == "1 snapshot couldn't be read."
}

test "a tab that has missed the others' snapshots loses none of them, and keeps to the limit" {
  set_time_limit(120s)
  tab = open_orchard()
  for number in 1..=23 { store_snapshot(tab, number, is_heard: false) }

  _ = keep(tab, "Mine")
  expect tab.stored_keys(:local).size == 24
  tab.store(:local, "snapshot/1", none)
  store_snapshot(tab, 30, is_heard: false)
  tab.press("+")
  expect keep(tab, "One too many") == no_room
  tab.press("a")
  expect titles(tab)[..3] == ["View 30", "Mine", "View 23"] and titles(tab).size == 24
}

test "the snapshot that's on screen is painted first, from its own place, and then the rest" {
  set_time_limit(240s)
  tab = open_orchard()
  jump_into(tab, "dog")
  for number in 0..3 { store_snapshot(tab, number) }

  tab.press("a")
  tab.scroll_by(css("dialog"), 0, 100_000)
  wait_for_paint(tab, ".snapshot:nth-of-type(3)")
  expect not is_painted(tab, ".snapshot:nth-of-type(1)")
  expect not is_painted(tab, ".snapshot:nth-of-type(2)")
  wait(4s)
  expect is_painted(tab, ".snapshot:nth-of-type(1)") and is_painted(tab, ".snapshot:nth-of-type(2)")

  // The oldest faces north, so the barn is 4.5° right of the middle and 6° above it.
  canvas = css(".snapshot:nth-of-type(3) .plate-pigeon")
  width = tab.bounding_box(canvas).width
  barn = tab.color_at(canvas, width * 0.545, width * (1.0 / 3.0 - 0.06))
  expect barn.r > 2 * barn.g
}

test "there's room for 24, retitling takes none, and deleting asks first and makes room" {
  set_time_limit(240s)
  tab = open_orchard()
  for number in 1..=24 {
    expect keep(tab, if number == 1 { "   " } else { "View {number}" })
      == "Kept. It's in the album."
    tab.press("right")
  }

  expect keep(tab, "View 25") == no_room
  newer = List.filled_by(23, i => "View {24 - i}")
  tab.press("a")
  expect titles(tab) == newer + ["Untitled"] and text_of(tab, "#kept") == "24 of 24 kept"

  // This title has markup, and every shortcut that's a character.
  typed = "<b>a hatch</b> + c"
  tab.reload()
  _ = keep(tab, typed)
  expect tab.count(css("dialog")) == 0
  expect text_of(tab, "#direction") == "N 8°, 9° down" and text_of(tab, "#span") == "100°"
  tab.press("a")
  expect titles(tab) == newer + [typed]

  tab.click("Delete View 24")
  tab.click("Cancel")
  expect titles(tab) == newer + [typed] and tab.count(css(".snapshot .alert")) == 0
  tab.click("Delete View 24")
  tab.click("Delete it")
  expect titles(tab) == newer[1..] + [typed]
  tab.press("escape")
  for _ in 0..24 { tab.press("right") }

  expect keep(tab, "View 25") == "Kept. It's in the album."
}

test "retitling changes one title and nothing else, unless it's refused or canceled" {
  set_time_limit(120s)
  tab = open_orchard()
  for number in 1..=2 { store_snapshot(tab, number) }

  tab.press("a")
  tab.click("Retitle View 1")
  expect tab.value("Title") == "View 1" and tab.is_focused("Title")
  tab.type("Title", "x".repeat(41))
  tab.press("enter")
  expect tab.is_visible("A title can have 40 characters at most.")
  tab.press("escape")
  expect titles(tab) == ["View 2", "View 1"]

  tab.click("Retitle View 1")
  tab.type("Title", " A much longer title ")
  tab.set_storage_full(true)
  tab.click("Save")
  expect tab.has_text(css("form"), "The browser couldn't save that.")
  expect titles(tab) == ["View 2", "View 1"]
  tab.set_storage_full(false)
  tab.click("Save")
  expect tab.count(css("dialog")) == 1
  tab.reload()
  tab.press("a")
  expect titles(tab) == ["View 2", "A much longer title"]
}

test "while one tab asks about a snapshot, another's changes are neither lost nor undone" {
  set_time_limit(120s)
  tab = open_orchard()
  store_album(tab, [(:ball, :pigeon)])
  for number in 1..=3 { store_snapshot(tab, number) }

  tab.press("a")
  tab.click("Delete View 2")
  store_snapshot(tab, 4)
  store_snapshot(tab, 5, is_heard: false)
  tab.click("Delete it")
  expect titles(tab) == ["View 5", "View 4", "View 3", "View 1"]

  tab.click("Retitle View 3")
  tab.store(:local, "snapshot/3", none, is_heard: false)
  tab.click("Save")
  expect text_of(tab, "dialog h3") == "A blue ball|View 5|View 4|View 1"
  expect tab.stored_keys(:local) == ["album", "snapshot/1", "snapshot/4", "snapshot/5"]
}

test "no shortcut works behind the album once its last snapshot is deleted" {
  set_time_limit(120s)
  tab = open_orchard()
  store_snapshot(tab, 1)
  tab.press("a")
  tab.click("Delete View 1")
  tab.click("Delete it")
  for key in ["c", "+", "left"] { tab.press(key) }

  expect tab.has_text(css("dialog"), "Nothing here yet.")
  expect text_of(tab, "#direction") == "N 8°, 9° down" and text_of(tab, "#span") == "100°"
}

test "the album has a Snapshots button only when it's open whole, and has some" {
  set_time_limit(120s)
  tab = open_orchard()
  store_album(tab, [(:ball, :pigeon)])
  tab.press("a")
  expect text_of(tab, ".top button") == "Keep looking"
  tab.store(:local, "snapshot/bad", "unreadable")
  expect text_of(tab, ".top button") == "Keep looking"
  store_snapshot(tab, 1)
  expect text_of(tab, ".top button") == "Snapshots|Keep looking"
  tab.press("escape")
  tab.click("A blue ball")
  expect text_of(tab, ".top button") == "See all|Keep looking"
}

test "Snapshots brings their heading to just below the top bar, from above or below" {
  set_time_limit(240s)
  tab = open_orchard()
  tab.store(:local, "album", full_album)
  for number in 1..=3 { store_snapshot(tab, number) }

  tab.press("a")
  for width in [320, 390, 900] {
    tab.resize(width, 480)
    for far in [-100_000.0, 100_000.0] {
      tab.scroll_by(css("dialog"), 0, far)
      tab.click(role(:button, "Snapshots"))
      (bar, heading) = (tab.bounding_box(css(".top")), tab.bounding_box(css("#snapshots h2")))
      expect 0.0 <= heading.y - (bar.y + bar.height) < 60.0
      expect not tab.overflows_horizontally(css("dialog"))
    }
  }

  tab.press("tab")
  expect tab.is_focused(css(".snapshot:first-of-type button:first-of-type"))
}
