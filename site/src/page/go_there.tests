import test_tabs { BrowserTab, css, role, wait }
import ../steps {
  all_saved, click_at, clues, full_album, go_there, host, jump_into, keep, keep_looking,
  open_orchard, place, store_snapshot, text_of,
}

with test_tabs

test "Go there ends at the view that was kept, so keeping it again only retitles it" {
  set_time_limit(120s)
  tab = open_orchard()
  for key in ["+", "right", "right", "right", "right"] { tab.press(key) }

  _ = keep(tab, "Woodpile")
  tab.reload()
  go_there(tab, "Woodpile")
  expect tab.count(css("dialog")) == 0 and tab.is_focused(css("#view"))
  expect place(tab) == "Pigeon, N 21°, 9° down, 67°"
  tab.press("c")
  expect tab.value("Title") == "Woodpile"
  tab.click("Keep")
  for key in ["escape", "a"] { tab.press(key) }

  expect text_of(tab, "#kept") == "1 of 24 kept"
}

test "Go there by Enter discovers nothing, even if it's held, until Enter is pressed again" {
  set_time_limit(120s)
  tab = open_orchard()
  tab.press("h")
  _ = keep(tab, "Red")
  tab.reload()
  tab.click("Open the album")
  tab.focus("Go there: Red")
  tab.key_down("enter")
  wait(500ms)
  tab.key_repeat("enter")
  tab.key_up("enter")
  wait(1s)
  expect place(tab) == "Pigeon, NW 334°, 24° down, 33°" and text_of(tab, "#count") == "0/12"
  expect clues(tab) == ("You've spotted something.", "Add to album", 1)
  tab.press("enter")
  expect text_of(tab, "#count") == "1/12"
}

test "going to a view of the dog only offers the jump, and clears an earlier refusal" {
  set_time_limit(120s)
  tab = open_orchard()
  tab.click("Look for the dog")
  _ = keep(tab, "Dog")
  tab.reload()
  for _ in 0..2 {
    go_there(tab, "Dog")
    wait(1s)
    expect place(tab) == "Pigeon, N 4°, 22° down, 78°"
    expect clues(tab) == ("You can make out the dog.", "Borrow its eyes", 1)
    tab.click("Look for the bee")
  }
}

test "Go there changes nothing that's saved" {
  set_time_limit(120s)
  tab = open_orchard()
  jump_into(tab, "snail")
  tab.press("+")
  _ = keep(tab, "Low")
  for key in ["-", "left", "left", "up"] { tab.press(key) }

  before = all_saved(tab)
  go_there(tab, "Low")
  wait(1s)
  expect place(tab) == "Snail, NE 56°, 3° up, 93°"
  expect all_saved(tab) == before and before.size == 1
}

test "the pigeon gets to the bee's view by way of the dog, which is seen to make out the bee" {
  set_time_limit(120s)
  tab = open_orchard()
  store_snapshot(tab, 9, from: :bee, degrees_up: 30)
  before = all_saved(tab)
  go_there(tab, "View 9")
  expect host(tab) == "Pigeon" and text_of(tab, "#caption") == "You can make out the dog."
  wait(800ms)
  expect host(tab) == "Dog" and text_of(tab, "#caption") == "You can make out the bee."
  wait(1s)
  expect place(tab) == "Bee, E 90°, 30° up, 100°" and tab.is_focused(css("#view"))
  expect all_saved(tab) == before
}

test "nothing that she does between two jumps discovers, compares or changes where she ends" {
  set_time_limit(120s)
  tab = open_orchard()
  store_snapshot(tab, 9, from: :bee, degrees_up: 30)
  go_there(tab, "View 9")
  wait(600ms)
  for key in ["h", "enter", "c"] { tab.press(key) }

  expect host(tab) == "Dog" and text_of(tab, "#caption") == "You've spotted something."
  wait(700ms)
  for key in ["left", "+"] { tab.press(key) }

  wait(1s)
  expect place(tab) == "Bee, E 90°, 30° up, 100°"
  expect text_of(tab, "#count") == "0/12" and tab.count(css("dialog")) == 0
}

test "Go there takes over from a jump, or from another Go there at any point on the way" {
  set_time_limit(240s)
  tab = open_orchard()
  store_snapshot(tab, 9, from: :bee, degrees_up: 30)
  store_snapshot(tab, 18, from: :pigeon, degrees_up: 30)
  tab.click("Look for the dog")
  tab.press("enter")
  go_there(tab, "View 18")
  wait(1s)
  expect place(tab) == "Pigeon, S 180°, 30° up, 100°"

  // These fall in the first blink, between the two, and in the second.
  for delay in [200ms, 800ms, 1400ms] {
    go_there(tab, "View 9")
    wait(delay)
    go_there(tab, "View 18")
    wait(2500ms)
    expect (delay, place(tab)) == (delay, "Pigeon, S 180°, 30° up, 100°")
  }
}

test "Go there centers a discovery, which is outlined and named, and the album stays closed" {
  set_time_limit(120s)
  tab = open_orchard()
  click_at(tab, 29.5, 8.9)
  for label in ["Look closer", "Add to album"] { tab.click(label) }

  wait(600ms)
  keep_looking(tab)
  for key in ["-", "up"] {
    for _ in 0..10 { tab.press(key) }
  }

  expect place(tab) == "Pigeon, NE 37°, 70° up, 320°"
  go_there(tab, "A ladybird")
  wait(1s)
  expect place(tab) == "Pigeon, NE 37°, 0° down, 8°"
  expect clues(tab) == ("A ladybird.", "See it in the album", 1)
  expect tab.count(css("dialog")) == 0 and text_of(tab, "#count") == "1/12"

  // It's the same from an album that's open at the one discovery.
  for label in ["See it in the album", "Go there: A ladybird"] { tab.click(label) }

  expect tab.count(css("dialog")) == 0 and tab.is_focused(css("#view"))
}

test "Go there on the ball ends in the dog that found it, though the pigeon can make it out" {
  set_time_limit(120s)
  tab = open_orchard()
  jump_into(tab, "dog")
  wait(3s)
  click_at(tab, -40, 10)
  wait(1s)
  click_at(tab, -19, -21)
  tab.reload()
  tab.click("Look for the dog")
  before = all_saved(tab)
  go_there(tab, "A blue ball")
  wait(500ms)
  expect place(tab) == "Dog, N 21°, 15° down, 46°" and tab.is_focused(css("#view"))
  expect clues(tab) == ("A blue ball.", "See it in the album", 1) and all_saved(tab) == before
}

fn is_on_screen(tab: BrowserTab, target: Str, top: F64 = -1.0) -> Bool {
  box = tab.bounding_box(target)
  box.x >= 0.0 and box.x + box.width <= 390.0 and box.y > top and box.y + box.height < 801.0
}

test "on a phone with everything full, she skips to a snapshot, and goes to the whole picture" {
  set_time_limit(240s)
  title = "A rather long title that fills the space"
  tab = open_orchard()
  tab.resize(390, 800)
  tab.store(:local, "album", full_album)
  for number in 1..=23 { store_snapshot(tab, number, from: :dog, degrees_up: 30) }

  _ = keep(tab, title)
  tab.scroll_by(css("aside"), 0, 100_000)
  expect not is_on_screen(tab, css("#view"))
  tab.press("a")
  expect text_of(tab, "#kept") == "24 of 24 kept"
  tab.click(role(:button, "Snapshots"))
  bar = tab.bounding_box(css(".top"))
  expect is_on_screen(tab, css("h3", text: title), top: bar.y + bar.height)
  row = tab.bounding_box("Go there: {title}").y
  for button in ["Go there: {title}", "Retitle {title}", "Delete {title}"] {
    expect is_on_screen(tab, button) and tab.bounding_box(button).y == row
  }

  expect not tab.overflows_horizontally(css("dialog"))
  expect not tab.overflows_horizontally(css("html"))
  tab.click("Go there: {title}")
  expect is_on_screen(tab, css("#view")) and tab.is_focused(css("#view"))
}

test "the picture ends on screen and focused after two jumps, from an album that the notes opened" {
  set_time_limit(240s)
  tab = open_orchard()
  tab.resize(390, 800)
  tab.store(:local, "album", full_album)
  tab.click("A blue ball")
  expect not is_on_screen(tab, css("#view"))
  for label in ["See all", "Go there: A crab spider"] { tab.click(label) }

  wait(1800ms)
  expect place(tab) == "Bee, E 104°, 17° down, 117°"
  expect is_on_screen(tab, css("#view")) and tab.is_focused(css("#view"))
}

test "she still arrives if the album is opened on the way, and another tab deletes the snapshot" {
  set_time_limit(120s)
  tab = open_orchard()
  store_snapshot(tab, 9, from: :bee, degrees_up: 30)
  go_there(tab, "View 9")
  tab.press("a")
  tab.store(:local, "snapshot/9", none)
  wait(1800ms)
  tab.click("Keep looking")
  expect place(tab) == "Bee, E 90°, 30° up, 100°" and all_saved(tab) == []
}
