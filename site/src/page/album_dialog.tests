import test_tabs { BrowserTab, TestColor, css, wait }
import ../steps {
  Discovery, album_text, click_at, full_album, host, is_painted, jump_into, keep_looking,
  open_orchard, store_album, text_of, wait_for_paint,
}

with test_tabs

// The color at a point of one animal's picture, where both `x` and `y` go from 0 to 1.
fn portrait_color(tab: BrowserTab, animal: Str, x: F64, y: F64) -> TestColor {
  canvas = css(".portrait-{animal}")
  box = tab.bounding_box(canvas)
  tab.color_at(canvas, box.width * x, box.height * y)
}

test "an empty album says how to fill it" {
  set_time_limit(120s)
  tab = open_orchard()
  tab.press("a")
  expect tab.has_text(css("dialog"), "Nothing here yet.")
  expect text_of(tab, "#progress") == "0 of 12 found"
  tab.press("escape")
  expect tab.count(css("dialog")) == 0
}

test "the pigeon finds the windfalls, and the album shows that the dog would lose them" {
  set_time_limit(120s)
  tab = open_orchard()
  click_at(tab, -34, -15)
  wait(2s)
  expect text_of(tab, "dialog h3") == "Windfall apples"
  expect text_of(tab, "figcaption b") == "Pigeon|Bee|Dog|Snail"
  expect text_of(tab, ".verdict") == "Makes it out|Too small|Too faint|Too small"

  (to_pigeon, to_dog) =
    (portrait_color(tab, "pigeon", 0.5, 0.5), portrait_color(tab, "dog", 0.5, 0.5))
  grass_to_dog = portrait_color(tab, "dog", 0.8, 0.8)
  expect to_pigeon.r > 2 * to_pigeon.g
  expect (to_dog.r - grass_to_dog.r).abs() < 40 and (to_dog.g - grass_to_dog.g).abs() < 40

  // Looking again doesn't add it twice, and a reload doesn't lose it.
  tab.click("Keep looking")
  click_at(tab, 0, 0)
  expect text_of(tab, "#caption") == "Windfall apples."
  tab.click("See it in the album")
  expect text_of(tab, "#progress") == "1 of 12 found"
  tab.reload()
  expect text_of(tab, "#count") == "1/12"
}

test "only the bee's picture of the primrose has a bullseye" {
  set_time_limit(120s)
  tab = open_orchard()
  jump_into(tab, "dog")
  jump_into(tab, "bee")
  wait(3s)
  click_at(tab, 19, -17)
  wait(2s)
  expect text_of(tab, "dialog h3") == "The primrose's bullseye"
  expect text_of(tab, ".verdict") == "Too faint|Makes it out|Too faint|Too faint"

  // One point is inside the mark, and the other is on the tip of the same petal.
  marked = ["pigeon", "bee", "dog", "snail"].filter(animal => {
    (inner, tip) = (portrait_color(tab, animal, 0.5, 0.36), portrait_color(tab, animal, 0.5, 0.21))
    (inner.r - tip.r).abs() + (inner.b - tip.b).abs() > 60
  })

  expect marked == ["bee"]

  // The others see the same flower from the bee's place, as a plain yellow.
  for animal in ["pigeon", "dog"] {
    petal = portrait_color(tab, animal, 0.5, 0.36)
    expect petal.r > 200 and petal.g > 170 and petal.b < 110
  }
}

test "what the pigeon can't make out isn't discovered, or named" {
  set_time_limit(120s)
  tab = open_orchard()
  click_at(tab, 4, 13.4)  // The owl's loft.
  tab.press("enter")
  wait(2s)
  expect text_of(tab, "#caption")
    == "Something is here, but to a pigeon it is too faint to make out."
  expect text_of(tab, "#count") == "0/12" and tab.count(css("dialog")) == 0
}

test "a discovery made in another tab is kept along with this one's" {
  set_time_limit(120s)
  tab = open_orchard()
  store_album(tab, [(:toad, :snail)], is_heard: false)
  click_at(tab, -34, -15)
  wait(1s)
  tab.click("See all")
  expect text_of(tab, "dialog h3") == "Windfall apples|A toad"
}

test "a saved album that breaks the rules isn't shown, and a new one can be begun" {
  set_time_limit(120s)
  tab = open_orchard()
  store_album(tab, [(:toad, :snail)])
  expect text_of(tab, "#count") == "1/12"
  store_album(tab, [(:toad, :pigeon)])
  tab.reload()
  wait(3s)
  expect text_of(tab, "#count") == "0/12"
  click_at(tab, -34, -15)
  expect tab.stored(:local, "album") == album_text([(:windfalls, :pigeon)])
}

test "a full album that an earlier version saved opens whole" {
  set_time_limit(120s)
  tab = open_orchard()
  tab.store(:local, "album", full_album)
  tab.reload()
  tab.press("a")
  expect text_of(tab, "#progress") == "12 of 12 found" and tab.count(css("article")) == 12
}

test "the album paints the pictures that are on screen first, and then the rest" {
  set_time_limit(120s)
  tab = open_orchard()
  tab.store(:local, "album", full_album)
  tab.press("a")
  tab.focus("Start a new album")
  wait_for_paint(tab, "article:nth-of-type(12)")
  expect not is_painted(tab, "article:nth-of-type(9)")
  wait(1s)
  expect is_painted(tab, "article:nth-of-type(9)")
}

test "a discovery is credited to the animal that she's in, and nothing is saved before it" {
  set_time_limit(120s)
  tab = open_orchard()
  jump_into(tab, "dog")
  wait(3s)

  // The pigeon would make out the ball too. It's at 21° and 15° down, and she's facing 80°.
  click_at(tab, -40, 10)
  wait(1s)
  expect tab.stored(:local, "album") is none
  click_at(tab, -19, -21)
  wait(1s)
  expect tab.stored(:local, "album") == album_text([(:ball, :dog)])
  expect text_of(tab, "dialog small") == "Found by the dog, and seen here from where it was"
}

test "a discovery is still shown when the browser has no room to save it" {
  set_time_limit(120s)
  tab = open_orchard()
  tab.set_storage_full(true)
  click_at(tab, -34, -15)
  wait(1s)
  expect text_of(tab, "dialog h3") == "Windfall apples"
}

test "the hints lead through all four animals to a full album, by keyboard alone" {
  set_time_limit(240s)
  tab = open_orchard()
  var story = List<Text>()
  for _ in 0..15 {
    tab.press("h")
    tab.press("enter")
    wait(550ms)
    if tab.count(css("dialog")) == 0 {
      story.push(host(tab))
    } else {
      story.push(text_of(tab, "dialog h3"))
      tab.press("enter")
    }
  }

  expect story == [
    "Windfall apples", "A ladybird", "A buzzard", "A blue ball", "Dog", "A hedgehog", "A barn owl",
    "Bee", "The primrose's bullseye", "A crab spider", "The brimstone's patches", "Snail", "A toad",
    "A toadstool's gills", "A clutch of eggs",
  ]
  expect text_of(tab, "#count") == "12/12" and not tab.is_visible("Hint")
  tab.click("A toad")
  expect tab.has_text(css("dialog"), "You've found all twelve.")
}

test "the checklist shows riddles until they're solved, and emptying the album asks first" {
  set_time_limit(120s)
  tab = open_orchard()
  tab.click("Hint")
  tab.click("Add to album")
  wait(1s)
  keep_looking(tab)
  expect text_of(tab, ".checklist li")
    == "Windfall apples|Spots on a leaf, close by|Trouble, high and far away|A toy left out in the grass"

  tab.click("Open the album")
  tab.click("Start a new album")
  tab.click("Cancel")
  expect text_of(tab, "#progress") == "1 of 12 found"
  tab.click("Start a new album")
  tab.click("Empty it")
  expect text_of(tab, "#progress") == "0 of 12 found"
}

test "an open album draws the ball again when another tab has found it anew as the dog" {
  set_time_limit(120s)
  tab = open_orchard()
  store_album(tab, [(:ball, :pigeon)])
  tab.press("a")
  wait(1s)
  from_the_tree = portrait_color(tab, "snail", 0.5, 0.5)

  // A tab that's left and come back to hears only the last of the changes.
  store_album(tab, [(:ball, :dog)])
  wait(1s)
  expect text_of(tab, "dialog small") == "Found by the dog, and seen here from where it was"
  expect portrait_color(tab, "snail", 0.5, 0.5) != from_the_tree
}

// The ball is the one thing with two possible finders.
const saved_albums: List<List<Discovery>> = [
  [],
  [(:ball, :pigeon)],
  [(:ball, :dog)],
  [(:owl, :dog)],
  [(:ball, :pigeon), (:owl, :dog)],
  [(:owl, :dog), (:ball, :dog)],
]

// All that the open album says, and a pixel of each of its pictures.
fn on_view(tab: BrowserTab) -> (Text, List<TestColor>) {
  colors = List.filled_by(tab.count(css("dialog canvas")), i => {
    canvas = "article:nth-of-type({i / 4 + 1}) figure:nth-child({i % 4 + 1}) canvas"
    tab.color_at(css(canvas), 80, 80)
  })

  (text_of(tab, "dialog"), colors)
}

fn hear_of(tab: BrowserTab, album: [Discovery]) {
  store_album(tab, album)
  wait(200ms)
}

test "an album that changes while it's open looks just like one that's opened afterward" {
  set_time_limit(240s)
  tab = open_orchard()
  fresh = saved_albums.map(album => {
    hear_of(tab, album)
    tab.press("a")
    wait(1s)
    seen = on_view(tab)
    tab.press("escape")
    seen
  })

  tab.press("a")
  for before in saved_albums {
    for i, after in saved_albums {
      hear_of(tab, before)
      hear_of(tab, after)
      expect on_view(tab) == fresh[i]
    }
  }
}

test "an album that's open at a discovery shows the rest once another tab has removed that one" {
  set_time_limit(120s)
  tab = open_orchard()
  hear_of(tab, [(:ball, :pigeon)])
  tab.click("A blue ball")
  hear_of(tab, [])
  expect tab.has_text(css("dialog"), "Nothing here yet.")
  hear_of(tab, [(:owl, :dog)])
  expect not tab.has_text(css("dialog"), "Nothing here yet.")
  expect text_of(tab, "dialog h3") == "A barn owl"
  expect tab.is_visible("Start a new album") and not tab.is_visible("See all")
}
