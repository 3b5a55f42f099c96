// Steps that the page tests share.
import test_tabs { BrowserTab, TestColor, css, open_blank_tab, wait }
import ./rules/animal { Animal }
import ./rules/target { Find }

// The window is small unless a test needs another, since every pixel of it has to be traced.
pub fn open_orchard(width: Int = 380, height: Int = 480) -> BrowserTab {
  tab = open_blank_tab()
  tab.resize(width, height)
  tab.set_frame_rate(10)
  tab.visit("/")
  wait(3s)
  tab
}

pub fn text_of(tab: BrowserTab, selector: Str) -> Text { tab.texts(css(selector)).join("|") }

// The point of the picture that's so many degrees right of the middle and above it.
pub fn point(tab: BrowserTab, right: F64, up: F64) -> (F64, F64) {
  box = tab.bounding_box(css("#view"))
  span = text_of(tab, "#span").replace("°", "").to_float() else panic("the span is a number")
  pixels_per_degree = max(box.width, box.height) / span
  (box.width / 2.0 + right * pixels_per_degree, box.height / 2.0 - up * pixels_per_degree)
}

// A point of the window. If it's meant to be `on` something, a step fails when that's covered
// there.
pub data Spot { x: F64, y: F64, on: Text? = none }

pub fn spot_at(tab: BrowserTab, right: F64, up: F64) -> Spot {
  (box, (x, y)) = (tab.bounding_box(css("#view")), point(tab, right, up))
  Spot { x: box.x + x, y: box.y + y, on: css("#view") }
}

pub fn middle_of(tab: BrowserTab, target: Str) -> Spot {
  box = tab.bounding_box(target)
  Spot { x: box.x + box.width / 2.0, y: box.y + box.height / 2.0 }
}

// A step is aimed at a point of some element, which no dialog may cover.
fn Spot.aim(self, tab: BrowserTab) -> (Text, F64, F64) {
  layers = ["dialog.confirm", "dialog dialog", "dialog"]
  target = @on else css(layers.first_where(layer => tab.count(css(layer)) > 0) else "html")
  box = tab.bounding_box(target)
  (target, @x - box.x, @y - box.y)
}

pub type Hand = mouse | finger

pub fn Hand.press(self, tab: BrowserTab, spot: Spot) {
  (target, x, y) = spot.aim(tab)
  match self {
    :mouse => {
      tab.point_at(target, x, y)
      tab.pointer_down()
    }
    :finger => tab.finger_down(target, x, y)
  }
}

pub fn Hand.slide(self, tab: BrowserTab, to: Spot) {
  (target, x, y) = to.aim(tab)
  match self {
    :mouse => tab.point_at(target, x, y)
    :finger => tab.finger_move(target, x, y)
  }
}

pub fn Hand.lift(self, tab: BrowserTab) {
  match self {
    :mouse => tab.pointer_up()
    :finger => tab.finger_up()
  }
}

pub fn Hand.click(self, tab: BrowserTab, spot: Spot) {
  @press(tab, spot)
  @lift(tab)
}

// Two clicks that are `gap` apart, and time for whatever they begin.
pub fn double_click(tab: BrowserTab, spot: Spot, gap: Duration = 150ms) {
  Hand.mouse.click(tab, spot)
  wait(gap)
  Hand.mouse.click(tab, spot)
  wait(1s)
}

pub fn click_at(tab: BrowserTab, right: F64, up: F64) {
  Hand.mouse.click(tab, spot_at(tab, right, up))
}

pub fn move_to(tab: BrowserTab, right: F64, up: F64) {
  Hand.mouse.slide(tab, spot_at(tab, right, up))
}

pub fn color_at(tab: BrowserTab, right: F64, up: F64) -> TestColor {
  (x, y) = point(tab, right, up)
  tab.color_at(css("#view"), x, y)
}

// Whether the last of the four pictures in this part of the album has been begun. That's the
// snail's, which is gray.
pub fn is_painted(tab: BrowserTab, part: Str) -> Bool {
  color = tab.color_at(css("{part} figure:last-child canvas"), 1, 1)
  color.a == 255 and color.r == color.g
}

// It takes smaller steps than `becomes_true`, so that little else is painted meanwhile.
pub fn wait_for_paint(tab: BrowserTab, part: Str) {
  for _ in 0..500 {
    if is_painted(tab, part) { return }
    wait(10ms)
  }

  panic("it wasn't painted in five seconds")
}

pub const none_of_them = "None of the twelve"

// The lists under the pigeon's, the bee's, the dog's and the snail's pictures in this part.
pub fn lists(tab: BrowserTab, part: Str) -> List<Text> {
  List.filled_by(4, i => text_of(tab, "{part} figure:nth-child({i + 1}) li"))
}

pub fn host(tab: BrowserTab) -> Text { text_of(tab, "nav [aria-current]") }

pub fn place(tab: BrowserTab) -> Text {
  "{host(tab)}, {text_of(tab, "#direction")}, {text_of(tab, "#span")}"
}

// Where she is, how full the album is, and how many dialogs are open.
pub fn state(tab: BrowserTab) -> (Text, Text, Int) {
  (place(tab), text_of(tab, "#count"), tab.count(css("dialog")))
}

pub fn all_saved(tab: BrowserTab) -> List<(Text, Text?)> {
  tab.stored_keys(:local).map(key => (key, tab.stored(:local, key)))
}

// What the page says of the thing in the middle, the button that it offers, and the outlines drawn.
pub fn clues(tab: BrowserTab) -> (Text, Text, Int) {
  (text_of(tab, "#caption"), text_of(tab, ".caption button"), tab.count(css(".stage .outline")))
}

// A jump lands this long after it begins.
pub const blink = 450ms

pub fn begin_jump(tab: BrowserTab, animal: Str) {
  tab.click("Look for the {animal}")
  tab.click("Borrow its eyes")
}

pub fn jump_into(tab: BrowserTab, animal: Str) {
  begin_jump(tab, animal)
  wait(blink + 50ms)
}

pub fn go_there(tab: BrowserTab, title: Str) {
  tab.click("Open the album")
  tab.click("Go there: {title}")
}

// The album's button is behind this one, so a click on that any sooner would be a double click.
pub fn keep_looking(tab: BrowserTab) {
  tab.click("Keep looking")
  wait(600ms)
}

// Keeps the present view, and returns what the page says of that.
pub fn keep(tab: BrowserTab, title: Str) -> Text {
  tab.press("c")
  tab.type("Title", title)
  tab.click("Keep")
  said = text_of(tab, "form [role=status]")
  tab.press("escape")
  said
}

// A thing, and the animal that found it.
pub type Discovery = (Find, Animal)

// What's saved is spelled out here, and not by the page's own types, so a change to its form shows.
pub fn album_text(album: [Discovery]) -> Text {
  entries =
    album.map(((find, finder)) => "\{\"find\":\"{find.name}\",\"finder\":\"{finder.name}\"}")
  "\{\"entries\":[{entries.join(",")}]}"
}

// Saves an album, as another tab would.
pub fn store_album(tab: BrowserTab, album: [Discovery], is_heard: Bool = true) {
  tab.store(:local, "album", album_text(album), is_heard: is_heard)
}

// Saves a snapshot, as another tab would. "View 9" faces 90°, and is 100° wide.
pub fn store_snapshot(
  tab: BrowserTab,
  number: Int,
  from: Animal = :pigeon,
  degrees_up: Int = -9,
  is_heard: Bool = true,
) {
  gaze = "\{\"bearing\":{number * 10_000},\"elevation\":{degrees_up * 1000},\"span\":100000}"
  view = "\{\"place\":\"{from.name}\",\"gaze\":{gaze}}"
  text = "\{\"number\":{number},\"title\":\"View {number}\",\"comparison\":{view}}"
  tab.store(:local, "snapshot/{number}", text, is_heard: is_heard)
}

// A full album, as the page saved it before there were snapshots, or domes on the toadstools.
pub const full_album = """
  \{"entries":[
  \{"find":"windfalls","finder":"pigeon"},\{"find":"ladybird","finder":"pigeon"},
  \{"find":"buzzard","finder":"pigeon"},\{"find":"ball","finder":"pigeon"},
  \{"find":"hedgehog","finder":"dog"},\{"find":"owl","finder":"dog"},
  \{"find":"bullseye","finder":"bee"},\{"find":"spider","finder":"bee"},
  \{"find":"brimstone","finder":"bee"},\{"find":"toad","finder":"snail"},
  \{"find":"gills","finder":"snail"},\{"find":"eggs","finder":"snail"}]}
  """
