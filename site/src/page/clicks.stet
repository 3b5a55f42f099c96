// What counts as a double click, and the guard against one whose first click closes a dialog.
import browser

// This is from the end of one click to the start of the next.
const double_click_time = 500ms

// In pixels, each way. A spot is a fingertip wide, since two taps seldom land on the same pixel.
const spot_reach = 24.0

// A point of the window.
data Spot { x: F64, y: F64 }

fn Spot.has(self, x: F64, y: F64) -> Bool { max((x - @x).abs(), (y - @y).abs()) < spot_reach }

pub fn is_double(first_lift: PointerEvent, second_press: PointerEvent) -> Bool {
  spot = Spot { x: first_lift.client_x, y: first_lift.client_y }
  second_press.time_stamp - first_lift.time_stamp <= F64(double_click_time.ms())
    and spot.has(second_press.client_x, second_press.client_y)
}

// The latest click on a dialog, and how many were open for it. If fewer are now, it closed one.
var just_clicked: (Spot, Int)? = none
var is_ignoring_press = false

// The second click would fall on whatever was behind the dialog, and could turn her, jump, make a
// discovery or press a button. These listeners hear it before any element does, so they cover every
// dialog and every way of closing one.
pub fn guard_behind_dialogs() {
  window.on_pointerdown(event => press(event), capture: true)
  window.on_pointerup(event => lift(event), capture: true)
  window.on_click(event => click(event), capture: true)

  // This keeps an ignored press from moving the focus or selecting a word.
  window.on_mousedown(event => if @is_ignoring_press { event.prevent_default() }, capture: true)

  // If the dialog is still open when a key is pressed, then it wasn't the click that closed it.
  window.on_keydown(_ => if just_closed_at() is none { @just_clicked = none }, capture: true)
}

fn press(event: browser.PointerEvent) {
  @is_ignoring_press = just_closed_at() is some(spot) and spot.has(event.client_x, event.client_y)
  if @is_ignoring_press { event.stop_propagation() }
}

fn lift(event: browser.PointerEvent) {
  if open_dialogs() > 0 and not @is_ignoring_press {
    remember(Spot { x: event.client_x, y: event.client_y }, open_dialogs())
  }
}

fn click(event: browser.PointerEvent) {
  is_by_key = event.detail == 0
  if @is_ignoring_press and not is_by_key {
    event.stop_propagation()
    event.prevent_default()
  }
}

action remember(spot: Spot, dialogs: Int) {
  restart if running

  @just_clicked = (spot, dialogs)
  await sleep(double_click_time)
  @just_clicked = none
}

fn just_closed_at() -> Spot? {
  (spot, dialogs) = try @just_clicked
  if open_dialogs() < dialogs { spot } else { none }
}

fn open_dialogs() -> Int { document.query_selector_all("dialog[open]").size }
