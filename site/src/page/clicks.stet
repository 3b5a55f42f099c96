// What counts as a double click, and the guard against one whose first click closes a dialog. Its
// second would fall on whatever was behind, and could turn her, jump, discover or press a button.
import browser

// In milliseconds. It goes by the events' own times, since a busy page may hear them late.
const double_click_time = 500.0

// In pixels, each way. A spot is a fingertip wide, since two taps seldom land on the same pixel.
const spot_reach = 24.0

pub fn is_double(first_lift: PointerEvent, second_press: PointerEvent) -> Bool {
  second_press.time_stamp - first_lift.time_stamp <= double_click_time
    and (second_press.client_x - first_lift.client_x).abs() < spot_reach
    and (second_press.client_y - first_lift.client_y).abs() < spot_reach
}

// The latest click on a dialog, and how many were open for it. If fewer are now, it closed one.
var on_dialog: (PointerEvent, Int)? = none
var is_ignoring_press = false

// The guard stops such a press's click. Whatever acts on the press itself has to ask this first.
pub fn is_ignored(press: PointerEvent) -> Bool {
  closing_click() is some(first) and is_double(first, press)
}

// A press never leaves a dialog, so one that another can close onto calls this, as the page does.
pub fn note_press(event: PointerEvent) { @is_ignoring_press = is_ignored(event) }

// The page's outermost element calls this, so it covers every way of closing any dialog.
pub fn note_lift(event: PointerEvent) {
  if open_dialogs() > 0 and not @is_ignoring_press { @on_dialog = (event, open_dialogs()) }
}

// These listeners hear an event before any element does.
pub fn guard_behind_dialogs() {
  window.on_pointerdown(_ => @is_ignoring_press = false, capture: true)
  window.on_click(event => stop_if_ignoring(event), capture: true)

  // This keeps an ignored press from moving the focus or selecting a word.
  window.on_mousedown(event => stop_if_ignoring(event), capture: true)

  // If the dialog is still open when a key is pressed, then it wasn't the click that closed it.
  window.on_keydown(_ => if closing_click() is none { @on_dialog = none }, capture: true)
}

fn stop_if_ignoring(event: MouseEvent) {
  is_by_key = event.detail == 0
  if @is_ignoring_press and not is_by_key {
    event.stop_propagation()
    event.prevent_default()
  }
}

fn closing_click() -> PointerEvent? {
  (click, dialogs_then) = try @on_dialog
  if open_dialogs() < dialogs_then { click } else { none }
}

fn open_dialogs() -> Int { document.query_selector_all("dialog[open]").size }
