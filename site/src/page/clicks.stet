// What becomes of a press of the mouse or a finger, from start to end.
//
// 1. If it's the second half of a double click that closed a dialog, the guard has it ignored. For
//    that, the page is a `GuardedPage`, and a dialog only has to be a `GuardedDialog`.
// 2. Otherwise, one on the picture goes to `press`, to `move` as it slides, and then to `lift`.
//    Anywhere else, it's an ordinary click.
import browser
import extra/gestures { Motion }
import widgets/dialog
import ./collection
import ./comparing
import ./viewfinder
import ./visitor

// In milliseconds. It goes by the events' own times, since a busy page may hear them late.
const double_click_time = 500.0

// In pixels, each way. A spot is a fingertip wide, since two taps seldom land on the same pixel.
const spot_reach = 24.0

fn is_double(first_lift: PointerEvent, second_press: PointerEvent) -> Bool {
  second_press.time_stamp - first_lift.time_stamp <= double_click_time
    and (second_press.client_x - first_lift.client_x).abs() < spot_reach
    and (second_press.client_y - first_lift.client_y).abs() < spot_reach
}

// 1. The guard. Without it, the second click would fall on whatever was behind the dialog, and
// could turn her, jump, discover or press a button.

data DialogClick { lift: PointerEvent, dialogs_open: Int }

var last_dialog_click: DialogClick? = none
var is_press_ignored = false

// The markup times each press and lift, since the window's events aren't on a page test's clock.
pub view GuardedPage(children: view(), ...main) {
  <main on.pointerdown={note_press(event)} on.pointerup={note_lift(event)} ...>children()</main>
}

// The page hears a lift in a dialog, but not a press.
pub view GuardedDialog(on.close, children: view(), ...dialog) {
  <dialog.Dialog on.pointerdown={note_press(event)} on.close={on.close()} ...>
    children()
  </dialog.Dialog>
}

// These listeners hear an event before any element does.
task listen_at_the_window {
  window.on_pointerdown(_ => @is_press_ignored = false, capture: true)

  // An ignored press mustn't move the focus or select a word, or end in a click.
  window.on_mousedown(event => stop_if_ignored(event), capture: true)
  window.on_click(event => stop_if_ignored(event), capture: true)

  // If the dialog is still open when a key is pressed, then it wasn't the click that closed it.
  window.on_keydown(_ => if closing_click() is none { @last_dialog_click = none }, capture: true)
  await until false  // They last as long as this task.
}

fn note_press(event: PointerEvent) { @is_press_ignored = doubles_a_closing_click(event) }

fn note_lift(event: PointerEvent) {
  if dialogs_open() > 0 and not @is_press_ignored {
    @last_dialog_click = DialogClick { lift: event, dialogs_open: dialogs_open() }
  }
}

fn stop_if_ignored(event: MouseEvent) {
  is_by_key = event.detail == 0
  if @is_press_ignored and not is_by_key {
    event.stop_propagation()
    event.prevent_default()
  }
}

fn doubles_a_closing_click(event: PointerEvent) -> Bool {
  closing_click() is some(first) and is_double(first, event)
}

// The last click on a dialog closed one if fewer are open now.
fn closing_click() -> PointerEvent? {
  click = try @last_dialog_click
  if dialogs_open() < click.dialogs_open { click.lift } else { none }
}

fn dialogs_open() -> Int { document.query_selector_all("dialog[open]").size }

// 2. The picture. A press there is a drag or a pinch if it slides far enough, or else a click.

// `has_acted` is whether it jumped or discovered.
data PictureClick { lift: PointerEvent, has_acted: Bool }

data Press {
  second_of: PictureClick? = none,  // The click that it makes a double click.
  crept_to: PointerEvent? = none,   // Where it got to in a blink, while it might still be a click.
}

var pointers = gestures.Pointers.new()
var last_press = Press {}

// A click that the next press may double.
var single_click: PictureClick? = none

pub live is_picture_held = @pointers.count() > 0

// A press that was under way when a dialog opened mustn't turn or jump behind it.
task let_go {
  restart on collection.opening, comparing.shown

  @pointers = gestures.Pointers.new()
}

pub fn press(event: PointerEvent) {
  // The picture hears a press before the page has noted it.
  if event.button != 0 or doubles_a_closing_click(event) { return }
  @pointers.press(event)
  @last_press = Press {}
  if @single_click.take() is some(first) and is_double(first.lift, event) {
    @last_press.second_of = first
  }
}

pub fn move(event: PointerEvent) {
  motion = @pointers.move(event) else {
    if visitor.is_on_her_way { @last_press.crept_to = event }
    return
  }

  // A drag's first motion goes back to the press, but what came before a landing doesn't count.
  if @last_press.crept_to.take() is some(from) and from.id == event.id {
    viewfinder.drag(Motion { ..motion, dx: event.x - from.x, dy: event.y - from.y })
  } else {
    viewfinder.drag(motion)
  }
}

pub fn lift(event: PointerEvent) {
  is_click = @pointers.lift(event)
  if not is_click { return }
  if @last_press.second_of is some(first) {
    // The first click has already turned to the spot. If it jumped or discovered, that's enough.
    if not first.has_acted { visitor.zoom_in() }
  } else {
    viewfinder.center_on(event.x, event.y)
    has_acted = visitor.act_on_click()
    @single_click = PictureClick { lift: event, has_acted }
  }
}

pub fn cancel(event: PointerEvent) { @pointers.cancel(event) }
