// Keeps the rest of a double click off whatever lay behind a dialog that its first click closed.
// Stet drops that click, but a slider, a menu or a field acts sooner, as the press begins.
import browser

// The browser counts a mouse's clicks, but a second tap has to be told by its time and place.
const double_tap_time = 500ms
const double_tap_pixels = 30.0

data Tap { time: MonotonicTime, x: F64, y: F64 }

// These are from the first press of the latest run of clicks or taps.
var dialogs_at_first = 0
var first_tap: Tap? = none

// It listens at the window, and so covers every dialog and every control.
pub fn guard_what_is_behind_dialogs() {
  window.on_mousedown(event => hear_press(event, event.detail > 1), capture: true)
  window.on_click(event => if event.detail > 1 { drop_if_dialog_closed(event) }, capture: true)
  window.on_touchstart(event => hear_touch(event), capture: true, passive: false)
}

fn hear_touch(event: TouchEvent) {
  touch = event.changed_touches.first() else return
  tap = Tap { time: Clock.monotonic(), x: touch.client_x, y: touch.client_y }
  is_repeat = @first_tap is some(first)
    and tap.time - first.time < double_tap_time
    and max((tap.x - first.x).abs(), (tap.y - first.y).abs()) < double_tap_pixels
  if not is_repeat { @first_tap = tap }
  hear_press(event, is_repeat)
}

fn hear_press(event: Event, is_repeat: Bool) {
  if is_repeat { drop_if_dialog_closed(event) } else { @dialogs_at_first = open_dialogs() }
}

fn drop_if_dialog_closed(event: Event) {
  if open_dialogs() < @dialogs_at_first {
    event.prevent_default()
    event.stop_immediate_propagation()
  }
}

fn open_dialogs() -> Int { Window.find("dialog[open]", "").size }
