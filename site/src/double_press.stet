// The first half of a double press can close a dialog or a notice, and the second then lands on
// whatever lay under it. This drops that half before any control hears of it. No press is delayed.
import browser

// Two presses that are within this many pixels of each other are in the same place.
const fingertip = 50.0

type Press = key(Text) | pointer(x: F64, y: F64)

// The latest press that counted, and whether the one that's under way is being dropped.
var counted: Press? = none
var is_dropping = false

pub fn guard() {
  window.on_keydown(event => begin(event, :key(event.key)), capture: true)
  window.on_pointerdown(
    event => begin(event, :pointer(event.client_x, event.client_y)),
    capture: true,
  )
  window.on_mousedown(event => if @is_dropping { drop(event) }, capture: true)
  window.on_click(end, capture: true)
}

fn begin(event: Event, press: Press) {
  @is_dropping = expect_repeat.running and is_repeat(press) and not is_on_overlay(event)
  if @is_dropping {
    drop(event)
  } else {
    @counted = press
    expect_repeat.stop()
  }
}

// A click whose `detail` is 0 came from no pointer, and may be a screen reader's.
fn end(click: MouseEvent) {
  if is_on_overlay(click) {
    expect_repeat()
  } else if @is_dropping and click.detail > 0 {
    drop(click)
  }
}

// This outlasts the half second that a double press may take.
action expect_repeat() {
  restart if running

  await sleep(700ms)
}

fn is_repeat(press: Press) -> Bool {
  match (@counted, press) {
    (some(:key(first)), :key(second)) => first == second
    (some(:pointer(x, y)), :pointer(next_x, next_y)) =>
      max((next_x - x).abs(), (next_y - y).abs()) <= fingertip
    else => false
  }
}

// A press outside an open dialog is on its backdrop, which counts as part of it.
fn is_on_overlay(event: Event) -> Bool {
  event.target_element?.closest("dialog, #notices") is not none
}

fn drop(event: Event) {
  event.prevent_default()
  event.stop_propagation()
}
