// The first half of a double press changes the screen, and the second lands on whatever is there by
// then. Four guards stop that half. Each drops a press, and none delays one.
//
// 1. After a press closes a dialog or Stet's notice, for `after_dismissing`: the same key, or a
//    press in the same place, reaches nothing. Any other press counts, and ends the wait.
// 2. After "Carry on", "Practice" or "Practice from", for `after_opening`: the big button does
//    nothing, and nor does a double click's second half on the beach or on practice's buttons.
//    Moving the mark ends the wait.
// 3. After a closing screen appears, for `after_closing`: its next steps are disabled. They're
//    about where "Close up" was, and would throw the chart away unseen.
// 4. After the big button sets something moving, until that's over: the button does nothing. That's
//    `braking_time` for the cart, `selling_time` for the sale and `shifting_time` for the crowd.
//
// Stet also has a guard of its own, for half a second after a click or a tap puts another control
// in the same place.
import browser
import ./game { Phase }

// 700 ms outlasts the half second that a double press may take.
const after_dismissing = 700ms
const after_opening = 400ms
const after_closing = 700ms

// game.stet's phases of these names last this long.
pub const braking_time = 600ms
pub const selling_time = 1400ms
pub const shifting_time = 1300ms

// Two presses that are within this many pixels of each other are in the same place.
const fingertip = 50.0

type Press = key(Text) | pointer(x: F64, y: F64)

// The latest press that counted, and whether the one that's under way is being dropped.
var counted: Press? = none
var is_dropping = false

// The window hears each press before any control does, so no control has to ask about it.
pub fn listen() {
  window.on_keydown(event => begin(event, :key(event.key)), capture: true)
  window.on_pointerdown(
    event => begin(event, :pointer(event.client_x, event.client_y)),
    capture: true,
  )
  window.on_mousedown(event => if @is_dropping { drop(event) }, capture: true)
  window.on_click(end, capture: true)

  window.on_mousedown(stop_second_click, capture: true)
  window.on_click(stop_second_click, capture: true)
}

// Guard 1: after a dialog or a notice closes.

fn begin(event: Event, press: Press) {
  @is_dropping = expect_repeat.running and is_repeat(press) and not is_on_overlay(event)
  if @is_dropping {
    drop(event)
  } else {
    @counted = press
    expect_repeat.stop()
  }
}

// A click whose `detail` is 0 came from no pointer, and may be a screen reader's.
fn end(click: MouseEvent) {
  if is_on_overlay(click) {
    expect_repeat()
  } else if @is_dropping and click.detail > 0 {
    drop(click)
  }
}

action expect_repeat() {
  restart if running

  await sleep(after_dismissing)
}

fn is_repeat(press: Press) -> Bool {
  match (@counted, press) {
    (some(:key(first)), :key(second)) => first == second
    (some(:pointer(x, y)), :pointer(next_x, next_y)) =>
      max((next_x - x).abs(), (next_y - y).abs()) <= fingertip
    else => false
  }
}

// A press outside an open dialog is on its backdrop, which counts as part of it.
fn is_on_overlay(event: Event) -> Bool {
  event.target_element?.closest("dialog, #notices") is not none
}

fn drop(event: Event) {
  event.prevent_default()
  event.stop_propagation()
}

// Guard 2: after a game or a practice opens.

pub action settle_in() {
  restart if running

  await sleep(after_opening)
}

pub fn end_settling() { settle_in.stop() }

// Unlike a press that's dropped, this one still moves the focus.
fn stop_second_click(click: MouseEvent) {
  if not settle_in.running or click.detail <= 1 { return }
  if click.target_element?.closest(".stage, .practice-buttons") is not none {
    click.stop_propagation()
  }
}

// Guard 3: after a closing screen appears.

// The wait begins when the view that has it appears.
pub helper closing_wait() {
  pub var is_on = true

  task run_out {
    await sleep(after_closing)
    @is_on = false
  }
}

// Guard 4: while something moves. Guard 2 holds the big button too.

pub fn holds_big_button(phase: Phase) -> Bool {
  phase is :braking | :selling | :shifting or settle_in.running
}
