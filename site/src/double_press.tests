import test_tabs { BoundingBox, BrowserTab, css, open_tab, role, wait }
import ./helpers {
  await_button, carry_on_from, commentary, keep_game, marked_place, offers, offers_in_new_tab,
  open_touch_tab, play_day, practice_from, real_day, scores, skip_to_closing, spit, start_game,
  start_practice, words_and_controls,
}

with test_tabs

fn middle(box: BoundingBox) -> (F64, F64) { (box.x + box.width / 2.0, box.y + box.height / 2.0) }

// Presses whatever is at this point of the window. That has to be inside `within`.
fn press_at(tab: BrowserTab, within: Str, point: (F64, F64), is_touch: Bool) {
  box = tab.bounding_box(within)
  if is_touch {
    tab.finger_down(within, point.0 - box.x, point.1 - box.y)
    tab.finger_up()
  } else {
    tab.point_at(within, point.0 - box.x, point.1 - box.y)
    tab.pointer_down()
    tab.pointer_up()
  }
}

// The second press is a slow one, and a little off the first.
fn press_twice_at(tab: BrowserTab, within: Str, point: (F64, F64), is_touch: Bool) {
  press_at(tab, within, point, is_touch)
  wait(450ms)
  press_at(tab, css("html"), (point.0 - 3.0, point.1 + 2.0), is_touch)
}

fn press_twice(tab: BrowserTab, button: Str, is_touch: Bool) {
  tab.focus(button)
  press_twice_at(tab, button, middle(tab.bounding_box(button)), is_touch)
}

test "a double click on Keep selling doesn't brake, and a press a second later does" {
  set_time_limit(120s)
  tab = start_game(spit)
  play_day(tab, [22])
  await_button(tab, "Brake!")
  tab.click("Choose a beach")
  spot = middle(tab.bounding_box("Keep selling"))
  tab.double_click("Keep selling")
  expect tab.count(role(:dialog)) == 0 and tab.is_visible("Brake!")
  expect offers_in_new_tab() == ["Pine Spit, day 3, 10 am"]

  wait(1s)
  if each(false, true) { press_at(tab, css(".stage"), spot, false) } else { tab.click("Brake!") }
  expect tab.is_visible("Braking…") and offers_in_new_tab() == ["Pine Spit, day 3, 11 am"]
}

test "a double tap on Got it doesn't brake, or replace the kept game" {
  set_time_limit(120s)
  (width, height) = each((390, 844), (844, 390))
  tab = open_touch_tab("/?beach=cove&day=8")
  tab.resize(width, height)
  tab.set_frame_rate(4)
  keep_game(tab, real_day[..7])
  tab.tap("Start the day")
  await_button(tab, "Brake!")
  tab.tap("How to play")
  press_twice(tab, "Got it", true)
  expect tab.count(role(:dialog)) == 0 and tab.is_visible("Brake!")
  tab.reload()
  expect offers(tab) == ["Pine Spit, day 3, 4 pm"]
}

test "nor does it do anything in a practice" {
  set_time_limit(120s)
  (width, height) = each((390, 844), (844, 390))
  tab = open_touch_tab(spit)
  skip_to_closing(tab, real_day)
  practice_from(tab, "noon")
  tab.resize(width, height)
  before = words_and_controls(tab)
  tab.tap("How to play")
  press_twice(tab, "Got it", true)
  expect words_and_controls(tab) == before and marked_place(tab) == 11
}

type Screen = menu | rolling | reviewing | trying | closing

fn open_screen(screen: Screen, is_touch: Bool) -> BrowserTab {
  tab = if is_touch { open_touch_tab(spit) } else { open_tab(spit) }
  match screen {
    :menu => keep_game(tab, [22])
    :rolling | :reviewing => carry_on_from(tab, [22])
    :trying | :closing => skip_to_closing(tab, real_day)
  }

  tab.set_frame_rate(2)
  if screen == :trying { practice_from(tab, "noon") }
  if screen == :rolling {
    tab.press("space")
    await_button(tab, "Brake!")
  }

  tab
}

// All that a stray press could change. The words give a practice's mark.
fn state(tab: BrowserTab) -> (List<Text>, Text?) {
  (words_and_controls(tab), tab.stored(:local, "game"))
}

// Each dialog's button lies over something different in each of these.
const windows: List<(Int, Int)> = [(320, 520), (390, 844), (844, 390), (1280, 800)]

// The buttons that open a dialog on this screen, each with the one that closes it.
fn dialogs(screen: Screen) -> List<(Text, Text)> {
  var pairs: List<(Text, Text)> = [("How to play", "Got it")]
  if screen is :rolling | :reviewing { pairs.push(("Choose a beach", "Keep selling")) }
  pairs
}

test "on any screen, a double press of a dialog's button closes it and changes nothing else" {
  set_time_limit(480s)
  (screen, is_touch) = (each(Screen.all), each(false, true))
  tab = open_screen(screen, is_touch)
  for (width, height) in windows {
    tab.resize(width, height)
    before = state(tab)
    for (opener, closer) in dialogs(screen) {
      tab.press_in(opener, "enter")
      press_twice(tab, closer, is_touch)
      wait(1s)
      expect state(tab) == before
    }
  }
}

test "so does a double press outside the help, over the beach or any control" {
  set_time_limit(480s)
  (screen, is_touch) = (each(Screen.all), each(false, true))
  tab = open_screen(screen, is_touch)
  tab.resize(1280, 1000)
  before = state(tab)
  spots = tab.bounding_boxes(css(".stage, button, summary")).map(
    box => (if box.x < 300.0 { box.x + 10.0 } else { box.x + box.width - 10.0 }, middle(box).1)
  )

  // The help covers the middle of the window.
  outside = spots.filter(((x, _)) => not (300.0 < x < 980.0))
  expect outside.size >= 4
  for spot in outside {
    tab.press("?")
    press_twice_at(tab, role(:dialog), spot, is_touch)
    wait(1s)
    expect state(tab) == before
  }
}

test "so does a double press of Space or Enter, wherever the focus goes back to" {
  set_time_limit(480s)
  screen = each(Screen.all)
  tab = open_screen(screen, false)
  before = state(tab)
  for key in ["space", "enter"] {
    for (opener, closer) in dialogs(screen) {
      if opener == "How to play" { tab.press("?") } else { tab.press_in(opener, "enter") }
      tab.press_in(closer, key)
      wait(450ms)
      tab.press(key)
      wait(1s)
      expect state(tab) == before
    }
  }
}

test "a double press of Leave shows the menu, and presses nothing on it" {
  set_time_limit(240s)
  is_touch = each(false, true)
  tab = if is_touch { open_touch_tab(spit) } else { open_tab(spit) }
  for (width, height) in windows {
    tab.resize(width, height)
    menu = state(tab)
    carry_on_from(tab, [22])
    tab.click("Choose a beach")
    press_twice(tab, "Leave", is_touch)
    wait(1s)
    expect state(tab) == menu
  }
}

test "a double press that dismisses the notice of a failed save does nothing else either" {
  set_time_limit(240s)
  ((width, height), is_touch) = (each((320, 520), (560, 280), (640, 400)), each(false, true))
  tab = open_screen(:rolling, is_touch)
  tab.resize(width, height)
  before = state(tab)
  tab.set_storage_full(true)
  for _ in 0..2 { tab.press("m") }
  box = tab.bounding_box("Dismiss")
  press_twice_at(tab, "Dismiss", (middle(box).0, box.y + box.height - 1.0), is_touch)
  expect state(tab) == before
}

test "a press that isn't a repeat of the one that closed a dialog brakes at once" {
  set_time_limit(240s)
  tab = open_screen(:rolling, false)
  tab.click("Choose a beach")
  (closer, brake) = (each("click", "escape", "enter"), each("click", "space"))
  if closer == "click" { tab.click("Keep selling") } else { tab.press_in("Keep selling", closer) }
  if brake == "click" { tab.click("Brake!") } else { tab.press(brake) }
  expect tab.is_visible("Braking…")
}

test "a second Space on Practice does nothing, but once the mark has moved, Space parks at once" {
  set_time_limit(120s)
  tab = open_tab(spit)
  tab.set_frame_rate(4)
  tab.press_in("Practice", "space")
  wait(100ms)
  tab.press("space")
  expect commentary(tab)
    == "At place 1 you'd sell 17. Nonna Pia would move to 11. Captain Cone would move to 16."

  for key in ["right", "space"] {
    wait(100ms)
    tab.press(key)
  }

  expect commentary(tab) == "You park at place 2."
  await_button(tab, "Next hour")
  expect scores(tab) == ["17", "14", "25"]
}

test "as a practice opens, a double click takes back one hour, but both halves count on Mute" {
  set_time_limit(120s)
  tab = open_screen(:closing, false)
  tab.press_in("Practice from", "enter")
  expect tab.is_visible("4 pm")
  if each(true, false) {
    tab.double_click("Take back")
    expect tab.is_visible("3 pm")
  } else {
    tab.double_click("Mute")
    expect tab.is_visible("Mute")
  }
}

fn expect_disabled_for(tab: BrowserTab, button: Str, time: Duration) {
  wait(time - 50ms)
  expect tab.is_disabled(button)
  wait(100ms)
  expect tab.is_enabled(button)
}

test "the big button waits 0.4 s as a game opens, and a closing's buttons wait 0.7 s" {
  set_time_limit(120s)
  tab = open_tab(spit)
  keep_game(tab, real_day)
  tab.press_in("Carry on", "enter")
  expect_disabled_for(tab, "Close up", 400ms)
  tab.press("space")
  expect_disabled_for(tab, "Practice from", 700ms)
  tab.press_in("Practice from", "enter")
  expect_disabled_for(tab, "Park", 400ms)
  tab.press("f")
  expect_disabled_for(tab, "Play a new day", 700ms)
}

test "the big button waits 0.6 s for the cart, 1.4 s for the sale and 1.3 s for the crowd" {
  set_time_limit(120s)
  tab = start_practice()
  tab.set_frame_rate(60)
  wait(500ms)
  for time in [600ms, 1400ms, 1300ms] {
    tab.press("space")
    expect_disabled_for(tab, css("#press"), time)
  }
}
