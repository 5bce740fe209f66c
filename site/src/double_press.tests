import test_tabs { BoundingBox, BrowserTab, css, role, wait }
import ./playing {
  await_button, carry_on_from, close_up, keep_game, marked_place, offers, offers_in_new_tab,
  open_touch_tab, play_day, practice_from, start_game, words_and_controls,
}

with test_tabs

const spit = "/?beach=spit&day=3"
const real_day: List<Int> = [22, 9, 11, 13, 15, 14, 9, 6]

fn middle(box: BoundingBox) -> (F64, F64) { (box.x + box.width / 2.0, box.y + box.height / 2.0) }

// Presses whatever is at this point of the window. That has to be inside `within`.
fn press_at(tab: BrowserTab, within: Str, point: (F64, F64), is_touch: Bool) {
  box = tab.bounding_box(within)
  if is_touch {
    tab.finger_down(within, point.0 - box.x, point.1 - box.y)
    tab.finger_up()
  } else {
    tab.point_at(within, point.0 - box.x, point.1 - box.y)
    tab.pointer_down()
    tab.pointer_up()
  }
}

// The second press is a slow one, and a little off the first.
fn press_twice_at(tab: BrowserTab, within: Str, point: (F64, F64), is_touch: Bool) {
  press_at(tab, within, point, is_touch)
  wait(450ms)
  press_at(tab, css("html"), (point.0 - 3.0, point.1 + 2.0), is_touch)
}

fn press_twice(tab: BrowserTab, button: Str, is_touch: Bool) {
  tab.focus(button)
  press_twice_at(tab, button, middle(tab.bounding_box(button)), is_touch)
}

test "a double click on Keep selling doesn't brake, and a press a second later does" {
  set_time_limit(120s)
  tab = start_game(spit)
  play_day(tab, [22])
  await_button(tab, "Brake!")
  tab.click("Choose a beach")
  spot = middle(tab.bounding_box("Keep selling"))
  tab.double_click("Keep selling")
  expect tab.count(role(:dialog)) == 0 and tab.is_visible("Brake!")
  expect offers_in_new_tab() == ["Pine Spit, day 3, 10 am"]

  wait(1s)
  if each(false, true) { press_at(tab, css(".stage"), spot, false) } else { tab.click("Brake!") }
  expect tab.is_visible("Braking…") and offers_in_new_tab() == ["Pine Spit, day 3, 11 am"]
}

test "a double tap on Got it doesn't brake, or replace the kept game" {
  set_time_limit(120s)
  (width, height) = each((390, 844), (844, 390))
  tab = open_touch_tab("/?beach=cove&day=8")
  tab.resize(width, height)
  tab.set_frame_rate(4)
  keep_game(tab, real_day[..7])
  tab.tap("Start the day")
  await_button(tab, "Brake!")
  tab.tap("How to play")
  press_twice(tab, "Got it", true)
  expect tab.count(role(:dialog)) == 0 and tab.is_visible("Brake!")
  tab.reload()
  expect offers(tab) == ["Pine Spit, day 3, 4 pm"]
}

test "nor does it do anything in a practice" {
  set_time_limit(120s)
  (width, height) = each((390, 844), (844, 390))
  tab = open_touch_tab(spit)
  carry_on_from(tab, real_day)
  close_up(tab)
  practice_from(tab, "noon")
  tab.resize(width, height)
  before = words_and_controls(tab)
  tab.tap("How to play")
  press_twice(tab, "Got it", true)
  expect words_and_controls(tab) == before and marked_place(tab) == 11
}
