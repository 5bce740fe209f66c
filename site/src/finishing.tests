import test_tabs { BrowserTab, css, open_tab, wait }
import ./helpers {
  await_button, cart_places, charted_places, chosen_hour, commentary, comparison, marked_place,
  park_until, play_day, practice_from, practice_hour, practice_hours, press_beach, real_day, scores,
  skip_to_closing, spit, start_game,
}

with test_tabs

const real_scores: List<Text> = ["342", "136", "154"]

fn practice_of_real_day(hour: Str) -> BrowserTab {
  tab = open_tab(spit)
  skip_to_closing(tab, real_day)
  expect scores(tab) == real_scores
  practice_from(tab, hour)
  tab
}

// Presses F, and waits for the closing's buttons to be ready.
fn finish(tab: BrowserTab) {
  tab.press("f")
  expect tab.count(css(".closing")) == 1
  wait(1s)
}

test "finishing with nothing parked gives the real day, wherever the mark is" {
  set_time_limit(120s)
  tab = practice_of_real_day("10 am")
  press_beach(tab, 48 * 12)
  expect marked_place(tab) == 12
  if each(true, false) { tab.click("Finish as before") } else { tab.tap("Finish as before") }
  expect scores(tab) == real_scores and charted_places(tab) == real_day
  expect comparison(tab) == ["You sold the same as on the real day."]
}

test "finishing after one changed hour gives a practice's usual closing" {
  set_time_limit(120s)
  tab = practice_of_real_day("noon")
  practice_hour(tab, 13)
  expect tab.is_visible("Next hour")
  finish(tab)
  expect scores(tab) == ["352", "126", "154"]
  expect comparison(tab) == ["You sold 10 cones more than on the real day."]
  expect tab.texts(css(".goals small")) == ["(352 to 154)", "(90%)", "(4 of 8)"]
  expect charted_places(tab) == [22, 9, 13, 13, 15, 14, 9, 6]
  expect tab.texts(css("h1")) == ["Practice"] and tab.count(css(".star")) == 0
  expect not tab.is_visible("Challenge a friend") and not tab.is_visible("Finish as before")
}

test "an hour whose replies are showing stays, and the finished hours can be reopened" {
  set_time_limit(240s)
  tab = practice_of_real_day("10 am")
  press_beach(tab, 48)
  tab.press("space")
  wait(1s)
  expect commentary(tab) == "Nonna Pia counts the customers at each place in reach…"
  finish(tab)
  expect scores(tab) == ["128", "190", "314"]
  expect comparison(tab) == ["You sold 214 cones fewer than on the real day."]
  closing = tab.screen()
  wait(10s)
  expect tab.screen() == closing

  tab.click(css("summary"))
  expect tab.texts(css("tbody tr:has(td + td) > :nth-child(2)")).map(cell => cell.cut(' ').0)
    == ["17", "6", "2", "11", "9", "6", "38", "39"]

  expect chosen_hour(tab) == ["1 pm"]
  tab.click("Practice from")
  expect cart_places(tab) == [11, 10, 12]
  expect marked_place(tab) == 13
  for _ in 0..3 { tab.press("backspace") }
  expect tab.is_visible("10 am") and marked_place(tab) == 1
  finish(tab)
  expect scores(tab) == real_scores
}

test "before means the real day, and never an earlier practice" {
  set_time_limit(240s)
  tab = practice_of_real_day("4 pm")
  practice_hour(tab, 19)
  tab.click("Next hour")
  wait(500ms)
  expect commentary(tab) == "The shade and the tide move, and so does the crowd."
  finish(tab)
  expect scores(tab) == ["361", "126", "145"]
  expect comparison(tab) == ["You sold 19 cones more than on the real day."]

  practice_from(tab, "3 pm")
  practice_hour(tab, 15)
  finish(tab)
  expect charted_places(tab) == [22, 9, 11, 13, 15, 15, 9, 6]
  expect scores(tab) == ["344", "136", "152"]
}

test "a practice of a finished practice keeps its earlier hours, and aims for the real day's places" {
  set_time_limit(240s)
  tab = practice_of_real_day("10 am")
  practice_hour(tab, 16)
  finish(tab)
  expect charted_places(tab) == [16, 9, 11, 12, 15, 14, 9, 6]
  expect scores(tab) == ["164", "178", "290"]
  expect comparison(tab) == ["You sold 178 cones fewer than on the real day."]

  practice_from(tab, "1 pm")
  practice_hour(tab, 14)
  finish(tab)
  expect charted_places(tab) == [16, 9, 11, 14, 14, 14, 9, 6]
  expect scores(tab) == ["122", "211", "299"]
  expect comparison(tab) == ["You sold 220 cones fewer than on the real day."]
}

fn expect_no_finishing(tab: BrowserTab) {
  before = (commentary(tab), scores(tab), tab.texts(css("#press")))
  tab.press("f")
  expect (commentary(tab), scores(tab), tab.texts(css("#press"))) == before
  expect tab.count(css(".dock")) == 1 and not tab.is_visible("Finish as before")
}

test "with every hour parked it just closes up, and only a real day's practice can finish" {
  set_time_limit(240s)
  tab = practice_of_real_day("5 pm")
  practice_hour(tab, 16)
  expect tab.is_visible("Finish as before")
  finish(tab)
  expect scores(tab) == ["349", "129", "154"]

  if each(true, false) {
    tab.click("Replay this day")
    await_button(tab, "Brake!")
    expect_no_finishing(tab)
    tab.press("space")
    expect_no_finishing(tab)
    await_button(tab, "Next hour")
    expect_no_finishing(tab)
  } else {
    tab.click("Choose a beach")
    tab.click("Practice")
    expect_no_finishing(tab)
    practice_hours(tab, real_day)
    practice_from(tab, "noon")
    expect_no_finishing(tab)
  }
}

test "finishing works at every moment of an hour, and nothing goes on behind the closing" {
  set_time_limit(240s)
  tab = open_tab(spit)
  skip_to_closing(tab, real_day)
  for button in ["Parking…", "Skip ahead", "Selling…", "Next hour", "Get ready…", "Park"] {
    practice_from(tab, "noon")
    press_beach(tab, 48 * 13)
    park_until(tab, button)
    tab.click("Finish as before")
    wait(6s)
    expect tab.count(css(".closing")) == 1 and scores(tab) == ["352", "126", "154"]
  }
}

test "where a rival has the real day's place, finishing is like pressing the beach there" {
  set_time_limit(240s)
  tab = practice_of_real_day("10 am")
  practice_hour(tab, 10)
  finish(tab)

  // A rival is at 9 when 11 am begins, and at 13 when 1 pm does.
  expect charted_places(tab) == [10, 8, 11, 12, 15, 14, 9, 6]
  tab.click(css("summary"))
  finished = (scores(tab), comparison(tab), tab.texts(css("tbody td")))

  practice_from(tab, "11 am")
  expect marked_place(tab) == 8
  practice_hours(tab, real_day[1..])
  tab.click(css("summary"))
  expect (scores(tab), comparison(tab), tab.texts(css("tbody td"))) == finished
}

test "finishing a better day changes neither the record nor another tab's game" {
  set_time_limit(120s)
  tab = practice_of_real_day("noon")
  other = start_game()
  other.press("space")
  (record, kept) = (other.stored(:local, "records"), other.stored(:local, "game"))
  other.close()
  expect record is not none and kept is not none

  practice_hour(tab, 13)
  finish(tab)
  expect scores(tab)[0] == "352"
  expect tab.stored(:local, "records") == record and tab.stored(:local, "game") == kept
}

test "a newer real day takes the place of the one before" {
  set_time_limit(240s)
  tab = practice_of_real_day("5 pm")
  finish(tab)
  tab.click("Replay this day")
  play_day(tab, [1, 8, 13, 13, 15, 15, 19, 19])

  // F has nothing to finish on a closing screen.
  finish(tab)
  expect tab.count(css(".earned")) == 3

  practice_from(tab, "10 am")
  finish(tab)
  expect charted_places(tab) == [1, 8, 13, 13, 15, 15, 19, 19]
  expect comparison(tab) == ["You sold the same as on the real day."]
}

test "a double press on Practice from doesn't press Finish as before, which takes its place" {
  set_time_limit(120s)
  tab = practice_of_real_day("noon")
  tab.resize(390, 844)
  finish_box = tab.bounding_box("Finish as before")
  finish(tab)
  tab.scroll_by(css("html"), 0.0, tab.bounding_box("Practice from").y - finish_box.y)
  expect tab.bounding_box("Practice from").overlaps(finish_box)

  tab.double_click("Practice from")
  wait(1s)
  expect tab.is_visible("Park") and tab.is_visible("4 pm")
}

test "random use of a practice from a real day breaks nothing" {
  set_time_limit(240s)
  practice_of_real_day("noon").run_random_steps(40)
}
