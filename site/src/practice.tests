import test_tabs { BrowserTab, css, open_tab, role, wait }
import ./helpers {
  await_button, cart_places, chosen_hour, commentary, comparison, mark_if_shown, marked_place,
  offers, park_until, play_day, practice_from, practice_hour, practice_hours, press_beach, real_day,
  replies, riviera, roll_to, scores, sight, skip_to_closing, spit, start_game, start_practice,
  towels,
}

with test_tabs

fn bubbles(tab: BrowserTab) -> List<Text> { tab.texts(css(".bubble")) }

fn says_practice(tab: BrowserTab) -> Bool { tab.texts(css("h1")) == ["Practice"] }

test "the arrows move the mark over free places, and each try shows the replies" {
  set_time_limit(120s)
  is_by_key = each(true, false)
  tab = start_practice()
  wait(3s)
  expect says_practice(tab) and tab.is_visible("10 am") and tab.is_focused("Park")
  expect marked_place(tab) == 1 and tab.count(css(".tile")) == 0
  expect tab.is_disabled("Take back")
  [mark, cart] = tab.bounding_boxes(css(".target rect, .cart.seller-you")) else panic("no mark")
  expect mark.y + mark.height > cart.y + cart.height + 20.0

  for step, side in ["left"][..] + ["right"; 7] {
    if is_by_key { tab.press(side) } else { tab.tap("Move the mark {side}") }
    expect marked_place(tab) == [1, 2, 3, 4, 5, 6, 7, 9][step]
    if step == 6 {
      expect cart_places(tab) == [1, 8, 18] and replies(tab) == [6, 16]
      expect commentary(tab)
        == "At place 7 you'd sell 10. Nonna Pia would move to 6. Captain Cone would move to 16."
    }
  }

  expect commentary(tab)
    == "At place 9 you'd sell 13. Nonna Pia would stay at 8. Captain Cone would move to 16."
  expect bubbles(tab) == ["13", "17", "26"] and towels(tab) == [13, 17, 26]
  expect replies(tab) == [8, 16] and tab.count(css(".reply")) == 1
  expect scores(tab) == ["0", "0", "0"] and tab.count(css(".tile")) == 0

  if is_by_key { tab.press("left") } else { tab.tap("Move the mark left") }
  expect marked_place(tab) == 7
}

test "a press on the beach moves the mark to the nearest free place, and doesn't park" {
  set_time_limit(120s)
  tab = start_practice()
  press_beach(tab, 48 * 18)
  wait(3s)
  expect marked_place(tab) == 17 and tab.is_visible("Park") and bubbles(tab) == ["7", "32", "17"]
  expect replies(tab) == [11, 18]
  expect commentary(tab)
    == "At place 17 you'd sell 7. Nonna Pia would move to 11. Captain Cone would stay at 18."

  // Places 12 and 13 meet at 600, and Captain Cone's is still the nearest at 884.
  for (width, height) in [(1280, 800), (390, 844)] {
    tab.resize(width, height)
    for (x, place) in [(8, 1), (594, 12), (606, 13), (884, 17), (894, 19), (1192, 24)] {
      press_beach(tab, x)
      expect marked_place(tab) == place
    }
  }

  tab.press("right")
  expect marked_place(tab) == 24

  tab.finger_down(css(".stage svg"), 480.0, 560.0)
  tab.finger_up()
  expect marked_place(tab) == 10 and tab.is_visible("Park")
}

test "parking gives what the try showed, in practice and in a real game" {
  set_time_limit(120s)
  tab = start_practice(riviera)
  press_beach(tab, 48 * 12)
  expect commentary(tab)
    == "At place 12 you'd sell 5. Nonna Pia would move to 9. Captain Cone would move to 11. "
      + "Zippy would move to 19."
  expect bubbles(tab) == ["5", "24", "9", "18"]
  expect cart_places(tab) == [1, 6, 13, 20] and replies(tab) == [9, 11, 19]

  // Nonna's arrow starts under her cart, and its tip is just past the middle of place 9.
  expect tab.attribute(css(".reply.seller-nonna .shaft"), "d") == "M 288 191 V 198 H 421"
  expect tab.attribute(css(".reply.seller-nonna .arrowhead"), "d") == "M 437 198 l -16 -7 v 14 z"
  tab.tap("Park")

  real = start_game(riviera)
  roll_to(real, 12)
  expect real.count(css(".reply")) == 0
  real.press("space")
  for either in [tab, real] {
    await_button(either, "Next hour")
    expect cart_places(either) == [12, 9, 11, 19] and scores(either) == ["5", "24", "9", "18"]
    expect either.texts(css(".tile.yours")) == ["5"]
  }
}

test "once the cart has parked, the mark is gone until the next hour, and starts at the cart" {
  set_time_limit(120s)
  tab = start_practice()
  practice_hour(tab, 12)
  tab.press("space")
  tab.press("right")
  press_beach(tab, 48 * 3)
  expect tab.count(css(".target")) == 0 and tab.is_disabled("Move the mark left")
  await_button(tab, "Park")
  expect marked_place(tab) == 12 and tab.is_visible("11 am") and says_practice(tab)
}

test "parkings are taken back an hour at a time, as far as 10 am" {
  set_time_limit(240s)
  tab = start_practice()
  press_beach(tab, 48 * 12)
  first_try = sight(tab)
  practice_hours(tab, [12])
  practice_hour(tab, 10)
  expect scores(tab) == ["12", "52", "64"]
  expect tab.attribute(css(".tile.yours"), "transform") == "translate({10 * 48} 196)"
  expect tab.attribute(css(".tile.best"), "transform") == "translate({8 * 48} 196)"

  tab.tap("Take back")
  expect tab.is_visible("11 am") and cart_places(tab) == [12, 11, 16] and marked_place(tab) == 10
  expect scores(tab) == ["5", "27", "24"] and tab.count(css(".tile")) == 0

  // Space is still Park, though the focus is on another button.
  practice_hour(tab, 8)
  expect cart_places(tab) == [8, 14, 15] and scores(tab) == ["34", "48", "46"]
  tab.press_in("Take back", "space")
  await_button(tab, "Park")
  expect tab.is_visible("noon")

  tab.double_click("Take back")
  expect tab.is_visible("10 am") and tab.count(css(".person")) == 56 and sight(tab) == first_try
  expect cart_places(tab) == [1, 8, 18] and marked_place(tab) == 12
  expect scores(tab) == ["0", "0", "0"] and tab.is_disabled("Take back")
  tab.press("backspace")
  expect sight(tab) == first_try

  tab.press("space")
  wait(1s)
  expect commentary(tab) == "Nonna Pia counts the customers at each place in reach…"
  tab.press("backspace")
  wait(10s)
  expect sight(tab) == first_try
}

test "whenever a parking is taken back, the day is as it was before it, and stays so" {
  set_time_limit(240s)
  tab = start_practice(riviera)
  practice_hours(tab, [12])
  press_beach(tab, 48 * 3)
  before = sight(tab)
  for button in ["Parking…", "Skip ahead", "Selling…", "Next hour", "Get ready…", "Park"] {
    park_until(tab, button)

    // A key that's held down takes back one parking, and not the one before it.
    tab.key_down("backspace")
    tab.key_repeat("backspace")
    tab.key_up("backspace")
    expect sight(tab) == before
    wait(2s)
    expect sight(tab) == before
  }
}

test "a double press on Practice neither parks nor moves the mark" {
  set_time_limit(120s)
  tab = open_tab(spit)
  if each(true, false) {
    tab.double_click("Practice")
  } else {
    tab.press_in("Practice", "space")
    tab.press("space")
  }

  wait(1s)
  expect tab.is_visible("Park") and marked_place(tab) == 1
}

test "a practice earns nothing, and leaves the kept game as it was" {
  set_time_limit(240s)
  tab = start_game(spit)
  roll_to(tab, 12)
  tab.press("space")
  tab.reload()
  kept = tab.stored(:local, "game")

  tab.set_frame_rate(4)
  tab.click("Practice")
  practice_hours(tab, real_day)
  tab.press("backspace")
  expect scores(tab) == ["342", "136", "154"] and says_practice(tab)
  expect tab.count(css(".goals small")) == 3 and tab.count(css(".star")) == 0
  expect tab.is_visible("Replay this day") and not tab.is_visible("Challenge a friend")
  expect comparison(tab) == []

  practice_from(tab, "noon")
  tab.press("space")
  tab.reload()
  expect tab.stored(:local, "game") == kept and tab.stored(:local, "records") is none
  expect tab.attribute("Pine Spit", "aria-pressed") == "true" and tab.is_visible("Day 3")
  expect tab.texts(css(".record")) == ["", "", ""]
  expect offers(tab) == ["Pine Spit, day 3, 10 am"]
  tab.click("Carry on")
  expect cart_places(tab) == [12, 11, 16] and scores(tab) == ["5", "27", "24"]
}

test "leaving a practice asks nothing, and a reload opens the menu at its beach and day" {
  set_time_limit(120s)
  tab = start_practice("/")
  address = tab.address()
  expect address.starts_with("/?beach=cove&day=")
  practice_hour(tab, 12)
  if each(true, false) { tab.click("Choose a beach") } else { tab.reload() }
  expect tab.count(role(:dialog)) == 0 and not says_practice(tab) and tab.address() == address
  expect tab.is_visible("Day {address.cut_last('=').1 else ""}") and not tab.is_visible("Carry on")

  tab.click("Start the day")
  await_button(tab, "Brake!")
  expect scores(tab) == ["0", "0"]
}

// Presses each of practice's keys, none of which may change what the page says.
fn expect_dead_keys(tab: BrowserTab) {
  for key in ["left", "right", "backspace"] {
    before = (commentary(tab), mark_if_shown(tab), cart_places(tab), scores(tab))
    tab.press(key)
    expect (commentary(tab), mark_if_shown(tab), cart_places(tab), scores(tab)) == before
  }

  expect not tab.has_text(css("body"), "Practice") and not tab.is_visible("Take back")
  expect tab.count(css(".reply")) == 0
}

test "a real day is practiced from its weakest hour, and each practice is compared with it" {
  set_time_limit(480s)
  tab = start_game(spit)
  play_day(tab, real_day)
  expect scores(tab) == ["342", "136", "154"] and tab.count(css(".earned")) == 2
  expect chosen_hour(tab) == ["4 pm"] and comparison(tab) == [] and not says_practice(tab)
  expect tab.texts(css("option"))
    == ["10 am", "11 am", "noon", "1 pm", "2 pm", "3 pm", "4 pm", "5 pm"]
  record = tab.stored(:local, "records")

  tab.double_click("Practice from")
  wait(500ms)
  expect says_practice(tab) and tab.is_visible("4 pm")
  expect cart_places(tab) == [14, 22, 21] and marked_place(tab) == 9
  expect scores(tab) == ["258", "109", "129"]
  practice_hours(tab, [19, 16])
  expect scores(tab) == ["369", "121", "142"]
  expect comparison(tab) == ["You sold 27 cones more than on the real day."]
  expect tab.texts(css(".goals small")) == ["(369 to 142)", "(94%)", "(4 of 8)"]
  expect tab.count(css(".star")) == 0 and not tab.is_visible("Challenge a friend")
  expect tab.count(css(".panels svg[aria-label]")) == 3 and chosen_hour(tab) == ["noon"]

  practice_from(tab, "5 pm")
  expect marked_place(tab) == 16 and tab.is_focused("Park")
  practice_hours(tab, [19])
  expect scores(tab)[0] == "370"
  expect comparison(tab) == ["You sold 28 cones more than on the real day."]

  tab.click("Replay this day")
  await_button(tab, "Brake!")
  roll_to(tab, 12)
  expect_dead_keys(tab)
  tab.press("space")
  expect_dead_keys(tab)
  await_button(tab, "Next hour")
  expect_dead_keys(tab)

  tab.reload()
  expect tab.stored(:local, "records") == record and tab.count(css(".earned")) == 2
  expect tab.texts(css(".record")) == ["", "Best: 342 cones", ""]
  expect offers(tab) == ["Pine Spit, day 3, 10 am"]
}

test "a practice can sell fewer than the real day, or the same, and take back its hours" {
  set_time_limit(240s)

  // This day's last hour sells one more at 19 than at 16.
  tab = open_tab(spit)
  skip_to_closing(tab, [22, 9, 11, 13, 15, 14, 19, 19])
  practice_from(tab, "5 pm")
  practice_hours(tab, [16])
  expect comparison(tab) == ["You sold 1 cone fewer than on the real day."]
  practice_from(tab, "5 pm")
  practice_hours(tab, [19])
  expect comparison(tab) == ["You sold the same as on the real day."]

  practice_from(tab, "5 pm")
  for place in [19, 14, 15, 13, 11, 9, 22] {
    tab.press("backspace")
    expect marked_place(tab) == place
  }

  expect tab.is_visible("10 am") and tab.is_disabled("Take back") and scores(tab) == ["0", "0", "0"]

  // A practice from the menu has no real day behind it.
  tab.click("Choose a beach")
  tab.click("Practice")
  practice_hours(tab, real_day)
  expect scores(tab)[0] == "342" and comparison(tab) == []
  tab.click("Play a new day")
  await_button(tab, "Brake!")
  expect not says_practice(tab) and tab.address() != spit
}

test "a perfect day suggests 10 am, and practicing it leaves another tab's game alone" {
  set_time_limit(240s)
  tab = open_tab(spit)
  skip_to_closing(tab, [1, 8, 13, 13, 15, 15, 19, 19])
  expect tab.count(css(".earned")) == 3 and chosen_hour(tab) == ["10 am"]
  practice_from(tab, "5 pm")

  other = start_game(riviera)
  other.press("space")
  kept = other.stored(:local, "game")
  other.close()
  practice_hours(tab, [19])
  practice_from(tab, "noon")
  tab.click("Choose a beach")
  expect kept is not none and tab.stored(:local, "game") == kept
  expect offers(tab) == ["The Riviera, day 3, 10 am"]
}

test "random use of a practice breaks nothing" {
  set_time_limit(240s)
  tab = start_practice(riviera)
  practice_hours(tab, [12])
  tab.run_random_steps(60)
}
