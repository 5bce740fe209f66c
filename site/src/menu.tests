import test_tabs { css, open_tab, wait }
import ./helpers { await_button, commentary, marked_place, scores, start_game }

with test_tabs

test "each beach has its own rivals" {
  tab = open_tab("/")
  expect tab.texts(css(".cart")) == ["N", "Y"]
  tab.click("The Riviera")
  expect tab.texts(css(".cart")) == ["N", "C", "Z", "Y"]
  tab.click("Pine Spit")
  tab.click("Start the day")
  expect tab.texts(css(".scores .name")) == ["You", "Nonna Pia", "Captain Cone"]
}

test "a link opens its beach and its day" {
  tab = open_tab("/?beach=riviera&day=77")
  tab.click("Start the day")
  expect commentary(tab) == "It's day 77 at The Riviera. Here we go!"
}

test "choosing another beach keeps the link's day" {
  tab = open_tab("/?beach=riviera&day=77")
  tab.click("Pine Spit")
  tab.click("Start the day")
  expect commentary(tab) == "It's day 77 at Pine Spit. Here we go!"
}

test "a broken link opens the first beach" {
  tab = open_tab(each("/?beach=moon&day=0", "/?day=10000", "/?day=soon"))
  tab.click("Start the day")
  expect commentary(tab).ends_with("at Gull Cove. Here we go!")
}

test "the pace sets how fast the cart rolls, and is remembered" {
  set_time_limit(120s)
  (pace, places) = each(("Amble", 2), ("Roll", 4), ("Runaway", 8))
  open_tab("/").click(pace)
  tab = start_game()
  wait(300ms)
  before = marked_place(tab)
  wait(1s)
  expect marked_place(tab) - before == places
}

test "a press on the beach doesn't park the cart before the day has started" {
  tab = open_tab("/")
  tab.click(css(".stage svg"))
  expect tab.is_visible("Start the day")
}

test "a double press of Space starts the day without braking" {
  tab = open_tab("/")
  tab.press("space")
  tab.press("space")
  await_button(tab, "Brake!")
}

test "leaving in the middle of a day asks first, and stops the rivals' turns" {
  tab = start_game()
  tab.press("space")
  tab.click("Choose a beach")
  tab.click("Keep selling")
  expect commentary(tab).starts_with("You park")

  tab.click("Choose a beach")
  tab.click("Leave")
  wait(6s)
  tab.click("Start the day")
  await_button(tab, "Brake!")
  expect scores(tab) == ["0", "0"] and tab.is_visible("10 am")
}

test "leaving while the crowd is on the move doesn't bring the old day back" {
  tab = start_game()
  tab.press("space")
  if each(false, true) {
    await_button(tab, "Selling…")
  } else {
    await_button(tab, "Next hour")
    tab.press("space")
  }

  tab.click("Choose a beach")
  tab.click("Leave")
  wait(3s)
  expect tab.is_visible("Start the day") and tab.count(css(".person")) == 56
}
