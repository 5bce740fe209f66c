import test_tabs { css, open_tab, role, wait }
import ./helpers {
  commentary, far_left, marked_place, practice_from, practice_hours, skip_to_closing, spit,
  start_game, start_practice,
}

with test_tabs

test "the help states the tie rule and each rival's reach" {
  tab = start_game()
  tab.click("How to play")
  expect tab.has_text(role(:dialog), "split evenly, and an odd one out goes left")
  expect tab.texts(css(".rivals li"))
    == ["Nonna Pia reaches 3 places", "Captain Cone reaches 2 places", "Zippy reaches 5 places"]
}

test "Space doesn't brake while the help is open, and does once it has closed" {
  tab = start_game()
  tab.press("?")
  tab.press_in("Got it", "space")
  expect tab.count(role(:dialog)) == 0 and tab.is_visible("Brake!")

  wait(1s)
  tab.press_in("How to play", "space")
  expect tab.count(role(:dialog)) == 0 and commentary(tab).starts_with("You park")
}

test "the help explains practice, whose keys do nothing while it's open" {
  set_time_limit(120s)
  tab = start_practice()
  practice_hours(tab, [12])
  tab.press("?")
  expect tab.has_text(role(:dialog), "“Take back” undoes your latest parking")
  expect tab.has_text(role(:dialog), "In practice, try the next place on the left")
  for key in ["right", "backspace", "escape"] { tab.press(key) }
  expect tab.count(role(:dialog)) == 0 and tab.is_visible("11 am") and marked_place(tab) == 12

  tab.press("right")
  expect marked_place(tab) == 13
}

test "the help explains Finish as before, and F does nothing while it's open" {
  set_time_limit(120s)
  tab = open_tab(spit)
  skip_to_closing(tab, far_left)
  practice_from(tab, "noon")
  tab.press("?")
  expect tab.has_text(role(:dialog), "“Finish as before” parks each hour that's left where you")
  expect tab.has_text(role(:dialog), "In practice from a real day, finish as before")
  for key in ["f", "escape"] { tab.press(key) }
  expect tab.count(role(:dialog)) == 0 and tab.is_visible("Park")

  tab.press("f")
  expect tab.count(css(".closing")) == 1
}
