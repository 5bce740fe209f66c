import test_tabs { css, role }
import ./playing { commentary, start_game }

with test_tabs

test "the help states the tie rule and each rival's reach" {
  tab = start_game()
  tab.click("How to play")
  expect tab.has_text(role(:dialog), "split evenly, and an odd one out goes left")
  expect tab.texts(css(".rivals li"))
    == ["Nonna Pia reaches 3 places", "Captain Cone reaches 2 places", "Zippy reaches 5 places"]
}

test "Space doesn't brake while the help is open, and does once it has closed" {
  tab = start_game()
  tab.press("?")
  tab.press_in("Got it", "space")
  expect tab.count(role(:dialog)) == 0 and tab.is_visible("Brake!")

  tab.press_in("How to play", "space")
  expect tab.count(role(:dialog)) == 0 and commentary(tab).starts_with("You park")
}
