import test_tabs { css, wait }
import ./helpers { await_button, commentary, roll_to, start_game }

with test_tabs

// The figures here come from counting the towels in a picture of day 3 at the cove.
test "the bubbles count each cart's towels as the player rolls" {
  tab = start_game()
  roll_to(tab, 12)
  expect tab.texts(css(".bubble")) == ["34", "22"]
  expect tab.count(css(".towel.seller-you")) == 34
}

test "the colored line covers the three places on each side of Nonna" {
  tab = start_game()

  // She's at place 16, and the line overhangs the middles of 13 and 19 by 16 units.
  expect tab.attribute(css(".reach line"), "x1") == "{13 * 48 - 16}"
  expect tab.attribute(css(".reach line"), "x2") == "{19 * 48 + 16}"
}

test "a rival's tiles show what it would sell at each place in reach" {
  tab = start_game()
  roll_to(tab, 12)
  tab.press("space")
  wait(1s)

  // At place 19 she'd have the 16 people right of the halfway lane, and one of the 3 in it.
  expect tab.texts(css(".tiles.seller-nonna .tile")) == ["24", "24", "23", "22", "21", "20", "17"]
  expect tab.count(css(".tile.best")) == 2
}

test "after a poor choice, the review names the best place" {
  tab = start_game()
  roll_to(tab, 15)
  tab.press("space")
  wait(2s)
  expect commentary(tab) == "Nonna Pia hops over you, from place 16 to 14!"
  await_button(tab, "Next hour")
  expect commentary(tab).starts_with("You sold 21 cones. Place 13 would have sold 33.")
  expect tab.count(css(".tile")) == 23 and tab.texts(css(".tile.best")) == ["33"]
  expect tab.attribute(css(".tile.best"), "transform") == "translate({13 * 48} 196)"
}

test "the place that the review names does sell that much" {
  tab = start_game()
  roll_to(tab, 13)
  tab.press("space")
  await_button(tab, "Next hour")
  expect commentary(tab).starts_with("You sold 33 cones. Perfect!")
}

test "the tile where the player parked has a ring, whether or not it's the best" {
  set_time_limit(120s)
  (place, sold, best_and_yours) = each((12, "32", 0), (13, "33", 1))
  tab = start_game()
  roll_to(tab, place)
  tab.press("space")
  await_button(tab, "Skip ahead")
  expect tab.count(css(".tile")) > 0 and tab.count(css(".ring")) == 0

  await_button(tab, "Next hour")
  expect tab.texts(css(".tile.yours:has(.ring)")) == [sold] and tab.count(css(".ring")) == 1
  expect tab.attribute(css(".tile.yours"), "transform") == "translate({place * 48} 196)"
  expect tab.count(css(".tile.best.yours")) == best_and_yours

  // On an upright phone these two are in different rows, and either ring still meets the cart.
  tab.resize(390, 844)
  wait(1s)
  expect tab.bounding_box(css(".ring")).overlaps(tab.bounding_box(css(".cart.seller-you")))
}
