import test_tabs { BrowserTab, css }
import ./playing { commentary, place_of, play_day, play_hour, scores, start_game }

with test_tabs

const spit = "/?beach=spit&day=3"

// The game that the menu offers to carry on, if there is one.
fn offers(tab: BrowserTab) -> List<Text> { tab.texts(css(".carry-on small")) }

fn cart_places(tab: BrowserTab) -> List<Int> {
  ["you", "nonna", "captain"].map(seller => place_of(tab, seller))
}

test "after a reload, the day carries on from the end of the last hour played" {
  set_time_limit(120s)
  tab = start_game(spit)
  play_day(tab, [12])
  play_hour(tab, 10)
  tab.reload()
  expect offers(tab) == ["Pine Spit, day 3, 11 am"] and tab.is_focused("Carry on")

  tab.click("Carry on")
  expect cart_places(tab) == [10, 9, 14] and scores(tab) == ["12", "52", "64"]
  expect commentary(tab) == "You sold 7 cones. Place 8 would have sold 29."
  expect tab.count(css(".tile")) == 22
}
