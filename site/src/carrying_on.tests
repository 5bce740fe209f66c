import random
import test_tabs { BrowserTab, css, open_tab, wait }
import ./playing {
  await_button, commentary, place_of, play_day, play_hour, position, roll_to, scores, start_game,
}

with test_tabs

const spit = "/?beach=spit&day=3"

// The game that the menu offers to carry on, if there is one.
fn offers(tab: BrowserTab) -> List<Text> { tab.texts(css(".carry-on small")) }

fn cart_places(tab: BrowserTab) -> List<Int> {
  ["you", "nonna", "captain"].map(seller => place_of(tab, seller))
}

test "after a reload, the day carries on from the end of the last hour played" {
  set_time_limit(120s)
  tab = start_game(spit)
  play_day(tab, [12])
  play_hour(tab, 10)
  tab.reload()
  expect offers(tab) == ["Pine Spit, day 3, 11 am"] and tab.is_focused("Carry on")

  tab.click("Carry on")
  expect cart_places(tab) == [10, 9, 14] and scores(tab) == ["12", "52", "64"]
  expect commentary(tab) == "You sold 7 cones. Place 8 would have sold 29."
  expect tab.count(css(".tile")) == 22
}

// The address and every word and figure, and then the sea, the carts and some of the towels.
fn sight(tab: BrowserTab) -> (Text, Text?, List<(F64, F64)>) {
  carts = ["you", "nonna", "captain", "zippy"][..scores(tab).size].map(it => ".cart.seller-{it}")
  towels = [1, 19, 56].map(towel => ".towel:nth-child({towel})")
  (
    tab.screen().cut('\n').1 else "",
    tab.attribute(css(".sea"), "d"),
    (carts + towels).map(selector => position(tab, selector)),
  )
}

// Brakes, and plays on until the big button says this.
fn brake_until(tab: BrowserTab, place: Int, button: Str) {
  await_button(tab, "Brake!")
  roll_to(tab, place)
  tab.press("space")
  if button is "Get ready…" | "Brake!" {
    await_button(tab, "Next hour")
    tab.press("space")
  }

  await_button(tab, button)
}

// What the big button says at each hour's interruption.
const moments: List<Text> = [
  "Braking…", "Skip ahead", "Selling…", "Next hour", "Get ready…", "Brake!", "Braking…", "Close up",
]

test "a day that's interrupted in every hour looks, and ends, just like one that isn't" {
  set_time_limit(300s)
  (seed, address) = each((1, "/?beach=cove&day=8"), (2, "/?beach=riviera&day=9999"))
  var rng = random.new(seed)
  steady = open_tab(address, browser: "steady")
  steady.set_frame_rate(10)
  steady.click("Start the day")
  var tab = start_game(address)
  for moment in moments {
    taken = ["nonna", "captain", "zippy"][..scores(tab).size - 1].map(it => place_of(tab, it))
    free = List.filled_by(24, i => i + 1).filter(place => not taken.has(place))
    place = free[rng.below(free.size)]
    play_hour(steady, place)
    brake_until(tab, place, moment)
    if rng.below(2) == 0 {
      tab.reload()
    } else {
      tab.close()
      tab = open_tab("/")
    }

    tab.set_frame_rate(10)
    tab.click("Carry on")
    wait(1s)
    expect sight(tab) == sight(steady) and tab.address() == address
    for either in [tab, steady] { either.press("space") }
  }

  for either in [tab, steady] { either.click(css("summary")) }
  expect tab.texts(css(".closing")) == steady.texts(css(".closing"))
  expect tab.count(css(".earned")) == steady.count(css(".earned"))
}
