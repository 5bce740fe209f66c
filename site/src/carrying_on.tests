import random
import test_tabs { BrowserTab, css, open_tab, wait }
import ./helpers {
  await_button, carry_on_from, cart_places, commentary, far_left, keep_game, offers,
  offers_in_new_tab, park_until, place_of, play_day, play_hour, real_day, roll_to, scores, sight,
  spit, start_game,
}

with test_tabs

test "after a reload, the day carries on from the end of the last hour played" {
  set_time_limit(120s)
  tab = start_game(spit)
  play_day(tab, [12])
  play_hour(tab, 10)
  tab.reload()
  expect offers(tab) == ["Pine Spit, day 3, 11 am"] and tab.is_focused("Carry on")

  tab.click("Carry on")
  expect cart_places(tab) == [10, 9, 14] and scores(tab) == ["12", "52", "64"]
  expect commentary(tab) == "You sold 7 cones. Place 8 would have sold 29."
  expect tab.count(css(".tile")) == 22 and tab.texts(css(".taken")) == ["N", "C"]
  expect tab.attribute(css(".taken.seller-nonna"), "transform") == "translate({11 * 48} 196)"
  expect tab.attribute(css(".taken.seller-captain"), "transform") == "translate({16 * 48} 196)"
}

// What the big button says at each hour's interruption.
const moments: List<Text> = [
  "Braking…", "Skip ahead", "Selling…", "Next hour", "Get ready…", "Brake!", "Braking…", "Close up",
]

test "a day that's interrupted in every hour looks, and ends, just like one that isn't" {
  set_time_limit(600s)
  (seed, address) = each((1, "/?beach=cove&day=8"), (2, "/?beach=riviera&day=9999"))
  var rng = random.new(seed)
  steady = open_tab(address, browser: "steady")
  steady.set_frame_rate(10)
  steady.click("Start the day")
  var tab = start_game(address)
  for moment in moments {
    taken = cart_places(tab)[1..]
    free = List.filled_by(24, i => i + 1).filter(place => not taken.has(place))
    place = free[rng.below(free.size)]
    play_hour(steady, place)
    await_button(tab, "Brake!")
    roll_to(tab, place)
    park_until(tab, moment)
    if rng.below(2) == 0 {
      tab.reload()
    } else {
      tab.close()
      tab = open_tab("/")
    }

    tab.set_frame_rate(10)
    tab.click("Carry on")
    wait(1s)
    expect sight(tab) == sight(steady) and tab.address() == address
    for either in [tab, steady] { either.press("space") }
  }

  for either in [tab, steady] { either.click(css("summary")) }
  expect tab.texts(css(".closing")) == steady.texts(css(".closing"))
  expect tab.count(css(".earned")) == steady.count(css(".earned"))
}

test "a brake is kept before any rival has moved" {
  set_time_limit(120s)
  tab = start_game(spit)
  roll_to(tab, 22)
  park_until(tab, "Braking…")
  tab.reload()
  tab.click("Carry on")
  expect cart_places(tab) == [22, 11, 17] and scores(tab) == ["10", "32", "14"]

  wait(1s)
  tab.press("space")
  play_day(tab, real_day[1..])
  expect scores(tab) == ["342", "136", "154"] and tab.count(css(".earned")) == 2
}

test "a day that's played out sets no record until it's carried on and closed up" {
  set_time_limit(120s)
  first = start_game(spit)
  play_day(first, real_day[..7])
  play_hour(first, real_day[7])
  first.close()

  tab = open_tab("/")
  expect tab.texts(css(".record")) == ["", "", ""] and offers(tab) == ["Pine Spit, day 3, 5 pm"]
  tab.click("Carry on")
  expect tab.address() == spit and tab.stored(:local, "records") is none
  wait(1s)
  tab.click("Close up")
  tab.reload()
  expect tab.texts(css(".record")) == ["", "Best: 342 cones", ""] and tab.count(css(".earned")) == 2
  expect offers(tab) == []
}

// Plays the first hour at the spit, in a tab of its own.
fn parked_at(place: Int) -> BrowserTab {
  tab = start_game(spit)
  play_hour(tab, place)
  tab
}

fn leave(tab: BrowserTab) {
  tab.click("Choose a beach")
  tab.click("Leave")
}

test "the last brake in any tab decides what's kept, and leaving forgets only that tab's game" {
  set_time_limit(120s)
  first = parked_at(12)
  second = start_game("/?beach=cove&day=8")
  expect offers_in_new_tab() == ["Pine Spit, day 3, 10 am"]
  second.press("space")
  leave(first)
  expect offers_in_new_tab() == ["Gull Cove, day 8, 10 am"]
  leave(second)
  expect offers(second) == [] and offers(first) == [] and offers_in_new_tab() == []
}

test "a kept game that couldn't have been played isn't offered, and harms nothing else" {
  set_time_limit(120s)
  sound = `{"stamp":"a","beach":"spit","number":3,"parkings":[0]}`
  damaged = each(
    "nonsense",
    sound.replace("[0]", "[0,0,0,0,0,0,0,0,0]"),
    sound.replace("[0]", "[7]"),
    sound.replace("[0]", "[11,10]"),
    sound.replace("[0]", "[24]"),
    sound.replace("[0]", "[]"),
    sound.replace("spit", "moon"),
    sound.replace("3", "10000"),
  )
  tab = open_tab(spit)
  tab.click("Amble")
  tab.store(:local, "records", `{"spit":{"stars":2,"cones":342}}`)
  tab.store(:local, "game", sound)
  expect offers(tab) == ["Pine Spit, day 3, 10 am"]

  tab.store(:local, "game", damaged)
  tab.reload()
  expect offers(tab) == [] and tab.is_focused("Start the day")
  tab.set_frame_rate(10)
  tab.click("Start the day")
  await_button(tab, "Brake!")
  tab.press("space")
  tab.reload()
  expect offers(tab) == ["Pine Spit, day 3, 10 am"]
  expect tab.texts(css(".record")) == ["", "Best: 342 cones", ""]
  expect tab.attribute("Amble", "aria-pressed") == "true"
}

test "leaving doesn't forget another tab's game, even one on the same day" {
  set_time_limit(120s)
  first = parked_at(12)
  if each(false, true) {
    _ = parked_at(12)
    leave(first)
    expect offers(first) == ["Pine Spit, day 3, 10 am"]
  } else {
    second = carried_on()
    second.press("space")
    play_hour(second, 10)
    leave(first)
    expect offers(first) == ["Pine Spit, day 3, 11 am"]
  }
}

fn carried_on() -> BrowserTab {
  tab = open_tab("/")
  tab.set_frame_rate(10)
  tab.click("Carry on")
  wait(1s)
  tab
}

test "leaving a game that was carried on forgets it, but only once that's confirmed" {
  set_time_limit(120s)
  parked_at(12).close()
  start_game(spit).click("Choose a beach")
  tab = carried_on()
  tab.click("Choose a beach")
  tab.click("Keep selling")
  expect offers_in_new_tab() == ["Pine Spit, day 3, 10 am"]
  leave(tab)
  expect offers_in_new_tab() == []
}

test "closing up doesn't forget a game that was kept while this tab slept" {
  set_time_limit(120s)
  keep_game(open_tab("/"), far_left, beach: "cove", day: 8)
  tab = carried_on()
  keep_game(tab, [1, 1], beach: "cove", day: 8, stamp: "other", is_heard: false)
  tab.click("Close up")
  expect tab.is_visible("Replay this day") and offers_in_new_tab() == ["Gull Cove, day 8, 11 am"]
}

test "a menu that missed a brake doesn't take it back" {
  tab = open_tab("/")
  keep_game(tab, [1], beach: "cove", day: 8)
  keep_game(tab, [1, 5], beach: "cove", day: 8, is_heard: false)
  tab.click("Carry on")
  expect tab.is_visible("11 am") and place_of(tab, "you") == 5
}

test "a brake that can't be saved isn't taken back either, and the next one is kept" {
  set_time_limit(120s)
  tab = parked_at(12)
  tab.set_storage_full(true)
  tab.press("space")
  play_hour(tab, 10)
  expect scores(tab) == ["12", "52", "64"] and offers_in_new_tab() == []
  expect tab.has_text(css("body"), "couldn't be saved")

  tab.set_storage_full(false)
  tab.press("space")
  play_hour(tab, 1)
  expect offers_in_new_tab() == ["Pine Spit, day 3, noon"]
}

// Brakes once with the storage full, in the first hour at the spit or else in the last.
fn after_failed_brake(is_last_hour: Bool) -> BrowserTab {
  tab = open_tab(spit)
  tab.set_frame_rate(4)
  if is_last_hour { carry_on_from(tab, real_day[..7]) }
  tab.click(if is_last_hour { "Next hour" } else { "Start the day" })
  await_button(tab, "Brake!")
  tab.set_storage_full(true)
  tab.press("space")
  await_button(tab, if is_last_hour { "Close up" } else { "Next hour" })
  tab
}

// Closes up if the day is over, or else leaves, and ends at the menu.
fn end_game(tab: BrowserTab) {
  if tab.is_visible("Close up") {
    tab.click("Close up")
    tab.click("Choose a beach")
  } else {
    leave(tab)
  }
}

test "after a brake that couldn't be saved, leaving or closing up spares another tab's game" {
  set_time_limit(120s)
  first = after_failed_brake(each(false, true))
  first.set_storage_full(false)
  second = start_game("/?beach=cove&day=8")
  second.press("space")
  second.close()
  end_game(first)
  expect offers_in_new_tab() == ["Gull Cove, day 8, 10 am"]
  expect offers(first) == ["Gull Cove, day 8, 10 am"]
}

test "with the storage still full, a game that's been left or closed up isn't offered" {
  set_time_limit(120s)
  tab = after_failed_brake(each(false, true))
  end_game(tab)
  expect tab.is_visible("Start the day") and offers(tab) == []
}

// Brakes in the next hour of this tab's game, or in the first of a new one, and gives that hour.
fn brake_again(tab: BrowserTab, is_full: Bool) -> Text {
  tab.set_frame_rate(2)
  tab.click(if tab.is_visible("Start the day") { "Start the day" } else { "Next hour" })
  await_button(tab, "Brake!")
  tab.set_storage_full(is_full)
  tab.press("space")
  tab.set_storage_full(false)
  wait(10s)
  if tab.is_visible("Dismiss") { tab.click("Dismiss") }
  wait(1s)
  tab.texts(css(".conditions strong")).join("")
}

test "whichever brakes can't be saved, a game is lost only to a later one or by its own tab" {
  set_time_limit(480s)
  var rng = random.new(each(1..=4))
  tabs = [
    (open_tab(spit), "Pine Spit, day 3"),
    (open_tab("/?beach=cove&day=8"), "Gull Cove, day 8"),
  ]

  // What should be offered, and the tab that's still playing that game.
  var kept = List<Text>(), player: Int? = none
  for _ in 0..12 {
    (turn, step) = (rng.below(2), rng.below(6))
    (tab, title) = tabs[turn]
    if step < 4 or tab.is_visible("Start the day") {
      is_full = step % 2 == 0
      hour = brake_again(tab, is_full)
      if not is_full { (kept, player) = (["{title}, {hour}"], turn) }
      if is_full and player == turn { (kept, player) = ([], none) }
    } else if step == 4 {
      leave(tab)
      if player == turn { (kept, player) = ([], none) }
    } else {
      tab.reload()
      if player == turn { player = none }
    }

    expect offers_in_new_tab() == kept
    for (either, _) in tabs {
      if either.is_visible("Start the day") { expect offers(either) == kept }
    }
  }
}

test "Carry on has the focus only when the address names its beach and its day" {
  set_time_limit(120s)
  (address, focused) = each(
    ("/?beach=cove&day=8", "Carry on"),
    ("/?beach=cove&day=9", "Start the day"),
    ("/?beach=spit&day=8", "Start the day"),
    ("/?beach=moon&day=8", "Start the day"),
    ("/?day=8", "Start the day"),
    ("/", "Start the day"),
  )
  tab = open_tab(address)
  keep_game(tab, [1], beach: "cove", day: 8)
  tab.reload()
  expect offers(tab) == ["Gull Cove, day 8, 10 am"] and tab.is_focused(focused)
  tab.press_in("Another day", "enter")
  expect tab.is_focused("Another day")
}

test "a double press of Carry on stays at the end of the hour" {
  tab = open_tab("/?beach=cove&day=8")
  keep_game(tab, [1], beach: "cove", day: 8)
  tab.reload()
  tab.press("space")
  tab.press("space")
  wait(2s)
  expect tab.is_visible("10 am") and tab.is_focused("Next hour")
}
