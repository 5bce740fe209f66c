import random
import test_tabs { BrowserTab, css, open_tab, wait }
import ./helpers {
  far_left, keep_game, offers, play_day, play_hour, practice_from, real_day, scores,
  skip_to_closing, spit, start_game,
}

with test_tabs

// Each beach's stars and its best sales, as this tab's menu shows them.
fn records_in(tab: BrowserTab) -> List<Text> {
  ["Gull Cove", "Pine Spit", "The Riviera"].map(beach => {
    card = ".beach[aria-label='{beach}']"
    stars = tab.count(css("{card} .earned"))
    expect tab.name_of(css("{card} .record > span")) == "{stars} of 3 stars"
    best = tab.texts(css("{card} .record")).join("")
    if best.is_empty() { "{stars}" } else { "{stars} {best}" }
  })
}

fn shown_records() -> List<Text> {
  tab = open_tab("/")
  shown = records_in(tab)
  tab.close()
  shown
}

// Plays a day at the spit, and returns the goals that its closing screen calls met.
fn goals_met(places: [Int]) -> List<Text> {
  tab = start_game(spit)
  play_day(tab, places)
  met = tab.texts(css(".goals .met"))
  expect tab.count(css(".earned")) == met.size
  tab.close()
  met
}

test "a record has the stars of the best single day, and not those of several" {
  set_time_limit(240s)
  expect goals_met([1, 12, 16, 16, 12, 16, 11, 12]) == ["Park perfectly 4 times (5 of 8)"]
  expect shown_records() == ["0", "1 Best: 206 cones", "0"]

  expect goals_met([24, 8, 11, 23, 6, 13, 5, 10]) == ["Outsell every rival (234 to 222)"]
  expect shown_records() == ["0", "1 Best: 234 cones", "0"]

  expect goals_met(real_day)
    == ["Outsell every rival (342 to 154)", "Sell 85% of what you could have (88%)"]
  expect shown_records() == ["0", "2 Best: 342 cones", "0"]
}

test "a draw is called a dead heat with that rival, and earns no star" {
  set_time_limit(120s)
  tab = start_game(spit)
  play_day(tab, [1, 5, 21, 19, 1, 7, 9, 5])
  expect scores(tab) == ["220", "192", "220"]
  expect tab.texts(css("h2")) == ["It's a dead heat with Captain Cone."]
  expect tab.count(css(".goals li")) == 3 and tab.count(css(".earned")) == 0
  expect shown_records() == ["0", "0 Best: 220 cones", "0"]
}

// Plays up to the last press of the day.
fn ready_to_close(address: Str, places: [Int]) -> BrowserTab {
  tab = start_game(address)
  play_day(tab, places[..7])
  play_hour(tab, places[7])
  tab
}

test "tabs that are playing at the same time don't lose each other's records" {
  set_time_limit(240s)
  better = ready_to_close(spit, real_day)
  worse = ready_to_close(spit, [24, 8, 11, 23, 6, 13, 5, 10])
  cove = ready_to_close("/?day=3", far_left)
  for tab in [better, cove, worse] { tab.click("Close up") }

  stars = cove.count(css(".earned"))
  expect shown_records() == ["{stars} Best: {scores(cove)[0]} cones", "2 Best: 342 cones", "0"]
}

test "a day that's left before closing sets no record" {
  set_time_limit(120s)
  tab = ready_to_close(spit, real_day)
  tab.click("Choose a beach")
  tab.click("Leave")
  expect shown_records() == ["0", "0", "0"]
}

test "records that can't be read count as none, and the next day is still saved" {
  set_time_limit(120s)
  tab = open_tab("/")
  tab.store(:local, "records", `{"spit":"lots"`)
  tab.close()
  expect shown_records() == ["0", "0", "0"]
  _ = goals_met([24, 8, 11, 23, 6, 13, 5, 10])
  expect shown_records() == ["0", "1 Best: 234 cones", "0"]
}

fn says_unsaved(tab: BrowserTab) -> Bool { tab.has_text(css("body"), "couldn't be saved") }

test "a record that couldn't be saved costs no later one, from this tab or another" {
  set_time_limit(120s)
  first = open_tab("/")
  skip_to_closing(first, real_day, is_full: true)
  expect says_unsaved(first)
  first.click("Dismiss")

  second = open_tab("/")
  skip_to_closing(second, far_left, beach: "riviera")
  first.click("Choose a beach")
  skip_to_closing(first, far_left, beach: "cove")
  expect not says_unsaved(first)

  expected = [
    "0 Best: {scores(first)[0]} cones",
    "2 Best: 342 cones",
    "0 Best: {scores(second)[0]} cones",
  ]
  first.click("Choose a beach")
  expect records_in(first) == expected
  first.reload()
  expect records_in(first) == expected
}

// A day that's been closed up in one of the tabs, with the stars and the cones that it showed.
data Closed { tab: Int, beach: Text, stars: Int, cones: Int, is_saved: Bool }

fn best_of(days: [Closed]) -> List<Text> {
  ["cove", "spit", "riviera"].map(beach => {
    here = days.filter(day => day.beach == beach)
    match (here.map(day => day.stars).max(), here.map(day => day.cones).max()) {
      (some(stars), some(cones)) => "{stars} Best: {cones} cones"
      else => "0"
    }
  })
}

fn saved_records(days: [Closed]) -> List<Text> { best_of(days.filter(day => day.is_saved)) }

// In the spit's days, more stars don't always go with more cones.
const playable_days: List<(Text, List<Int>)> = [
  ("cove", far_left),
  ("riviera", far_left),
  ("spit", far_left),
  ("spit", [1, 5, 21, 19, 1, 7, 9, 5]),
  ("spit", [1, 12, 16, 16, 12, 16, 11, 12]),
  ("spit", real_day),
]

test "whenever the storage is full, every other closing counts, and one that can't says so" {
  set_time_limit(480s)
  var rng = random.new(each(1..=4)), days = List<Closed>()
  tabs = [open_tab("/"), open_tab("/")]
  for _ in 0..10 {
    (turn, is_full) = (rng.below(2), rng.below(2) == 0)
    (tab, (beach, parkings)) = (tabs[turn], playable_days[rng.below(playable_days.size)])
    skip_to_closing(tab, parkings, beach: beach, is_full: is_full)
    cones = scores(tab)[0].to_int() else panic("a score is a number")
    today = Closed { tab: turn, beach, stars: tab.count(css(".earned")), cones, is_saved: true }
    is_lost = is_full and saved_records(days + [today]) != saved_records(days)
    if tab.is_visible("Dismiss") { tab.click("Dismiss") }
    expect says_unsaved(tab) == is_lost

    // A tab's earlier days are saved too, as soon as one of its closings has room.
    days.push(Closed { ..today, is_saved: false })
    for edit day in days {
      if day.tab == turn and not is_full { day.is_saved = true }
    }

    expect shown_records() == saved_records(days)
    tab.click("Choose a beach")
    for index, either in tabs {
      expect records_in(either) == best_of(days.filter(day => day.is_saved or day.tab == index))
    }
  }
}

test "a record that no day could have earned counts as none, for that beach alone" {
  set_time_limit(120s)
  tab = open_tab("/")
  tab.store(:local, "records", `{"cove":{"stars":99,"cones":-5},"spit":{"stars":2,"cones":342}}`)
  expect shown_records() == ["0", "2 Best: 342 cones", "0"]
  skip_to_closing(tab, far_left, beach: "cove")
  expect scores(tab)[0] == "71" and tab.count(css(".earned")) == 0
  expect shown_records() == ["0 Best: 71 cones", "2 Best: 342 cones", "0"]
}

test "a saved record counts just when it has 0 to 3 stars, and 0 cones or more" {
  set_time_limit(240s)
  tab = open_tab("/")
  for stars in [-1, 0, 3, 4] {
    for cones in [-1, 0, 500] {
      saved = "\{\"stars\":{stars},\"cones\":{cones}}"
      tab.store(:local, "records", `{"cove":{"stars":1,"cones":9},"riviera":` + saved + "}")
      shown = if stars is 0 | 3 and cones != -1 { "{stars} Best: {cones} cones" } else { "0" }
      expect records_in(tab) == ["1 Best: 9 cones", "0", shown]
    }
  }
}

test "one record that can't be read hides every beach's, but not the kept game" {
  set_time_limit(120s)
  tab = open_tab("/")
  keep_game(tab, real_day[..2])
  tab.store(:local, "records", `{"cove":{"stars":"x"},"riviera":{"stars":1,"cones":200}}`)
  tab.reload()
  expect records_in(tab) == ["0", "0", "0"] and offers(tab) == ["Pine Spit, day 3, 11 am"]
  expect tab.count(css(".alert")) == 0 and not tab.is_visible("Dismiss")

  tab.set_frame_rate(10)
  tab.click("Carry on")
  wait(1s)
  tab.press("space")
  play_day(tab, real_day[2..])
  tab.reload()
  expect records_in(tab) == ["0", "2 Best: 342 cones", "0"]
}

test "a practice's closing neither warns of an unsaved record nor tries it again" {
  set_time_limit(120s)
  tab = open_tab("/")
  skip_to_closing(tab, real_day, is_full: true)
  expect tab.texts(css(".closing .alert"))
    == ["This day's record couldn't be saved. This tab will try again when you next close up."]

  practice_from(tab, "10 am")
  tab.press("f")
  expect tab.count(css(".closing")) == 1 and tab.count(css(".closing .alert")) == 0
  expect tab.stored(:local, "records") is none
  tab.click("Choose a beach")
  expect records_in(tab) == ["0", "2 Best: 342 cones", "0"]
  tab.reload()
  expect records_in(tab) == ["0", "0", "0"]
}
