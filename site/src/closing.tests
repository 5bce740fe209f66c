import test_tabs { BrowserTab, css, wait }
import ./helpers {
  await_button, charted_places, commentary, far_left, number, play_day, play_hour, scores, spit,
  start_game,
}

with test_tabs

// The figures for this day were worked out from its crowds by a separate program, which tries every
// place and every reply.
fn losing_day() -> BrowserTab {
  tab = start_game(spit)
  play_day(tab, [1, 12, 16, 16, 12, 16, 11, 12])
  tab
}

fn expect_sales(tab: BrowserTab) {
  // The last hour's 2 cones are too narrow for a label.
  expect tab.texts(css(".sold.seller-you text")) == ["17", "8", "42", "55", "6", "39", "37"]
  expect tab.texts(css(".sold.seller-captain text"))
    == ["25", "34", "31", "25", "26", "36", "34", "20"]

  // At 2 pm Nonna's 64 follow the player's 6, and a cone is 3.3 units wide.
  expect number(tab, ".sold.seller-nonna rect[y='168']", "x") == 77.8
  expect number(tab, ".sold.seller-nonna rect[y='168']", "width") == 211.2
}

fn expect_positions(tab: BrowserTab) {
  expect charted_places(tab, ".parked.seller-you") == [1, 12, 16, 16, 12, 16, 11, 12]
  expect charted_places(tab, ".parked.seller-nonna") == [11, 11, 13, 11, 13, 15, 13, 11]
  expect charted_places(tab, ".parked.seller-captain") == [16, 14, 12, 10, 10, 12, 14, 14]
  expect charted_places(tab, "circle.best") == [1, 8, 16, 16, 14, 16, 11, 10]
  trail = tab.attribute(css(".trail.seller-captain"), "points") else ""
  expect trail.starts_with("273.2,20 244.5,60 215.8,100 ")

  // At 10 am there were 4 people in the first lane, and 2 in the second.
  expect tab.count(css(".heads[d^='M58 38v-16M65.2 38v-8']")) == 1
}

fn expect_walks(tab: BrowserTab) {
  expect tab.texts(css(".walk text")) == ["43", "66", "64", "71", "110", "91", "91", "110"]

  // At 2 pm the average was 110 m, the least 25 m and the longest 220 m. A meter is 1.1 units.
  row = ".walk[transform='translate(0 180)']"
  expect number(tab, "{row} .average", "width") == 121.0
  expect number(tab, "{row} .least", "width") == 27.5
  expect tab.attribute(css("{row} .longest"), "d") == "M58 0H300m0 -5v10"
  expect tab.texts(css(".moral")) == [
    "The crowd walked 51.6 km to the carts, or 82 meters a cone. "
      + "Carts that parked to suit the crowd could have cut that to 18.3 km.",
  ]
}

fn expect_table(tab: BrowserTab) {
  tab.click(css("summary"))
  rows = tab.texts(css("tbody tr:has(td + td)"))
  expect rows.size == 8
  expect rows[1]
    == "11 am 8 at place 12 30 at place 11 34 at place 14 29 at place 8 66 m 29 m 200 m"
  expect rows[7]
    == "5 pm 2 at place 12 38 at place 11 20 at place 14 40 at place 10 110 m 33 m 200 m"
}

test "the closing chart shows the day's sales, positions and walks" {
  set_time_limit(120s)
  tab = losing_day()
  expect tab.texts(css("h2")) == ["Captain Cone beats you by 25 cones."]
  expect scores(tab) == ["206", "195", "231"]
  expect tab.texts(css(".goals small")) == ["(206 to 231)", "(62%)", "(5 of 8)"]
  expect tab.texts(css(".goals .met")) == ["Park perfectly 4 times (5 of 8)"]
  expect_sales(tab)
  expect_positions(tab)
  expect_walks(tab)
  expect_table(tab)
}

test "the chart outlasts a stray press of Space, and the day can then be played again" {
  set_time_limit(120s)
  tab = losing_day()
  tab.press("space")
  tab.click("Replay this day")
  expect commentary(tab) == "It's day 3 at Pine Spit. Here we go!"
  await_button(tab, "Brake!")
  expect scores(tab) == ["0", "0", "0"] and tab.is_visible("10 am")
  expect tab.count(css(".person")) == 56 and tab.is_focused("Brake!")
}

test "a double click on Close up doesn't press the button that takes its place" {
  set_time_limit(120s)
  tab = start_game()
  play_day(tab, far_left[..7])
  play_hour(tab, 1)
  tab.click("Close up")
  expect tab.is_disabled("Play a new day") and tab.is_disabled("Replay this day")
  wait(1s)
  expect tab.is_enabled("Play a new day") and tab.is_enabled("Replay this day")
}

test "a perfect day earns three stars, which outlast a worse day and a reload" {
  set_time_limit(480s)
  tab = start_game(spit)
  play_day(tab, [1, 8, 13, 13, 15, 15, 19, 19])
  expect tab.texts(css("h2")) == ["You win by 237 cones!"] and tab.count(css(".earned")) == 3
  tab.click("Play a new day")
  expect commentary(tab).ends_with("at Pine Spit. Here we go!")
  expect not commentary(tab).starts_with("It's day 3 ")

  _ = losing_day()
  tab.reload()
  expect tab.texts(css(".record")) == ["", "Best: 388 cones", ""]
  expect tab.count(css("[aria-pressed=true] .earned")) == 3 and tab.count(css(".earned")) == 3
}

test "a challenge gives the score, and a link to the same day" {
  set_time_limit(120s)
  tab = losing_day()
  tab.click("Challenge a friend")
  expect tab.is_visible("A link to this day is on your clipboard.")
  copied = tab.copied() else ""
  expect copied.starts_with("I sold 206 cones at Pine Spit. Can you beat that? http")
  expect copied.ends_with("/?beach=spit&day=3")
  wait(6s)
  expect not tab.is_visible("A link to this day is on your clipboard.")
}
