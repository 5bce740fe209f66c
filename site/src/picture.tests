// These play a whole day on each beach, and compare every turn and then the closing chart with the
// plain model. It gets its crowd from the towels on the screen, so no figure here depends on how
// the crowd is tuned.
import test_tabs { BrowserTab, becomes_true, css, wait }
import ./model {
  plain_choices, plain_hindsight, plain_least_walking, plain_options, plain_replies, plain_reply,
  plain_sales, plain_walks, with_cart_at,
}
import ./helpers {
  await_button, charted_places, commentary, number, place_at, place_of, position, practice_hours,
  press_beach, roll_to, scores, sellers, start_game, start_practice,
}

with test_tabs

const titles: List<Text> = ["You", "Nonna Pia", "Captain Cone", "Zippy"]
const reaches: List<Int> = [3, 2, 5]
const clocks: List<Text> = ["10 am", "11 am", "noon", "1 pm", "2 pm", "3 pm", "4 pm", "5 pm"]

// Lanes are 24 units apart, and the first is at 48.
fn lane_at(x: F64) -> Int { ((x - 48.0) / 24.0).round().to_int_clamped(-9, 99) }

// Reads each towel's lane, and checks that its foot, 14 units below its middle, is out of the sea.
fn towel_lanes(tab: BrowserTab) -> List<Int> {
  sea = tab.attribute(css(".sea"), "d") else ""
  List.filled_by(tab.count(css(".towel")), i => {
    (x, y) = position(tab, ".towel:nth-child({i + 1})")
    shore = sea.cut_text(" L {x.to_fixed(0)} ").1?.cut(' ').0.to_float() else panic("no shore")
    expect y + 14.0 < shore
    lane_at(x)
  })
}

// Waits for the line under the beach to change, so that no turn can go by unseen.
fn next_remark(tab: BrowserTab) -> Text {
  before = commentary(tab)
  expect becomes_true(3s, () => commentary(tab) != before)
  commentary(tab)
}

// The rivals' carts, every bubble, and the color of every towel.
fn expect_beach(tab: BrowserTab, lanes: [Int], places: [Int]) {
  choices = plain_choices(lanes, places)
  for cart, place in places {
    if cart > 0 { expect place_of(tab, sellers[cart]) == place + 1 }

    theirs = List.filled_by(lanes.size, i => i).filter(i => choices[i] == cart)
    bubble = ".bubble.seller-{sellers[cart]}"
    expect tab.texts(css(bubble)) == ["{theirs.size}"]
    expect lane_at(position(tab, bubble).0) == 2 * place

    // One question about all of a cart's towels is far quicker than one about each.
    towels = theirs.map(i => ".towel.seller-{sellers[cart]}:nth-child({i + 1})")
    if not theirs.is_empty() { expect tab.count(css(towels.join(", "))) == theirs.size }
  }
}

// A line overhangs the middles of its end places by 16 units, and stops where the boardwalk does.
fn expect_reaches(tab: BrowserTab, places: [Int]) {
  expect tab.count(css(".reach")) == places.size - 1
  for rival in 1..places.size {
    track = ".reach.seller-{sellers[rival]}"
    (place, reach) = (places[rival] + 1, reaches[rival - 1])
    (from, to) = (48 * max(place - reach, 1) - 16, 48 * min(place + reach, 24) + 16)
    expect tab.attribute(css("{track} line"), "x1") == "{from}"
    expect tab.attribute(css("{track} line"), "x2") == "{to}"
    expect [from, to].all(x => tab.count(css("{track} circle[cx='{x}']")) == 1)
  }
}

fn most_of(options: [(Int, Int)]) -> Int { options.map(it => it.1).max() else panic("no places") }

// The best tiles are marked, and the others are filled in proportion, out of 33 units.
fn expect_tiles(tab: BrowserTab, cart: Int, options: [(Int, Int)]) {
  expect tab.count(css(".tiles")) == 1
  expect tab.texts(css(".tiles.seller-{sellers[cart]} .tile")) == options.map(it => "{it.1}")
  for i, (place, cones) in options {
    shading = if cones == most_of(options) { ".best" } else { ":not(.best)" }
    level = ".level[height='{33 * cones / max(most_of(options), 1)}']"
    tile = css(".tile{shading}:nth-child({i + 1}):has({level})")
    expect tab.attribute(tile, "transform") == "translate({48 * (place + 1)} 196)"
  }
}

// The row has no holes: a place that has no tile has the rival who stood there at the brake.
fn expect_whole_row(tab: BrowserTab, places_before: [Int]) {
  expect tab.count(css(".tile, .taken")) == 24
  for rival in 1..places_before.size {
    mark = css(".taken.seller-{sellers[rival]}")
    expect tab.texts(mark) == [titles[rival].first_bytes(1)]
    expect tab.attribute(mark, "transform") == "translate({48 * (places_before[rival] + 1)} 196)"
  }
}

fn move_remark(rival: Int, from: Int, to: Int, yours: Int) -> Text {
  if from == to {
    "{titles[rival]} can't do better, and stays at place {to + 1}."
  } else if min(from, to) < yours < max(from, to) {
    "{titles[rival]} hops over you, from place {from + 1} to {to + 1}!"
  } else {
    "{titles[rival]} moves from place {from + 1} to {to + 1}."
  }
}

// A rival weighs its places with nothing moving, and then it alone moves.
fn watch_reply(tab: BrowserTab, lanes: [Int], edit places: List<Int>, rival: Int) {
  options = plain_options(lanes, places, rival, reaches[rival - 1])
  expect next_remark(tab) == "{titles[rival]} counts the customers at each place in reach…"
  expect_beach(tab, lanes, places)
  expect_tiles(tab, rival, options)

  to = plain_reply(lanes, places, rival, reaches[rival - 1])
  expect next_remark(tab) == move_remark(rival, places[rival], to, places[0])
  places[rival] = to
  expect_beach(tab, lanes, places)
  expect_tiles(tab, rival, options)
}

// People stand up to 20 units to either side of their cart, and places are 48 apart.
fn watch_sale(tab: BrowserTab, lanes: [Int], places: [Int]) {
  expect next_remark(tab) == "Everyone walks to the nearest cart."
  expect_beach(tab, lanes, places)
  for i, cart in plain_choices(lanes, places) {
    x = position(tab, ".person:nth-child({i + 1})").0
    expect (x - F64(48 * (places[cart] + 1))).abs() <= 20.0
  }
}

fn best_of(options: [(Int, Int)]) -> (Int, Int) {
  options.first_where(it => it.1 == most_of(options)) else panic("no places")
}

fn watch_review(tab: BrowserTab, lanes: [Int], places: [Int], options: [(Int, Int)]) {
  sold = plain_sales(lanes, places)[0]
  (best_place, most) = best_of(options)
  verdict = if sold == most {
    "Perfect! No place would have sold more."
  } else {
    "Place {best_place + 1} would have sold {most}."
  }

  note = if tab.is_visible(clocks[0]) {
    " The tiles show what each place was worth, after the replies."
  } else {
    ""
  }

  expect next_remark(tab) == "You sold {sold.with_noun("cone", "cones")}. {verdict}{note}"
  expect_beach(tab, lanes, places)
  expect_tiles(tab, 0, options)
  expect tab.attribute(css(".tile.yours"), "transform") == "translate({48 * (places[0] + 1)} 196)"
  expect place_of(tab, "you") == places[0] + 1 and tab.count(css(".cone")) == lanes.size
}

// The player takes the best place in every other hour, and otherwise crowds a rival from one side.
fn choose_place(hour: Int, places: [Int], options: [(Int, Int)]) -> Int {
  if hour % 2 == 1 { return best_of(options).0 }

  beside = places[1 + hour / 2 % (places.size - 1)] + if hour % 4 == 0 { -1 } else { 1 }
  options.min_by(it => (it.0 - beside).abs())?.0 else panic("no places")
}

// An hour as the model has it. `best` is the player's best place, and what it would have sold.
data PlainHour { lanes: List<Int>, places: List<Int>, sales: List<Int>, best: (Int, Int) }

fn watch_hour(tab: BrowserTab, hour: Int, places_before: [Int]) -> PlainHour {
  // No cart moves between hours, and the player's sets off from where it stood.
  for cart, place in places_before { expect place_of(tab, sellers[cart]) == place + 1 }
  await_button(tab, "Brake!")
  expect place_of(tab, "you") == places_before[0] + 1

  (lanes, score_before) = (towel_lanes(tab), scores(tab))
  options = plain_hindsight(lanes, places_before, reaches[..places_before.size - 1])
  var places = with_cart_at(places_before, 0, choose_place(hour, places_before, options))
  roll_to(tab, places[0] + 1)
  expect_beach(tab, lanes, places)
  expect_reaches(tab, places)
  expect tab.count(css(".taken")) == 0

  tab.press("space")
  expect commentary(tab) == "You park at place {places[0] + 1}."
  expect_beach(tab, lanes, places)
  expect_reaches(tab, places)

  for rival in 1..places.size { watch_reply(tab, lanes, edit places, rival) }
  watch_sale(tab, lanes, places)
  expect scores(tab) == score_before
  watch_review(tab, lanes, places, options)
  expect_whole_row(tab, places_before)

  sales = plain_sales(lanes, places)
  best = if sales[0] == most_of(options) { (places[0], sales[0]) } else { best_of(options) }
  PlainHour { lanes, places, sales, best }
}

fn average(total: Int, count: Int) -> Int {
  (F64(total) / F64(count)).round().to_int() else panic("there's nobody to average")
}

// The chart is drawn to a tenth of a unit.
fn is_near(drawn: F64, wanted: F64) -> Bool { (drawn - wanted).abs() < 0.1 }

// How many units one cone or one meter takes up in a panel, going by the last mark on its axis.
fn scale_of(tab: BrowserTab, panel: Str) -> F64 {
  marks = tab.texts(css("svg[aria-label='{panel}'] .tick"))
  330.0 / (marks.last()?.to_float() else panic("{panel} has no axis"))
}

fn expect_sales_bars(tab: BrowserTab, index: Int, hour: PlainHour) {
  scale = scale_of(tab, "Cones sold")
  for cart, cones in hour.sales {
    bar = ".sold.seller-{sellers[cart]} rect[y='{40 * index + 8}']"

    // A bar for 2 cones is too narrow for a label.
    expect tab.texts(css("{bar} + text")) == if cones > 2 { ["{cones}"] } else { [] }
    expect is_near(number(tab, bar, "x"), 58.0 + scale * F64(hour.sales[..cart].sum()))
    expect is_near(number(tab, bar, "width"), scale * F64(cones))
  }
}

// A stroke for each lane that has anyone in it, which rises by 4 units for each person.
fn expect_crowd_strokes(tab: BrowserTab, index: Int, hour: PlainHour) {
  var path = ""
  for lane in 0..47 {
    heads = hour.lanes.count(other => other == lane)
    x = (58.0 + 330.0 * F64(lane) / 46.0).round_to(1)
    if heads > 0 { path.add("M{x} {40 * index + 38}v{-4 * heads}") }
  }

  expect tab.count(css(".heads[d='{path}']")) == 1
}

// The walks' panel and the table's row.
fn expect_walks_and_row(tab: BrowserTab, index: Int, hour: PlainHour) {
  walks = plain_walks(hour.lanes, hour.places)
  (mean, longest) = (average(walks.sum(), walks.size), walks.max() else 0)
  least = average(plain_least_walking(hour.lanes, hour.places.size), walks.size)

  scale = scale_of(tab, "Meters walked to a cart")
  row = ".walk[transform='translate(0 {40 * index + 20})']"
  expect tab.texts(css("{row} text")) == ["{mean}"]
  expect is_near(number(tab, "{row} .average", "width"), scale * F64(mean))
  expect is_near(number(tab, "{row} .least", "width"), scale * F64(least))
  whisker = (tab.attribute(css("{row} .longest"), "d") else "").replace("M58 0H", "").cut('m').0
  expect is_near(whisker.to_float() else 0.0, 58.0 + scale * F64(longest))

  carts = List.filled_by(hour.sales.size, i => "{hour.sales[i]} at place {hour.places[i] + 1}")
  expect tab.texts(css("tbody tr:has(td + td)"))[index]
    == "{clocks[index]} {carts.join(" ")} {hour.best.1} at place {hour.best.0 + 1} "
      + "{mean} m {least} m {longest} m"
}

// The words and the axis that say which figure is which.
fn expect_labels(tab: BrowserTab, cart_count: Int) {
  for cart in 0..cart_count {
    expect tab.texts(css(".scores .seller-{sellers[cart]} .name")) == [titles[cart]]
    expect tab.texts(css("figcaption span:has(.scoop.seller-{sellers[cart]})")) == [titles[cart]]
  }

  expect tab.texts(css("thead th"))
    == ["Hour"]
      + titles[..cart_count].list()
      + ["Your best place", "Average walk", "Least possible", "Longest walk"]
  for place in [1, 6, 12, 18, 24] {
    mark = css("svg[aria-label='Where the carts parked'] .tick", text: "{place}")
    expect place_at(tab.attribute(mark, "x")?.to_float() else 0.0) == place
  }
}

fn expect_chart(tab: BrowserTab, hours: [PlainHour]) {
  tab.click(css("summary"))
  expect_labels(tab, hours[0].places.size)
  for index, hour in hours {
    expect_sales_bars(tab, index, hour)
    expect_crowd_strokes(tab, index, hour)
    expect_walks_and_row(tab, index, hour)
  }

  for cart in 0..hours[0].places.size {
    dots = ".parked.seller-{sellers[cart]}"
    expect charted_places(tab, dots) == hours.map(hour => hour.places[cart] + 1)
    rows = List.filled_by(8, index => 40 * index + 20)
    expect tab.attribute(css(".trail.seller-{sellers[cart]}"), "points")
      == rows.map(y => "{number(tab, "{dots}[cy='{y}']", "cx")},{y}").join(" ")
  }

  expect charted_places(tab, "circle.best") == hours.map(hour => hour.best.0 + 1)
}

fn watch_day(address: Str, starting_places: [Int]) {
  tab = start_game(address)
  var places = starting_places.list(), hours = List<PlainHour>()
  var score = List<Text>.filled(places.size, "0")
  for hour in 0..8 {
    expect scores(tab) == score and tab.texts(css(".conditions strong")) == [clocks[hour]]
    expect tab.name_of(css(".pips")) == "Hour {hour + 1} of 8"
    hours.push(watch_hour(tab, hour, places))
    places = hours[hour].places
    score = List.filled_by(places.size, cart => "{hours.sum(it => it.sales[cart])}")
    expect scores(tab) == score
    tab.press("space")
  }

  expect scores(tab) == score
  expect_chart(tab, hours)

  // The challenge's link and a replay both lead back to this same day.
  wait(1s)
  tab.click("Challenge a friend")
  expect (tab.copied() else "").ends_with(address)
  tab.click("Replay this day")
  await_button(tab, "Brake!")
  expect towel_lanes(tab) == hours[0].lanes
}

test "every turn at Gull Cove is shown as the model plays it" {
  set_time_limit(240s)
  watch_day("/?beach=cove&day=8", [0, 15])
}

test "every turn at Pine Spit is shown as the model plays it" {
  set_time_limit(240s)
  watch_day("/?beach=spit&day=12", [0, 7, 17])
}

test "every turn at the Riviera is shown as the model plays it" {
  set_time_limit(240s)
  watch_day("/?beach=riviera&day=5", [0, 5, 12, 19])
}

// The line, and then each bubble and the outline that's under it.
fn expect_try(tab: BrowserTab, lanes: [Int], standing: [Int], replied: [Int]) {
  sales = plain_sales(lanes, replied)
  var line = "At place {replied[0] + 1} you'd sell {sales[0]}.", marks = List<Text>()
  for cart, place in replied {
    (seller, at) = ("seller-{sellers[cart]}", "[style*='translate: {48 * (place + 1)}px']")
    marks.push(".bubble.{seller}{at}")
    if cart == 0 { continue }
    if place == standing[cart] {
      line.add(" {titles[cart]} would stay at {place + 1}.")
    } else {
      line.add(" {titles[cart]} would move to {place + 1}.")
      marks.push(".reply.{seller} .outline{at}")
    }
  }

  expect commentary(tab) == line and tab.texts(css(".bubble")) == sales.map(cones => "{cones}")
  expect tab.count(css(marks.join(", "))) == marks.size
  expect tab.count(css(".bubble, .outline")) == marks.size
}

test "every try in a practice is shown as the model plays it, and so is parking there" {
  set_time_limit(480s)
  tab = start_practice("/?beach=riviera&day=5")
  var standing: List<Int> = [0, 5, 12, 19]
  for hour in 0..3 {
    lanes = towel_lanes(tab)
    options = plain_hindsight(lanes, standing, reaches)
    press_beach(tab, 48)
    for (place, _) in options {
      replied = plain_replies(lanes, with_cart_at(standing, 0, place), reaches)
      expect_try(tab, lanes, standing, replied)
      tab.press("right")
    }

    chosen = choose_place(hour, standing, options)
    practice_hours(tab, [chosen + 1])
    standing = plain_replies(lanes, with_cart_at(standing, 0, chosen), reaches)
    for cart, place in standing { expect place_of(tab, sellers[cart]) == place + 1 }
  }
}
