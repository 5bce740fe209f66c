// The days, steps and readings that the page tests share. Their names and figures are written out
// here, and not imported, so that a slip in the page's own can't change them too.
import test_tabs { BrowserTab, becomes_true, css, open_blank_tab, open_tab, wait }

pub const spit = "/?beach=spit&day=3"
pub const riviera = "/?beach=riviera&day=3"

// At `spit`, these parkings sell 342 cones and earn two stars.
pub const real_day: List<Int> = [22, 9, 11, 13, 15, 14, 9, 6]

// These can be played on day 3 of any beach.
pub const far_left: List<Int> = [1, 1, 1, 1, 1, 1, 1, 1]

// The sellers as their classes name them, in the order of their turns.
pub const sellers: List<Text> = ["you", "nonna", "captain", "zippy"]

// Opens a game in which the cart is already rolling.
pub fn start_game(address: Str = "/?day=3") -> BrowserTab {
  tab = open_tab(address)
  tab.set_frame_rate(10)
  tab.click("Start the day")
  await_button(tab, "Brake!")
  tab
}

// The two numbers in a text such as "translate(96 152)" or "translate: 96px 188px; rotate: 3deg".
fn translation(text: Str) -> (F64, F64) {
  after = text.cut_text("translate").1 else panic("there's no translation in {text}")
  numbers = after
    .replace("px", " ")
    .replace("(", " ")
    .replace(")", " ")
    .replace(":", " ")
    .words()
    .list()
    .filter_map(word => word.utf8()?.to_float())
  (numbers[0], numbers[1])
}

pub fn position(tab: BrowserTab, selector: Str) -> (F64, F64) {
  translation(tab.attribute(css(selector), "style") else "")
}

// Places are 48 units apart, and the one that the page calls 1 is at 48.
pub fn place_of(tab: BrowserTab, seller: Str) -> Int {
  (position(tab, ".cart.seller-{seller}").0 / 48.0).round().to_int_clamped(0, 99)
}

pub fn sellers_in(tab: BrowserTab) -> List<Text> { sellers[..scores(tab).size].list() }

pub fn cart_places(tab: BrowserTab) -> List<Int> {
  sellers_in(tab).map(seller => place_of(tab, seller))
}

pub fn marked_place(tab: BrowserTab) -> Int {
  (x, _) = translation(tab.attribute(css(".target"), "transform") else "")
  (x / 48.0).round().to_int_clamped(0, 99)
}

pub fn mark_if_shown(tab: BrowserTab) -> Int? {
  if tab.count(css(".target")) == 0 { none } else { marked_place(tab) }
}

// Where each rival would be: at its outline, or if it has none, where it stands.
pub fn replies(tab: BrowserTab) -> List<Int> {
  sellers_in(tab)[1..].map(seller => {
    outline = ".reply.seller-{seller} .outline"
    if tab.count(css(outline)) == 0 { return place_of(tab, seller) }
    (position(tab, outline).0 / 48.0).round().to_int_clamped(0, 99)
  })
}

pub fn towels(tab: BrowserTab) -> List<Int> {
  sellers_in(tab).map(seller => tab.count(css(".towel.seller-{seller}")))
}

pub data Sight {
  screen: Text,
  sea: Text?,
  mark: Int?,
  replies: List<Int>,
  towels: List<Int>,
  positions: List<(F64, F64)>,
}

// Enough to tell any two moments of play apart. The screen has the address and every word and
// figure, and the positions are those of the carts, and of a few towels and their owners.
pub fn sight(tab: BrowserTab) -> Sight {
  things = sellers_in(tab).map(seller => ".cart.seller-{seller}")
    + [1, 19, 56].map(towel => ".towel:nth-child({towel})")
    + [1, 19, 56].map(person => ".person:nth-child({person})")
  Sight {
    screen: tab.screen(),
    sea: tab.attribute(css(".sea"), "d"),
    mark: mark_if_shown(tab),
    replies: replies(tab),
    towels: towels(tab),
    positions: things.map(selector => position(tab, selector)),
  }
}

pub fn roll_to(tab: BrowserTab, place: Int) {
  expect becomes_true(30s, () => marked_place(tab) == place)
}

pub fn await_button(tab: BrowserTab, label: Str) {
  expect becomes_true(15s, () => tab.texts(css("#press")) == [label])
}

// Parks at the mark, and plays on until the big button says this, if need be into the next hour.
pub fn park_until(tab: BrowserTab, label: Str) {
  tab.press("space")
  if label is "Get ready…" | "Brake!" | "Park" {
    await_button(tab, "Next hour")
    tab.press("space")
  }

  await_button(tab, label)
}

// Plays from a rolling cart to the end of the hour.
pub fn play_hour(tab: BrowserTab, place: Int) {
  await_button(tab, "Brake!")
  roll_to(tab, place)
  park_until(tab, "Skip ahead")
  tab.press("space")
  wait(1500ms)
}

// Parks at these places in turn, and closes up.
pub fn play_day(tab: BrowserTab, places: [Int]) {
  for place in places {
    play_hour(tab, place)
    tab.press("space")
  }

  wait(1s)
}

// Opens a practice at 10 am.
pub fn start_practice(address: Str = spit) -> BrowserTab {
  tab = open_tab(address)
  tab.set_frame_rate(4)
  tab.click("Practice")
  wait(500ms)
  tab
}

pub fn open_touch_tab(address: Str) -> BrowserTab {
  tab = open_blank_tab()
  tab.add_touch_screen()
  tab.visit(address)
  tab
}

// Has the browser keep a game of these parkings, as another tab would. A tab that's asleep doesn't
// hear of it.
pub fn keep_game(
  tab: BrowserTab,
  parkings: [Int],
  beach: Str = "spit",
  day: Int = 3,
  stamp: Str = "a",
  is_heard: Bool = true,
) {
  places = parkings.map(place => "{place - 1}").join(",")
  game = "\{\"stamp\":\"{stamp}\",\"beach\":\"{beach}\",\"number\":{day},\"parkings\":[{places}]}"
  tab.store(:local, "game", game, is_heard: is_heard)
}

// Goes from the menu to the end of such a game's last hour.
pub fn carry_on_from(tab: BrowserTab, parkings: [Int], beach: Str = "spit") {
  keep_game(tab, parkings, beach: beach)
  tab.set_frame_rate(4)
  tab.click("Carry on")
  wait(500ms)
}

// Goes from the menu to such a game's closing, without playing its hours. If the storage is full,
// that's only while closing up.
pub fn skip_to_closing(
  tab: BrowserTab,
  parkings: [Int],
  beach: Str = "spit",
  is_full: Bool = false,
) {
  carry_on_from(tab, parkings, beach: beach)
  tab.set_storage_full(is_full)
  tab.click("Close up")
  wait(1s)
  tab.set_storage_full(false)
}

pub fn practice_from(tab: BrowserTab, hour: Str) {
  tab.type("Hour to practice from", hour)
  tab.click("Practice from")
  wait(500ms)
}

// Presses the sand, this many units from the picture's left edge.
pub fn press_beach(tab: BrowserTab, x: Int) {
  tab.point_at(css(".stage svg"), F64(x), 560.0)
  tab.pointer_down()
  tab.pointer_up()
}

// Plays from an hour's tries to its review.
pub fn practice_hour(tab: BrowserTab, place: Int) {
  press_beach(tab, 48 * place)
  tab.press("space")
  wait(700ms)
  tab.press("space")
  wait(1500ms)
}

// Parks at these places in turn, and goes on from the last to the next hour or the closing.
pub fn practice_hours(tab: BrowserTab, places: [Int]) {
  for place in places {
    practice_hour(tab, place)
    tab.press("space")
    wait(2s)
  }
}

// The game that the menu offers to carry on, if there is one.
pub fn offers(tab: BrowserTab) -> List<Text> { tab.texts(css(".carry-on small")) }

pub fn offers_in_new_tab() -> List<Text> {
  tab = open_tab("/")
  shown = offers(tab)
  tab.close()
  shown
}

// The beach is left out, since the cart rolls on by itself.
pub fn words_and_controls(tab: BrowserTab) -> List<Text> {
  tab.screen().lines().map(line => copy line).filter(line => not line.starts_with("(The beach)"))
}

pub fn commentary(tab: BrowserTab) -> Text { tab.texts(css(".commentary")).join("") }

pub fn scores(tab: BrowserTab) -> List<Text> { tab.texts(css(".scores .total")) }

pub fn comparison(tab: BrowserTab) -> List<Text> { tab.texts(css(".comparison")) }

pub fn chosen_hour(tab: BrowserTab) -> List<Text> {
  tab.texts(css("option[value='{tab.value("Hour to practice from")}']"))
}

pub fn number(tab: BrowserTab, selector: Str, attribute: Str) -> F64 {
  tab.attribute(css(selector), attribute)?.to_float() else panic("{selector} has no {attribute}")
}

// Reads a place off the chart's axis, which has place 1 at 58 and place 24 at 388.
pub fn place_at(x: F64) -> Int {
  (1.0 + (x - 58.0) * 23.0 / 330.0).round().to_int_clamped(0, 99)
}

// Where the closing chart has these dots, hour by hour. Its rows are 40 units high.
pub fn charted_places(tab: BrowserTab, selector: Str = ".parked.seller-you") -> List<Int> {
  List.filled_by(8, hour => place_at(number(tab, "{selector}[cy='{40 * hour + 20}']", "cx")))
}
