import random
import test_tabs { BrowserTab, css, open_tab, role }
import ./helpers { commentary, far_left, play_day, position }

with test_tabs

// The number in "It's day 3 at Pine Spit. Here we go!"
fn announced_day(tab: BrowserTab) -> Int {
  commentary(tab).cut_text("It's day ").1?.cut(' ').0.to_int() else panic("no day is announced")
}

fn menu_day(tab: BrowserTab) -> Int {
  shown = tab.texts(css(".day strong")).join("")
  shown.strip_prefix("Day ")?.to_int() else panic("the menu names no day")
}

test "after a new day is dealt, the address opens that day and not the old one" {
  set_time_limit(120s)
  tab = open_tab("/?day=77")
  tab.visit("/?beach=spit&day=3")
  tab.set_frame_rate(10)
  tab.click("Start the day")
  play_day(tab, far_left)
  tab.click("Play a new day")
  number = announced_day(tab)
  expect number != 3 and tab.address() == "/?beach=spit&day={number}"

  tab.reload()
  expect menu_day(tab) == number
  tab.click("Another day")
  expect tab.is_focused("Another day")
  tab.click("The Riviera")
  expect menu_day(tab) != number and tab.address() == "/?beach=riviera&day={menu_day(tab)}"

  tab.back()
  expect tab.address() == "/?day=77"
}

test "the menu names the day that the bare address dealt, and starting puts it in the address" {
  tab = open_tab("/")
  number = menu_day(tab)
  expect tab.address() == "/"
  tab.click("Start the day")
  expect announced_day(tab) == number and tab.address() == "/?beach=cove&day={number}"
}

// The rivals tell the beaches apart, and the first few towels tell the days apart.
fn morning(tab: BrowserTab) -> (List<Text>, List<(F64, F64)>) {
  (tab.texts(css(".cart")), List.filled_by(6, i => position(tab, ".towel:nth-child({i + 1})")))
}

const choices: List<Text> = [
  "Gull Cove", "Pine Spit", "The Riviera", "Another day", "Start the day", "Choose a beach",
]

test "whatever the player chooses, the address opens what they see, and Back has no more steps" {
  set_time_limit(240s)
  (seed, address) = each((1, "/"), (2, "/?beach=spit&day=3"), (3, "/?beach=moon&day=3."))
  var rng = random.new(seed)
  tab = open_tab("/?day=77")
  tab.visit(address)
  for _ in 0..10 {
    offered = choices.filter(choice => tab.count(choice) == 1)
    tab.click(offered[rng.below(offered.size)])
    friend = open_tab(tab.address(), browser: "friend")
    expect morning(friend) == morning(tab)
    friend.close()
  }

  tab.back()
  expect tab.address() == "/?day=77"
}

fn warnings(tab: BrowserTab) -> List<Text> { tab.texts(role(:alert)) }

fn chosen_beach(tab: BrowserTab) -> Text { tab.name_of(css(".beach[aria-pressed=true]")) }

test "a link whose day can't be read says so, and names the day that it shows" {
  tab = open_tab(each("/?beach=spit&day=3.", "/?beach=spit&day=10000"))
  expect warnings(tab) == ["The link's day couldn't be read, so this is day {menu_day(tab)}."]
  expect chosen_beach(tab) == "Pine Spit"
}

// What a link may have for each part. None leaves the part out.
const beach_parts: List<Text?> = [none, "cove", "riviera", "", "moon", "Spit", "spit.", "%FF"]

const day_parts: List<Text?> = [
  none, "1", "9999", "", "0", "-3", "10000", "3.", "3%20", "99999999999999999999", "%E0%A4%A",
]

test "each part of a link is either shown or warned about, unless it's left out" {
  set_time_limit(480s)
  (beach, number) = (each(beach_parts), each(day_parts))
  parts = [beach.map(it => "beach={it}"), number.map(it => "day={it}")].filter_map(it => copy it)
  tab = open_tab("/?{parts.join("&")}")

  shown_beach = if chosen_beach(tab) == "The Riviera" { "riviera" } else { "cove" }
  expect chosen_beach(tab) == if beach == "riviera" { "The Riviera" } else { "Gull Cove" }
  is_beach_lost = beach is not none and beach != shown_beach
  is_day_lost = number is not none and number != "{menu_day(tab)}"
  expect is_day_lost == (number is not none and number != "1" and number != "9999")

  expect warnings(tab) == match (is_beach_lost, is_day_lost) {
    (false, false) => []
    (true, false) => ["The link's beach couldn't be read, so this is Gull Cove."]
    (false, true) => ["The link's day couldn't be read, so this is day {menu_day(tab)}."]
    (true, true) => [
      "The link's beach and day couldn't be read, so this is Gull Cove, day {menu_day(tab)}.",
    ]
  }
}

test "a link whose beach can't be read still opens its day" {
  tab = open_tab("/?beach=moon&day=3")
  expect warnings(tab) == ["The link's beach couldn't be read, so this is Gull Cove."]
  expect chosen_beach(tab) == "Gull Cove" and menu_day(tab) == 3
}

test "the warning goes once the player chooses or starts something" {
  set_time_limit(120s)
  tab = open_tab("/?beach=moon&day=0")
  expect warnings(tab).size == 1
  choice = each("Gull Cove", "Pine Spit", "Another day", "Amble", "Start the day")
  tab.click(choice)
  if choice == "Start the day" { tab.click("Choose a beach") }
  expect warnings(tab) == []
}
