// A brake is timed by eye, so the player has to see the whole beach and the button at once.
import random
import test_tabs { BoundingBox, BrowserTab, css, open_tab, wait }
import ./helpers {
  await_button, commentary, far_left, play_day, play_hour, practice_from, practice_hour,
  press_beach, riviera, roll_to, skip_to_closing, spit, start_game, start_practice,
}

with test_tabs

// README.md promises every window from 345 by 520, or 560 by 280. These go down to 320 wide, which
// fits too in the hours that are tried here, since their words about the weather are short.
const smallest_windows: List<(Int, Int)> = [(320, 520), (560, 280)]

// Layouts change at small sizes, so most of the windows are drawn from near the smallest.
fn windows() -> List<(Int, Int)> {
  var rng = random.new(1), sizes = copy smallest_windows
  for (width, height) in smallest_windows {
    for spread in [100, 300, 500, 1500] {
      for _ in 0..15 {
        sizes.push((width + rng.below(2 * spread), height + rng.below(spread)))
      }
    }
  }

  sizes
}

fn is_inside(box: BoundingBox, width: Int, height: Int) -> Bool {
  box.x >= 0.0
    and box.x + box.width <= F64(width)
    and box.y >= 0.0
    and box.y + box.height <= F64(height)
}

fn is_in_window(tab: BrowserTab, target: Str, width: Int, height: Int) -> Bool {
  is_inside(tab.bounding_box(target), width, height)
}

test "the beach and the big button fit the window together, on a phone or a laptop" {
  set_time_limit(120s)
  tab = open_tab(riviera)
  for button in ["Start the day", "Brake!"] {
    for (width, height) in [(375, 700), (800, 370), (768, 1000), (1366, 650)] {
      tab.resize(width, height)
      expect is_in_window(tab, css(".stage"), width, height)
      expect is_in_window(tab, button, width, height)
      if button == "Start the day" { expect is_in_window(tab, "Practice", width, height) }
      expect not tab.overflows_horizontally(css("html"))
    }

    if button == "Start the day" {
      tab.click(button)
      await_button(tab, "Brake!")
    }
  }
}

test "in a short window, starting the day doesn't scroll the boardwalk out of sight" {
  set_time_limit(120s)
  (width, height) = each((568, 320), (850, 560))
  tab = open_tab(riviera)
  tab.resize(width, height)
  tab.click("Start the day")
  expect is_in_window(tab, css(".stage"), width, height)
  expect is_in_window(tab, css("#press"), width, height)
}

test "a day can be played by touch, and its chart fits a phone" {
  set_time_limit(120s)
  tab = start_game(riviera)
  tab.resize(360, 700)
  roll_to(tab, 2)
  tab.tap("Brake!")
  expect commentary(tab) == "You park at place 2."
  await_button(tab, "Next hour")
  tab.tap("Next hour")
  play_day(tab, far_left[..7])
  tab.tap(css("summary"))
  expect not tab.overflows_horizontally(css("html"))
}

fn is_playable(tab: BrowserTab, width: Int, height: Int) -> Bool {
  tab.resize(width, height)
  boxes = tab.bounding_boxes(css("main > header, .tools, .stage svg, .scores, .commentary, #press"))
  [_, _, beach, _, _, _] = boxes else return false

  // Shrinking the beach to a stamp would be no way to fit it in.
  boxes.all(box => is_inside(box, width, height))
    and beach.width >= max(300.0, F64(min(width, 2 * height)) * 0.6)
}

test "in any window, the beach, the scores and the big button all show without scrolling" {
  set_time_limit(240s)

  // The Riviera has the most scores, and the first hour's review is the longest remark.
  tab = start_game(riviera)
  if each(false, true) {
    play_hour(tab, 8)
    expect commentary(tab).starts_with("You sold 16 cones. Perfect!")
  }

  unplayable = windows().filter(((width, height)) => not is_playable(tab, width, height))
  expect unplayable == []
}

fn notice_box(tab: BrowserTab) -> BoundingBox {
  tab.bounding_box(css(".copy-status", text: "A link to this day is on your clipboard."))
}

fn is_notice_clear_of_buttons(tab: BrowserTab) -> Bool {
  notice = notice_box(tab)
  buttons = tab.bounding_boxes(css(".closing > footer :is(button, select)"))
  buttons.size == 5 and not buttons.any(button => button.overlaps(notice))
}

test "on a phone, the notice that a link was copied covers none of the closing buttons" {
  set_time_limit(120s)
  tab = start_game(spit)
  play_day(tab, far_left)
  tab.resize(390, 844)
  tab.click("Challenge a friend")
  expect is_notice_clear_of_buttons(tab)
}

// Copies the link, and then scrolls the buttons through the window from its top to its bottom.
fn is_notice_harmless(tab: BrowserTab, width: Int, height: Int) -> Bool {
  tab.resize(width, height)
  tab.click("Challenge a friend")
  if not is_inside(notice_box(tab), width, height) { return false }

  for eighths in 0..=8 {
    y = tab.bounding_box("Challenge a friend").y
    tab.scroll_by(css("html"), 0.0, y - F64(eighths * height / 8))
    if not is_notice_clear_of_buttons(tab) { return false }
  }

  true
}

test "in any window, the notice can be seen, and no scrolling puts it over a button" {
  set_time_limit(240s)
  tab = start_game(spit)
  play_day(tab, far_left)

  // With the table open, the page goes on below the buttons.
  tab.click(css("summary"))
  sizes = windows().chunks(8).map(chunk => chunk[0])
  expect sizes.filter(((width, height)) => not is_notice_harmless(tab, width, height)) == []
}

fn is_at_bottom(box: BoundingBox, height: Int) -> Bool {
  F64(height - 24) <= box.y + box.height <= F64(height)
}

test "on a tall phone, the beach has half the height, and the big button is at the bottom" {
  set_time_limit(120s)
  tab = start_game(spit)
  tab.resize(390, 844)
  play_hour(tab, 12)
  expect tab.bounding_box(css(".stage svg")).height >= 422.0
  expect is_at_bottom(tab.bounding_box(css("#press")), 844)
  expect tab.bounding_boxes(css(".tile text, .bubble text")).all(figure => figure.height >= 18.0)
}

// Upright phones, from a squat one to the tallest, with and without the browser's own bars.
fn phones() -> List<(Int, Int)> {
  var rng = random.new(2)
  List.filled_by(20, _ => {
    width = 360 + rng.below(120)
    (width, width * (185 + rng.below(50)) / 100)
  })
}

fn are_apart(boxes: [BoundingBox]) -> Bool {
  boxes.all(box => boxes.count(other => other.overlaps(box)) == 1)
}

fn is_easy_to_read(tab: BrowserTab, width: Int, height: Int) -> Bool {
  tab.resize(width, height)

  // The carts and their bubbles glide to their new spots.
  wait(1500ms)
  [beach, dock, button] = tab.bounding_boxes(css(".stage svg, .dock, #press")) else return false
  places = tab.bounding_boxes(css(".bay"))
  figures = tab.bounding_boxes(css(".tile text, .taken text, .bubble text"))

  is_at_bottom(button, height)
    and dock.y - (beach.y + beach.height) <= 16.0
    and beach.height >= F64(height) * 0.4
    and places.size == 24
    and (places + figures).all(box => is_inside(box, width, height))
    and figures.all(figure => figure.height >= 16.0)
    and are_apart(figures)
}

// It's playable, and its own buttons show too, large enough for a finger, with nothing covered.
fn fits_practice(tab: BrowserTab, button_count: Int, width: Int, height: Int) -> Bool {
  if not is_playable(tab, width, height) { return false }
  buttons = tab.bounding_boxes(css(".dock button"))
  rest = tab.bounding_boxes(css("h1, .conditions, .tools, .stage svg, .scores, .commentary"))

  buttons.size == button_count
    and buttons.all(box => is_inside(box, width, height) and min(box.width, box.height) >= 40.0)
    and are_apart(buttons + rest)
    and not tab.overflows_horizontally(css("html, .dock button"))
}

// This is a practice at The Riviera, at 10 am.
fn expect_every_window_fits(tab: BrowserTab, button_count: Int, is_parked: Bool) {
  if is_parked {
    practice_hour(tab, 8)
    expect commentary(tab).starts_with("You sold 16 cones. Perfect!")
  } else {
    press_beach(tab, 48 * 12)
    expect commentary(tab).ends_with("Zippy would move to 19.")
  }

  sizes = [(390, 844), (900, 640)] + windows()
  expect sizes.filter(((width, height)) => not fits_practice(tab, button_count, width, height))
    == []
}

test "practice fits every window that play does" {
  set_time_limit(480s)
  expect_every_window_fits(start_practice(riviera), 4, each(false, true))
}

test "so does a practice that can be finished as before, with its big button at a phone's bottom" {
  set_time_limit(480s)
  tab = open_tab(riviera)
  skip_to_closing(tab, far_left, beach: "riviera")
  practice_from(tab, "10 am")
  expect_every_window_fits(tab, 5, each(false, true))

  tab.resize(390, 844)
  expect is_at_bottom(tab.bounding_box(css("#press")), 844)
  tab.tap("Finish as before")
  expect tab.count(css(".closing")) == 1
}

fn is_under(box: BoundingBox, other: BoundingBox) -> Bool {
  box.y >= other.y + other.height and not is_right_of(box, other) and not is_right_of(other, box)
}

fn is_right_of(box: BoundingBox, other: BoundingBox) -> Bool { box.x >= other.x + other.width }

test "practice's buttons have their own places on a phone, on its side and on a laptop" {
  set_time_limit(120s)
  tab = open_tab(riviera)
  skip_to_closing(tab, List.filled(8, 24), beach: "riviera")
  practice_from(tab, "noon")
  (width, height) = each((390, 844), (844, 390), (1280, 800))
  tab.resize(width, height)
  four = tab.bounding_boxes(css(".practice-buttons button"))
  (finish, park) = (tab.bounding_box("Finish as before"), tab.bounding_box("Park"))
  line = tab.bounding_box(css(".commentary"))
  expect four.size == 4

  match width {
    390 => {
      expect four[..3].all(box => is_under(finish, box)) and four.all(box => is_right_of(park, box))
      expect park.y == four[0].y and park.y + park.height == finish.y + finish.height
    }
    844 => {
      beach = tab.bounding_box(css(".stage"))
      expect four.all(box => box.y == finish.y and is_under(box, beach) and is_right_of(park, box))
      expect is_under(park, tab.bounding_box(css(".scores"))) and is_under(park, line)
    }
    else => {
      expect four.all(box => box.y == finish.y and is_under(park, box) and is_right_of(box, line))
    }
  }
}

test "any upright phone is filled, and its figures are large and clear of each other" {
  set_time_limit(240s)

  // Nonna parks right beside the player here, so their bubbles are as close as they can be.
  tab = start_game(riviera)
  play_hour(tab, 8)
  expect phones().filter(((width, height)) => not is_easy_to_read(tab, width, height)) == []
}

test "a link's warning and Carry on stay in view, on a phone or a laptop" {
  set_time_limit(240s)
  start_game().press("space")
  tab = open_tab("/")
  tab.store(:local, "records", `{"riviera":{"stars":2,"cones":342}}`)
  for (width, height) in [
    (320, 520), (390, 844), (568, 320), (768, 1000), (1024, 700), (1366, 650),
  ] {
    tab.resize(width, height)
    tab.visit("/?beach=moon&day=0")
    for scroll in [0, -height, height] {
      tab.scroll_by(css("html"), 0.0, F64(scroll))
      boxes = tab.bounding_boxes(css(".alert, .carry-on"))
      expect boxes.size == 2 and boxes.all(box => is_inside(box, width, height))
    }

    expect not tab.overflows_horizontally(css("html"))
    if height >= 650 {
      expect tab.bounding_box(css("main")).height <= F64(height)
      expect is_inside(tab.bounding_box(css(".menu")), width, height)
    }
  }
}

// The whole menu shows, and the beach is as wide as it is unless the window has no height left.
fn is_room_used(tab: BrowserTab, width: Int, height: Int) -> Bool {
  tab.resize(width, height)
  [beach, menu] = tab.bounding_boxes(css(".stage svg, .menu")) else return false

  is_inside(menu, width, height)
    and not beach.overlaps(menu)
    and (beach.width / beach.height - 1200.0 / 580.0).abs() < 0.01
    and ((beach.width - menu.width).abs() < 1.0 or is_at_bottom(menu, height))
}

test "on a laptop, the beach has all the room that a menu with Carry on leaves" {
  set_time_limit(240s)
  start_game().press("space")
  tab = open_tab("/")
  expect tab.is_visible("Carry on") and is_room_used(tab, 1280, 800)
  expect tab.bounding_box(css(".stage svg")).width >= 1150.0

  laptops =
    [(900, 640), (1024, 700), (1366, 650)] + windows().filter(it => it.0 >= 900 and it.1 >= 640)
  expect laptops.filter(((width, height)) => not is_room_used(tab, width, height)) == []
}

test "the notice that a brake couldn't be saved covers neither the boardwalk nor the big button" {
  set_time_limit(240s)
  tab = start_game()
  tab.set_storage_full(true)
  tab.press("space")
  covered = ([(390, 844)] + windows().chunks(4).map(chunk => chunk[0])).filter(
    ((width, height)) => {
      tab.resize(width, height)
      notice = tab.bounding_box(css("#notices", showing: "couldn't be saved"))
      tab.bounding_boxes(css(".planks, #press")).any(box => box.overlaps(notice))
    }
  )

  expect covered == []
}
