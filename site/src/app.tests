import test_tabs { BrowserTab, css, open_tab }
import ./helpers {
  await_button, commentary, far_left, is_inside, play_day, riviera, roll_to, sellers, start_game,
}

with test_tabs

test "the hotel's morning shadow leans to the right" {
  tab = open_tab("/")

  // It stands behind lanes 32 to 42, and its 8 rows lean by 1.35 lanes each.
  expect tab.attribute(css(".shadows polygon"), "points")
    == "816.0,250.0 1056.0,250.0 1315.2,490.0 1075.2,490.0"
}

test "by 5 pm the shadow is longer, and leans to the left" {
  set_time_limit(120s)
  tab = start_game()
  play_day(tab, far_left[..7])
  await_button(tab, "Brake!")

  // Its 9.6 rows lean by 1.8 lanes each.
  expect tab.attribute(css(".shadows polygon"), "points")
    == "816.0,250.0 1056.0,250.0 641.3,538.0 401.3,538.0"
  expect tab.is_visible("Mild, tide coming in")
}

test "the morning crowd is on the sand, and each towel has the color of a cart" {
  tab = open_tab("/")
  expect tab.count(css(".person")) == 56 and tab.count(css(".cart")) == 2
  expect tab.count(css(".towel.seller-you")) + tab.count(css(".towel.seller-nonna")) == 56
}

test "the places are numbered from 1, each under its own bay" {
  tab = open_tab("/")
  for place in 1..=24 {
    expect tab.attribute(css(".place-number", text: "{place}"), "x") == "{48 * place}"
  }
}

test "muting is remembered, and M undoes it" {
  tab = open_tab("/")
  tab.click("Mute")
  tab.reload()
  expect tab.is_visible("Unmute")
  tab.press("m")
  expect tab.is_visible("Mute")
}

test "holding M down mutes the bells, and doesn't turn them on again" {
  tab = open_tab("/")
  tab.key_down("m")
  tab.key_repeat("m")
  tab.key_up("m")
  expect tab.is_visible("Unmute")
}

fn is_in_window(tab: BrowserTab, target: Str, width: Int, height: Int) -> Bool {
  is_inside(tab.bounding_box(target), width, height)
}

test "the beach and the big button fit the window together, on a phone or a laptop" {
  set_time_limit(120s)
  tab = open_tab(riviera)
  for button in ["Start the day", "Brake!"] {
    for (width, height) in [(375, 700), (800, 370), (768, 1000), (1366, 650)] {
      tab.resize(width, height)
      expect is_in_window(tab, css(".stage"), width, height)
      expect is_in_window(tab, button, width, height)
      if button == "Start the day" { expect is_in_window(tab, "Practice", width, height) }
      expect not tab.overflows_horizontally(css("html"))
    }

    if button == "Start the day" {
      tab.click(button)
      await_button(tab, "Brake!")
    }
  }
}

test "in a short window, starting the day doesn't scroll the boardwalk out of sight" {
  set_time_limit(120s)
  (width, height) = each((568, 320), (850, 560))
  tab = open_tab(riviera)
  tab.resize(width, height)
  tab.click("Start the day")
  expect is_in_window(tab, css(".stage"), width, height)
  expect is_in_window(tab, css("#press"), width, height)
}

test "a day can be played by touch, and its chart fits a phone" {
  set_time_limit(120s)
  tab = start_game(riviera)
  tab.resize(360, 700)
  roll_to(tab, 2)
  tab.tap("Brake!")
  expect commentary(tab) == "You park at place 2."
  await_button(tab, "Next hour")
  tab.tap("Next hour")
  play_day(tab, far_left[..7])
  tab.tap(css("summary"))
  expect not tab.overflows_horizontally(css("html"))
}

test "random use breaks nothing" {
  set_time_limit(120s)
  start_game().run_random_steps(60)
}

// The other tests know a seller's things by their class, and can't see what color that makes them.
const style_sheet: [u8] = embed "../style.css"

test "the style sheet gives each seller a color of its own" {
  lines = style_sheet.utf8_lossy().lines().map(line => copy line)
  colors = sellers.flat_map(
    seller => lines.filter_map(line => copy line.strip_prefix(".seller-{seller} \{ --seller: "))
  )
  expect colors.size == 4 and Set.of(colors).size == 4
}
