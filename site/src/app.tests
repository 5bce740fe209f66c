import test_tabs { css, open_tab }
import ./helpers {
  await_button, commentary, far_left, play_day, play_hour, real_day, scores, sellers, spit,
  start_game,
}

with test_tabs

test "README.md's example plays as it's shown" {
  set_time_limit(240s)
  tab = open_tab(spit)
  tab.set_frame_rate(10)
  tab.click("Amble")
  tab.click("Start the day")
  play_hour(tab, real_day[0])
  expect scores(tab) == ["10", "32", "14"]
  expect commentary(tab).starts_with("You sold 10 cones. Place 1 would have sold 17.")

  tab.click("Next hour")
  play_day(tab, real_day[1..])
  expect scores(tab) == ["342", "136", "154"] and tab.count(css(".earned")) == 2
  expect tab.texts(css("h2")) == ["You win by 188 cones!"]
}

test "the hotel's morning shadow leans to the right" {
  tab = open_tab("/")

  // It stands behind lanes 32 to 42, and its 8 rows lean by 1.35 lanes each.
  expect tab.attribute(css(".shadows polygon"), "points")
    == "816.0,250.0 1056.0,250.0 1315.2,490.0 1075.2,490.0"
}

test "by 5 pm the shadow is longer, and leans to the left" {
  set_time_limit(120s)
  tab = start_game()
  play_day(tab, far_left[..7])
  await_button(tab, "Brake!")

  // Its 9.6 rows lean by 1.8 lanes each.
  expect tab.attribute(css(".shadows polygon"), "points")
    == "816.0,250.0 1056.0,250.0 641.3,538.0 401.3,538.0"
  expect tab.is_visible("Mild, tide coming in")
}

test "the morning crowd is on the sand, and each towel has the color of a cart" {
  tab = open_tab("/")
  expect tab.count(css(".person")) == 56 and tab.count(css(".cart")) == 2
  expect tab.count(css(".towel.seller-you")) + tab.count(css(".towel.seller-nonna")) == 56
}

test "the places are numbered from 1, each under its own bay" {
  tab = open_tab("/")
  for place in 1..=24 {
    expect tab.attribute(css(".place-number", text: "{place}"), "x") == "{48 * place}"
  }
}

test "muting is remembered, and M undoes it" {
  tab = open_tab("/")
  tab.click("Mute")
  tab.reload()
  expect tab.is_visible("Unmute")
  tab.press("m")
  expect tab.is_visible("Mute")
}

test "holding M down mutes the bells, and doesn't turn them on again" {
  tab = open_tab("/")
  tab.key_down("m")
  tab.key_repeat("m")
  tab.key_up("m")
  expect tab.is_visible("Unmute")
}

test "random use breaks nothing" {
  set_time_limit(120s)
  start_game().run_random_steps(60)
}

// The other tests know a seller's things by their class, and can't see what color that makes them.
const style_sheet: [u8] = embed "../style.css"

test "the style sheet gives each seller a color of its own" {
  lines = style_sheet.utf8_lossy().lines().map(line => copy line)
  colors = sellers.flat_map(
    seller => lines.filter_map(line => copy line.strip_prefix(".seller-{seller} \{ --seller: "))
  )
  expect colors.size == 4 and Set.of(colors).size == 4
}
