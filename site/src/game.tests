import test_tabs { becomes_true, css, role, wait }
import ./helpers {
  await_button, commentary, marked_place, place_of, position, roll_to, scores, start_game,
}

with test_tabs

test "the cart parks at the marked place, whichever way the brake is pressed" {
  set_time_limit(120s)
  tab = start_game()
  roll_to(tab, 9)
  match each("button", "space", "enter", "beach") {
    "button" => tab.click("Brake!")
    "space" => tab.press("space")
    "enter" => tab.press("enter")
    else => tab.click(role(:img, "The beach"))
  }

  expect commentary(tab) == "You park at place 9."
  wait(10s)
  expect position(tab, ".cart.seller-you") == (432.0, 188.0)
}

test "the mark passes over a rival's place" {
  tab = start_game()
  roll_to(tab, 15)
  for _ in 0..8 {
    expect marked_place(tab) != place_of(tab, "nonna")
    wait(100ms)
  }

  expect marked_place(tab) > 16
}

test "a cart that brakes for a rival's place gets the one ahead, whichever way it's rolling" {
  set_time_limit(120s)
  tab = start_game()
  (is_rolling_left, ahead) = each((false, 17), (true, 15))
  if is_rolling_left { roll_to(tab, 24) }

  // Nonna is at place 16, whose middle is at 768. This catches the cart in the place before it.
  (from, to) = if is_rolling_left { (770.0, 814.0) } else { (722.0, 766.0) }
  expect becomes_true(30s, () => from < position(tab, ".cart.seller-you").0 < to)
  expect marked_place(tab) == ahead
  tab.press("space")
  expect commentary(tab) == "You park at place {ahead}."
}

test "the rival replies before anyone buys, and the score waits for the sale" {
  tab = start_game()
  roll_to(tab, 12)
  tab.press("space")
  wait(1s)
  expect commentary(tab) == "Nonna Pia counts the customers at each place in reach…"
  expect place_of(tab, "nonna") == 16
  wait(1s)

  // By a count of the towels, 24 people are right of place 13, and going on to 13 wins no more.
  expect commentary(tab) == "Nonna Pia moves from place 16 to 14."
  expect place_of(tab, "nonna") == 14 and scores(tab) == ["0", "0"]

  await_button(tab, "Next hour")
  expect scores(tab) == ["32", "24"]
  expect tab.count(css(".towel.seller-you")) == 32 and tab.count(css(".cone")) == 56
}

test "a double press brakes once, and doesn't run on into the next hour" {
  tab = start_game()
  roll_to(tab, 12)
  tab.double_click("Brake!")
  expect commentary(tab) == "You park at place 12."
  await_button(tab, "Next hour")
  tab.double_click("Next hour")
  await_button(tab, "Brake!")
  expect tab.is_visible("11 am") and scores(tab) == ["32", "24"]
}

test "once the cart has parked, a press on the beach can't play another hour" {
  set_time_limit(120s)
  tab = start_game()
  roll_to(tab, 12)
  tab.press("space")
  for button in ["Braking…", "Skip ahead", "Selling…", "Next hour", "Get ready…"] {
    if button == "Get ready…" { tab.press("space") }
    await_button(tab, button)
    tab.click(role(:img, "The beach"))
    expect tab.texts(css("#press")) == [button]
  }

  await_button(tab, "Brake!")
  expect tab.is_visible("11 am") and scores(tab) == ["32", "24"]
  expect place_of(tab, "nonna") == 14
}

test "a key or a mouse button that's held down counts as one press" {
  set_time_limit(120s)
  tab = start_game()
  roll_to(tab, 12)
  held = each("space", "enter", "mouse")
  if held == "mouse" {
    tab.hover("Brake!")
    tab.pointer_down()
  } else {
    tab.key_down(held)
  }

  await_button(tab, "Next hour")
  if held == "mouse" {
    tab.pointer_up()
  } else {
    tab.key_repeat(held)
    tab.key_up(held)
  }

  expect tab.is_visible("Next hour") and tab.is_visible("10 am")
}

test "skipping the rivals' turns changes nothing but the wait" {
  set_time_limit(120s)
  tab = start_game()
  roll_to(tab, 12)
  tab.press("space")

  // Nonna is weighing her places at the first of these, and moving at the second.
  wait(each(700ms, 1700ms))
  tab.click("Skip ahead")
  expect commentary(tab) == "Everyone walks to the nearest cart."
  wait(1500ms)
  expect place_of(tab, "nonna") == 14 and scores(tab) == ["32", "24"]
  wait(5s)
  expect tab.is_visible("Next hour")
}

test "the next hour brings a new tide and more people" {
  tab = start_game()
  expect tab.is_visible("Mild, tide going out")
  sea = tab.attribute(css(".sea"), "d")
  tab.press("space")
  await_button(tab, "Next hour")
  tab.press("space")
  await_button(tab, "Brake!")
  expect tab.is_visible("Warm, tide going out") and tab.attribute(css(".sea"), "d") != sea
  expect tab.count(css(".person")) == 72 and tab.count(css(".cone")) == 0
}

test "the cart waits while the tab is hidden" {
  tab = start_game()
  roll_to(tab, 5)
  tab.hide()
  wait(3s)
  tab.show()
  wait(100ms)
  expect marked_place(tab) is 5 | 6
}

test "each sunbather walks from their towel to the cart that's nearest, and back" {
  set_time_limit(120s)
  tab = start_game()
  roll_to(tab, 12)
  tab.press("space")
  await_button(tab, "Selling…")
  for person in 1..=56 {
    // The carts are at 576 and 672, and nobody lies exactly halfway.
    towel = position(tab, ".towel:nth-child({person})")
    cart = if towel.0 < 624.0 { 576.0 } else { 672.0 }
    expect (position(tab, ".person:nth-child({person})").0 - cart).abs() <= 20.0
  }

  await_button(tab, "Next hour")
  expect position(tab, ".person:nth-child(7)") == position(tab, ".towel:nth-child(7)")
}
