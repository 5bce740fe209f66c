import test_tabs { css, open_tab }

with test_tabs

test "the hotel's morning shadow leans to the right" {
  tab = open_tab("/")

  // It stands behind lanes 32 to 42, and its 8 rows lean by 1.35 lanes each.
  expect tab.attribute(css(".shadows polygon"), "points")
    == "816.0,250.0 1056.0,250.0 1315.2,490.0 1075.2,490.0"
}

test "the morning crowd is on the sand, and each towel has the color of a cart" {
  tab = open_tab("/")
  expect tab.count(css(".person")) == 56 and tab.count(css(".cart")) == 2
  expect tab.count(css(".towel.seller-you")) + tab.count(css(".towel.seller-nonna")) == 56
}

test "muting is remembered, and M undoes it" {
  tab = open_tab("/")
  tab.click("Mute")
  tab.reload()
  expect tab.is_visible("Unmute")
  tab.press("m")
  expect tab.is_visible("Mute")
}
