import test_tabs { css, open_tab }

with test_tabs

test "the hotel's morning shadow leans to the right" {
  tab = open_tab("/")

  // It stands behind lanes 32 to 42, and its 8 rows lean by 1.35 lanes each.
  expect tab.attribute(css(".shadows polygon"), "points")
    == "816.0,250.0 1056.0,250.0 1315.2,474.0 1075.2,474.0"
}
