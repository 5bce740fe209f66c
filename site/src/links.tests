import test_tabs { BrowserTab, css, wait }
import ./playing { commentary, play_day, start_game }

with test_tabs

// The number in "It's day 3 at Pine Spit. Here we go!"
fn announced_day(tab: BrowserTab) -> Int {
  commentary(tab).cut_text("It's day ").1?.cut(' ').0.to_int() else panic("no day is announced")
}

test "after a new day is dealt, the address opens that day and not the old one" {
  set_time_limit(120s)
  tab = start_game("/?beach=spit&day=3")
  play_day(tab, [1, 1, 1, 1, 1, 1, 1, 1])
  tab.click("Play a new day")
  number = announced_day(tab)
  expect number != 3 and tab.address() == "/?beach=spit&day={number}"
}
