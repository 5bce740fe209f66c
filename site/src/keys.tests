import test_tabs { open_tab, wait }
import ./helpers { play_hour, start_game, words_and_controls }

with test_tabs

test "however long a shortcut is held, its repeats do nothing" {
  set_time_limit(240s)
  moment = each("choosing", "rolling", "reviewing")
  tab = if moment == "choosing" { open_tab("/") } else { start_game() }
  tab.set_frame_rate(4)
  if moment == "reviewing" { play_hour(tab, 24) }

  key = each(all().map(command => command.keys))
  tab.key_down(key)

  // By now the game is waiting for its next press.
  wait(5s)
  after_one_press = words_and_controls(tab)
  for _ in 0..3 {
    tab.key_repeat(key)
    expect words_and_controls(tab) == after_one_press
  }
}
