import test_tabs { BrowserTab, css }
import ./playing { carry_on_from, close_up, open_touch_tab }

with test_tabs

const real_day: List<Int> = [22, 9, 11, 13, 15, 14, 9, 6]

fn open_table(tab: BrowserTab, beach: Str, parkings: [Int]) {
  carry_on_from(tab, parkings, beach: beach)
  close_up(tab)
  tab.click(css("summary"))
}

test "on a tablet, or a phone on its side, the table has its places in full" {
  set_time_limit(120s)
  tab = open_touch_tab("/")
  open_table(tab, "spit", real_day)
  for (width, height) in [(844, 390), (820, 1180), (1366, 650)] {
    tab.resize(width, height)
    expect tab.texts(css("td"))[..5]
      == ["10 am", "10 at place 22", "32 at place 11", "14 at place 17", "17 at place 1"]
    expect not tab.overflows_horizontally(css("td"))
  }
}
