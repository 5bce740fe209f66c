import test_tabs { BrowserTab, css, open_tab, role }
import ./helpers { open_touch_tab, real_day, skip_to_closing }

with test_tabs

test "on a tablet, or a phone on its side, the table has its places in full" {
  set_time_limit(120s)
  tab = open_touch_tab("/")
  skip_to_closing(tab, real_day)
  tab.click(css("summary"))
  for (width, height) in [(844, 390), (820, 1180), (1366, 650)] {
    tab.resize(width, height)
    expect tab.texts(css("td"))[..5]
      == ["10 am", "10 at place 22", "32 at place 11", "14 at place 17", "17 at place 1"]
    expect not tab.overflows_horizontally(css("td"))
  }
}

// Every cell is drawn, none holds more than it shows, and the last column can be scrolled to.
fn is_readable(tab: BrowserTab, columns: Int, width: Int, height: Int) -> Bool {
  tab.resize(width, height)
  tab.scroll_by(role(:region, "Hour by hour"), 2000.0, 0.0)
  cells = tab.bounding_boxes(css("td"))
  cells.size == 8 * columns
    and cells.all(cell => cell.x + cell.width <= F64(width))
    and not tab.overflows_horizontally(css("html, td, th, th *"))
}

test "in any window from 320 pixels wide, every cell and heading can be read in full" {
  set_time_limit(480s)
  tab = if each(true, false) { open_touch_tab("/") } else { open_tab("/") }
  (beach, columns, parkings) =
    each(("cove", 7, List.filled(8, 24)), ("spit", 8, real_day), ("riviera", 9, List.filled(8, 24)))
  skip_to_closing(tab, parkings, beach: beach)
  tab.click(css("summary"))
  sizes = List.filled_by(20, step => (320 + 64 * step, if step % 2 == 0 { 390 } else { 1000 }))
  expect sizes.filter(((width, height)) => not is_readable(tab, columns, width, height)) == []
}
