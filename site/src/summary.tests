import ./boardwalk { carts_at }
import ./hour { Standoff }
import ./market { Lane, line_up }
import ./model { plain_least_walking }

// The rival can't move, so the carts stay in front of the lanes that are given.
fn played(lanes: [Lane], place: Place, rivals_place: Place) -> HourSummary {
  carts = carts_at([place, rivals_place])
  summarize(Standoff { customers: line_up(lanes), carts, reaches: [0] }.play(place))
}

test "carts that huddle in the middle make people walk further than they need" {
  // The carts are at lanes 20 and 22. At 2 and 44, only the people in lanes 0 and 3 would walk.
  hour = played([0, 2, 3, 44], 10, 11)
  expect hour.walks == Walks { trips: 4, total: 200 + 180 + 170 + 220, longest: 220, least: 30 }
  expect hour.walks.average() == 193 and hour.walks.least_average() == 8
}

test "a day's average is over every trip, and not over the hours" {
  day = all_walks([played([0], 5, 20), played([10, 10, 10], 5, 20)])
  expect day.average() == 25 and day.longest == 100
}

test "an empty beach has no walks" {
  hour = played([], 5, 20)
  expect hour.walks.average() == 0 and percent_of_best([hour]) == 100
}

test "the least walking is what trying every set of places finds" (lanes: List<Lane>) {
  set_time_limit(120s)
  few = lanes[..min(lanes.size, 8)]
  for cart_count in 2..=4 {
    expect least_walking(line_up(few), cart_count)
      == plain_least_walking(few.map(lane => Int(lane)), cart_count)
  }
}

test "the margin is against the best rival" {
  expect outcome([50, 10, 44]) == :won(6)
  expect outcome([44, 44, 10]) == :drew
  expect outcome([40, 41, 47]) == :lost(7)
}

test "the player is measured against each hour's best place" {
  // Left of the rival there are two customers to win, and right of it there's one.
  hours = [played([0, 1, 46], 3, 10), played([0, 1, 46], 20, 10), played([0, 1, 46], 20, 10)]
  expect perfect_hours(hours) == 1 and percent_of_best(hours) == 66
}
