import ./rivals { Prospect }
import ./summary { Walks }

// An hour in which the player sold `sold`, and could have sold 25.
fn hour(sold: Int) -> HourSummary {
  walks = Walks { trips: 0, total: 0, longest: 0, least: 0 }
  best = Prospect { place: 0, cones: 25 }
  HourSummary { places: [], sales: [sold], heads: [], best, walks }
}

fn met(sold: [Int], rivals_total: Int) -> List<Bool> {
  goals(sold.map(hour), [sold.sum(), rivals_total]).map(goal => goal.is_met)
}

test "each star is earned at just the mark that its words give" {
  expect met([25, 25, 25, 25, 20, 20, 20, 10], 169) == [true, true, true]
  expect met([25, 25, 25, 24, 20, 20, 20, 10], 169) == [false, false, false]
}
