import ./rivals { Prospect }
import ./summary { Walks }

// An hour in which the player sold `sold`, and could have sold 25.
fn hour(sold: Int) -> HourSummary {
  walks = Walks { trips: 0, total: 0, longest: 0, least: 0 }
  best = Prospect { place: 0, cones: 25 }
  HourSummary { places: [], sales: [sold], heads: [], best, walks }
}

fn met(sold: [Int], rivals_total: Int) -> List<Bool> {
  goals(sold.map(hour), [sold.sum(), rivals_total]).map(goal => goal.is_met)
}

test "each star is earned at just the mark that its words give" {
  expect met([25, 25, 25, 25, 20, 20, 20, 10], 169) == [true, true, true]
  expect met([25, 25, 25, 24, 20, 20, 20, 10], 169) == [false, false, false]
}

test "a day is worth a star for each goal that it meets, and its own cones" {
  expect earned([25, 25, 25, 25, 20, 20, 20, 10].map(hour), [170, 10, 171])
    == Record { stars: 2, cones: 170 }
  expect earned([24, 0, 0, 0, 0, 0, 0, 0].map(hour), [24, 24]) == Record { stars: 0, cones: 24 }
}

test "a record takes the better stars and the better cones, and adds up neither" {
  var record = Record { stars: 1, cones: 200 }
  record.improve(Record { stars: 1, cones: 210 })
  expect record == Record { stars: 1, cones: 210 }
  record.improve(Record { stars: 2, cones: 190 })
  expect record == Record { stars: 2, cones: 210 }
}
