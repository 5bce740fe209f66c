// The figures for the closing chart.
import ./boardwalk { Place, place_count, player }
import ./hour { Hour }
import ./market { Customer, lane_count, walk }
import ./rivals { Prospect }

// The walks of one hour or of a whole day, in meters. `least` is what `total` would have been if
// the same number of carts had parked wherever suited the crowd best.
pub data Walks { trips: Int, total: Int, longest: Int, least: Int }

pub fn Walks.average(self) -> Int { rounded_ratio(@total, @trips) }

pub fn Walks.least_average(self) -> Int { rounded_ratio(@least, @trips) }

fn rounded_ratio(total: Int, count: Int) -> Int {
  // It's the nearest whole number, and a half goes up.
  claim if total >= 0 and count > 0 { -count < 2 * (result * count - total) <= count }

  if count == 0 { 0 } else { (2 * total + count) / (2 * count) }
}

// `heads` counts the people in each lane.
pub data HourSummary {
  places: List<Place>,
  sales: List<Int>,
  heads: List<Int>,
  best: Prospect,
  walks: Walks,
} where sales.size > 0 and 0 <= sales[player] <= best.cones

pub fn summarize(hour: Hour) -> HourSummary {
  claim result.sales.sum() == hour.start.customers.size == result.walks.trips
  claim every purchase in hour.purchases { purchase.meters <= result.walks.longest }
  claim hour.purchases.is_empty() or any it in hour.purchases { it.meters == result.walks.longest }
  claim result.walks.total == hour.purchases.sum(purchase => purchase.meters)
  claim result.sales == hour.sales and result.best == hour.best()

  // The carts are charted where they were when they made the sales.
  claim result.places == hour.stages[hour.stages.size - 1].places

  customers = hour.start.customers
  HourSummary {
    places: hour.carts().places,
    sales: hour.sales,
    heads: List.filled_by(lane_count, lane => customers.count(customer => customer.lane == lane)),
    best: hour.best(),
    walks: Walks {
      trips: hour.purchases.size,
      total: hour.purchases.sum(purchase => purchase.meters),
      longest: hour.purchases.map(purchase => purchase.meters).max() else 0,
      least: least_walking(customers, hour.sales.size),
    },
  }
}

pub fn all_walks(hours: [HourSummary]) -> Walks {
  Walks {
    trips: hours.sum(hour => hour.walks.trips),
    total: hours.sum(hour => hour.walks.total),
    longest: hours.map(hour => hour.walks.longest).max() else 0,
    least: hours.sum(hour => hour.walks.least),
  }
}

// The least that the crowd could walk in all, with this many carts. They're added from left to
// right, and `least[place]` is the best so far whose rightmost cart is at that place.
fn least_walking(customers: [Customer], cart_count: Int) -> Int {
  var least = List.filled_by(place_count, place => customers.sum(it => walk(it.lane, place)))
  for _ in 1..cart_count {
    for place in reverse 0..place_count {
      for previous in 0..place {
        least[place] = min(least[place], least[previous] - saving(customers, previous, place))
      }
    }
  }

  least.min() else panic("there are no places")
}

// The walking that's saved by a new cart at `place`, to the right of the one at `previous`.
fn saving(customers: [Customer], previous: Place, place: Place) -> Int {
  customers.sum(it => max(walk(it.lane, previous) - walk(it.lane, place), 0))
}

// A margin is against the best of the rivals.
pub type Outcome = won(margin: Int) | drew | lost(margin: Int)

pub fn outcome(totals: [Int]) -> Outcome {
  require totals.size >= 2
  claim (result is :won(_)) == every rival in 1..totals.size { totals[player] > totals[rival] }
  claim (result is :lost(_)) == any rival in 1..totals.size { totals[player] < totals[rival] }

  // A margin is the gap to some rival, and no rival did better than that one.
  spec best_rivals_total = match result {
    :won(margin) => totals[player] - margin
    :drew => totals[player]
    :lost(margin) => totals[player] + margin
  }

  claim any rival in 1..totals.size { totals[rival] == best_rivals_total }
  claim every rival in 1..totals.size { totals[rival] <= best_rivals_total }

  lead = totals[player] - totals[top_rival(totals)]
  if lead > 0 { :won(lead) } else if lead == 0 { :drew } else { :lost(-lead) }
}

pub fn top_rival(totals: [Int]) -> Int {
  require totals.size >= 2
  claim 1 <= result < totals.size
  claim every rival in 1..totals.size { totals[rival] <= totals[result] }

  var top = 1
  for rival in 2..totals.size {
    if totals[rival] > totals[top] { top = rival }
  }

  top
}

// An hour is perfect if no place would have sold the player more. This is given the best place,
// since finding that plays the hour again from every place.
pub fn is_perfect(sales: [Int], best: Prospect) -> Bool { sales[player] == best.cones }

pub fn perfect_hours(hours: [HourSummary]) -> Int {
  hours.count(hour => is_perfect(hour.sales, hour.best))
}

// The hour that fell the most cones short of its best place, and of equals the earliest.
pub fn weakest_hour(hours: [HourSummary]) -> Int {
  require not hours.is_empty()
  claim 0 <= result < hours.size
  claim every other in 0..hours.size {
    here = hours[result].best.cones - hours[result].sales[player]
    there = hours[other].best.cones - hours[other].sales[player]
    here > there or (here == there and result <= other)
  }

  var weakest = 0
  for index, hour in hours {
    if shortfall(hour) > shortfall(hours[weakest]) { weakest = index }
  }

  weakest
}

fn shortfall(hour: HourSummary) -> Int { hour.best.cones - hour.sales[player] }

// The player's sales as a percentage of what each hour's best place would have sold, rounded down.
pub fn percent_of_best(hours: [HourSummary]) -> Int {
  claim 0 <= result <= 100

  possible = hours.sum(hour => hour.best.cones)
  if possible == 0 { 100 } else { 100 * hours.sum(hour => hour.sales[player]) / possible }
}
