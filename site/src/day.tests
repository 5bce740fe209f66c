import ./market { lane_count }
import ./model { plain_hour_near, plain_sales }

fn expect_dry_spots_of_their_own(day: Day) {
  for hour, people in day.crowds {
    weather = day.weather(F64(hour))
    expect people.all(person => weather.is_dry(person.spot))
    expect Set.of(people.map(person => person.spot)).size == people.size
  }
}

test "everyone has a dry spot to themselves, on every beach and at every tide" {
  set_time_limit(120s)
  for beach in Beach.all {
    for number in 1..=tide_hours { expect_dry_spots_of_their_own(Day(beach, number)) }
  }
}

test "so they do on any day that a link can name" (beach: Beach, number: DayNumber) {
  set_time_limit(120s)
  expect_dry_spots_of_their_own(Day(beach, number))
}

test "a day's number decides its crowd" {
  expect Day(:cove, 7).crowds == Day(:cove, 7).crowds
  expect Day(:cove, 7).crowds != Day(:cove, 19).crowds
}

fn percent_in_shade(day: Day, hour: Int) -> Int {
  weather = day.weather(F64(hour))
  100 * day.crowds[hour].count(person => weather.is_shaded(person.spot)) / day.crowds[hour].size
}

test "the midday heat drives people into the shade" {
  day = Day(each(Beach.all), 3)
  expect percent_in_shade(day, 0) < 10 and percent_in_shade(day, 4) > 40
}

test "people follow the tide out onto the cove's flats" {
  // At 5 pm the tide is low on day 7, and high on day 1.
  expect Day(:cove, 7).crowds[7].count(person => person.spot.lane < lane_count / 2) > 45
  expect Day(:cove, 1).crowds[7].count(person => person.spot.lane < lane_count / 2) < 15
}

test "a day has eight hours, and the player can't park on a rival" {
  var day = Day(:spit, 1)
  expect not day.park(7) and day.hours.is_empty()
  for _ in 0..8 { expect day.park(0) }
  expect day.is_over() and not day.park(0)
  expect totals(day.hours, 3).sum() == 632
}

test "each rival plays with the reach that the page gives for it" {
  var day = Day(:riviera, 1)
  expect day.park(0) and day.hours[0].start.reaches == [3, 2, 5]
}

test "a day is replayed from its parkings" (beach: Beach, number: DayNumber, tries: List<Place>) {
  set_time_limit(120s)
  var day = Day(beach, number)
  for place in tries { _ = day.park(place) }
  expect replay(beach, number, day.parkings()) == day
  expect (replay(beach, number, tries) is none) == (day.hours.size < tries.size)
}

test "a try is what parking gives, and any hour reopens as it was" (
  beach: Beach,
  number: DayNumber,
  tries: List<Place>,
) {
  set_time_limit(120s)
  var day = Day(beach, number), earlier = List<Day>()
  for place in tries {
    (before, tried) = (copy day, day.preview(place))
    expect day.park(place) == (tried is not none)
    if tried is none { continue }
    expect day.hours.last() == tried
    earlier.push(before)
  }

  for hour, before in earlier { expect day.reopened(hour) == before }
}

// Brakes for each of these places in turn, so that any list makes a day.
fn braked_day(beach: Beach, number: DayNumber, aims: [Place]) -> Day {
  var day = Day(beach, number)
  for aim in aims { _ = day.park(day.carts.stopping_place(aim, :right)) }
  day
}

test "if nothing was changed, finishing from any hour gives the real day" (
  beach: Beach,
  number: DayNumber,
  aims: [Place; 8],
) {
  set_time_limit(120s)
  real = braked_day(beach, number, aims)
  for hour in 0..8 { expect real.reopened(hour).finished_as(real) == real }
  expect real.finished_as(real) == real
}

test "a changed day is finished as the plain model plays it" (
  beach: Beach,
  number: DayNumber,
  aims: [Place; 8],
  changed: List<Place>,
) {
  set_time_limit(120s)
  (real, begun) = (braked_day(beach, number, aims), braked_day(beach, number, changed))
  finished = begun.finished_as(real)
  expect finished.hours.size == 8 and finished.hours[..begun.hours.size] == begun.hours

  var places = begun.carts.places.map(place => Int(place))
  for hour in begun.hours.size..8 {
    lanes = real.crowds[hour].map(person => Int(person.spot.lane))
    places = plain_hour_near(lanes, places, [3, 2, 5][..places.size - 1], real.parkings()[hour])
    expect finished.hours[hour].carts().places.map(place => Int(place)) == places
    expect finished.hours[hour].sales == plain_sales(lanes, places)
  }
}

test "finishing parks beside a rival who has the real day's place, and then goes on as before" {
  real = braked_day(:spit, 3, [21, 8, 10, 12, 14, 13, 8, 5])
  finished = braked_day(:spit, 3, [9]).finished_as(real)
  expect finished.hours[1].start.carts.places.has(8)
    and finished.hours[3].start.carts.places.has(12)
  expect finished.parkings() == [9, 7, 10, 11, 14, 13, 8, 5]
}
