// A whole day on one beach. Its number decides the tide and the crowd, so it can be played again.
import random
import ./beaches { Beach, Seller }
import ./boardwalk { Carts, Place, is_right_stop, player }
import ./crowd { Sunbather }
import ./hour { Hour, Standoff }
import ./weather { Weather, hour_count, tide_hours }

pub const last_day_number = 9999
pub type DayNumber = Int where 1 <= it <= last_day_number

// `crowds` has one for each hour of the day, and `hours` has those that have been played.
pub type Day {
  pub readonly beach: Beach,
  pub readonly number: DayNumber,
  pub readonly crowds: List<List<Sunbather>>,
  pub readonly hours: List<Hour>,
  pub readonly carts: Carts,
  reaches: List<Size>,
}
  claim @crowds.size == hour_count and @hours.size <= hour_count
  claim @reaches.size == @carts.places.size - 1
  // Each rival plays every hour with the reach that the page gives for it.
  claim @reaches.size < Seller.all.size
  claim every i in 0..@reaches.size { @reaches[i] == Seller.all[i + 1].reach }
  claim every hour in @hours { hour.start.reaches == @reaches }
  // The rivals see, and the carts serve, the crowd of that very hour.
  claim every i in 0..@hours.size { @hours[i].start.customers == crowd.customers(@crowds[i]) }
  // The beach and the number decide the crowds, and where the player parks decides the rest.
  claim @crowds == crowds_on(@beach, @number)
  claim every hour in @hours {
    place = hour.carts().places[player]
    hour.start.carts.is_free_for(player, place) and hour == hour.start.play(place)
  }
  // A cart only moves on its turn, and never between hours.
  claim @hours.is_empty() or @hours[0].start.carts.places == @beach.layout().starting_places
  claim every i in 1..@hours.size { @hours[i].start.carts == @hours[i - 1].carts() }
  claim if @hours.is_empty() {
    @carts.places == @beach.layout().starting_places
  } else {
    @carts == @hours[@hours.size - 1].carts()
  }

pub fn Day.new(beach: Beach, number: DayNumber) -> Day {
  claim result.beach == beach and result.number == number and result.hours.is_empty()

  carts = Carts.at(beach.layout().starting_places) else panic("two carts start in one place")
  reaches = List.filled_by(carts.count() - 1, index => beach.sellers()[index + 1].reach)
  Day { beach, number, crowds: crowds_on(beach, number), hours: [], carts, reaches }
}

fn crowds_on(beach: Beach, number: DayNumber) -> List<List<Sunbather>> {
  claim result.size == hour_count

  var rng = random.stream(number, Int(beach))
  var crowds = List<List<Sunbather>>(), people = List<Sunbather>()
  for hour in 0..hour_count {
    people = crowd.settle(people, hour, weather_on(beach, number, F64(hour)), edit rng)
    crowds.push(people)
  }

  crowds
}

// As on a real beach, the tide comes an hour later each day.
fn weather_on(beach: Beach, number: DayNumber, time: F64) -> Weather {
  Weather { layout: beach.layout(), tide_start: (-number).floor_mod(tide_hours), time }
}

pub fn Day.weather(self, time: F64) -> Weather { weather_on(@beach, @number, time) }

pub fn Day.is_over(self) -> Bool { @hours.size == hour_count }

// The next hour as it would go with the player at `place`, or none if they can't park there.
pub fn Day.preview(self, place: Place) -> Hour? {
  if @is_over() or not @carts.is_free_for(player, place) { return none }
  customers = crowd.customers(@crowds[@hours.size])
  Standoff { customers, carts: @carts, reaches: @reaches }.play(place)
}

// Plays the next hour with the player at `place`. It's refused if a rival is there, or after
// closing.
pub fn Day.park(edit self, place: Place) -> Bool {
  claim result == (old @hours.size < hour_count and (old @carts).is_free_for(player, place))
  claim if not result { identical(self, old self) }
  claim if result {
    @hours.size == old @hours.size + 1 and @carts.places[player] == place
  }

  // Where the player parks has no say in the crowd, so a link gives a friend the same one.
  claim @beach == old @beach and @number == old @number and @crowds == old @crowds

  // What has been sold stays sold.
  claim every i in 0..old @hours.size { @hours[i] == (old @hours)[i] }

  // What a try shows is exactly what parking there gives.
  claim (old self).preview(place) == if result { some(@hours[@hours.size - 1]) } else { none }

  played = @preview(place) else return false
  @carts = played.carts()
  @hours.push(played)
  true
}

// The day as it was when this hour began, with the earlier ones as they were played.
pub fn Day.reopened(self, hour: Int) -> Day {
  require 0 <= hour < @hours.size
  claim result.beach == @beach and result.number == @number and result.crowds == @crowds
  claim result.hours == @hours[..hour] and result.carts == @hours[hour].start.carts

  // The place where the player had parked is open again, and would give the same hour.
  claim result.preview(@hours[hour].carts().places[player]) == @hours[hour]

  Day { ..self, hours: @hours[..hour], carts: @hours[hour].start.carts }
}

// Taking back a parking leaves the day exactly as it was before that parking.
pub proof fn taking_back_undoes(before: Day, place: Place) {
  claim after_parking(before, place).hours.size == before.hours.size
    or after_parking(before, place).reopened(before.hours.size) == before
}

spec fn after_parking(before: Day, place: Place) -> Day {
  var day = before
  _ = day.park(place)
  day
}

// Where the player has parked, hour by hour.
pub fn Day.parkings(self) -> List<Place> { @hours.map(hour => hour.carts().places[player]) }

// This day with each hour that's left parked as it was on the real one. The rivals may have gone
// elsewhere since, and if one is in that place, the player gets the nearest free one.
pub fn Day.finished_as(self, real: Day) -> Day {
  require real.is_over()
  claim result.is_over() and result.beach == @beach and result.number == @number

  // What has been parked stays as it is.
  claim result.hours[..@hours.size] == @hours

  // Each other hour is at the real day's place if that's free, and otherwise as near as can be.
  claim every i in @hours.size..hour_count {
    (carts, wanted) = (result.hours[i].start.carts, real.parkings()[i])
    is_right_stop(carts, wanted, :left, result.parkings()[i])
      and if carts.is_free_for(player, wanted) { result.parkings()[i] == wanted }
  }

  // It's the very day that parking at those places one by one would make.
  claim if replay(@beach, @number, result.parkings()) returns by_hand { by_hand == result }

  // If nothing has been changed, it's exactly the real day.
  claim if @beach == real.beach and @number == real.number {
    if @parkings() == real.parkings()[..@hours.size] { result == real }
  }

  proof parkings_decide_hours(self, real, @hours.size)
  var day = self
  for hour in @hours.size..hour_count {
    invariant day.beach == @beach and day.number == @number and day.hours.size == hour
    invariant day.hours[..@hours.size] == @hours
    invariant every i in @hours.size..hour {
      is_right_stop(day.hours[i].start.carts, real.parkings()[i], :left, day.parkings()[i])
    }

    invariant if @beach == real.beach and @number == real.number {
      if @parkings() == real.parkings()[..@hours.size] { day.hours == real.hours[..hour] }
    }

    // A stopping place is always free, so this is never refused.
    _ = day.park(day.carts.stopping_place(real.parkings()[hour], :left))
  }

  day
}

// Two plays of one day have the same hours for as long as the player parks alike.
proof fn parkings_decide_hours(one: Day, other: Day, count: Int) {
  require 0 <= count <= min(one.hours.size, other.hours.size)
  claim if one.beach == other.beach and one.number == other.number {
    if one.parkings()[..count] == other.parkings()[..count] {
      one.hours[..count] == other.hours[..count]
    }
  }

  if count > 0 { parkings_decide_hours(one, other, count - 1) }
}

// The day that these parkings make, or none if one of them would have been refused.
pub fn replay(beach: Beach, number: DayNumber, parkings: [Place]) -> Day? {
  // No brake is taken back, and none is added.
  claim if result is some(day) {
    day.beach == beach and day.number == number and day.parkings() == parkings
  }

  // Any day that's been played comes back whole, with the same crowds, carts and sales.
  claim every played: Day {
    if played.beach == beach and played.number == number and played.parkings() == parkings {
      result == played
    }
  }

  var day = Day(beach, number)
  for at, place in parkings {
    invariant day.beach == beach and day.number == number and day.parkings() == parkings[..at]
    invariant every played: Day {
      if played.beach == beach and played.number == number and played.parkings() == parkings {
        day.hours == played.hours[..at]
      }
    }

    if not day.park(place) { return none }
  }

  day
}

// The cones that each cart has sold over these hours.
pub fn totals(hours: [Hour], cart_count: Size) -> List<Int> {
  claim result.size == cart_count
  claim every cart in 0..cart_count {
    result[cart] == hours.sum(hour => hour.purchases.count(purchase => purchase.cart == cart))
  }

  List.filled_by(cart_count, cart => hours.sum(hour => hour.sales[cart]))
}
