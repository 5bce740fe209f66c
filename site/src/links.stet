// A link names a beach and a day, so that a friend can play the same crowd.
import browser
import router
import ./beaches { Beach }
import ./day { Day, DayNumber, last_day_number }

// Whatever the address leaves out or gets wrong is chosen as it would be without one.
pub fn opening_day() -> Day {
  beach = Beach.from_name(router.query("beach") else "") else Beach.cove
  Day(beach, linked_number() else any_number())
}

fn linked_number() -> DayNumber? { DayNumber.of(try (try router.query("day")).to_int()) }

pub fn address_of(day: Day) -> Text {
  "{window.location.origin}{window.location.pathname}?beach={day.beach.name}&day={day.number}"
}

// Has the address name this day, without adding a step to Back.
pub fn point_at(day: Day) { router.replace("?beach={day.beach.name}&day={day.number}") }

fn any_number() -> DayNumber { 1 + Random.below(last_day_number) }

pub fn another_number(current: DayNumber) -> DayNumber {
  claim result != current

  drawn = 1 + Random.below(last_day_number - 1)
  if drawn < current { drawn } else { drawn + 1 }
}
