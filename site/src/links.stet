// A link names a beach and a day, so that a friend can play the same crowd.
import browser
import router
import ./beaches { Beach }
import ./day { Day, DayNumber, last_day_number }

// The parts that the opening link had, but that couldn't be read.
var is_beach_unread = router.query("beach") is not none and linked_beach() is none
var is_day_unread = router.query("day") is not none and linked_number() is none

// Whatever the address leaves out or gets wrong is chosen as it would be without one.
pub fn opening_day() -> Day {
  Day(linked_beach() else Beach.cove, linked_number() else any_number())
}

fn linked_beach() -> Beach? { Beach.from_name(try router.query("beach")) }

fn linked_number() -> DayNumber? { DayNumber.of(try (try router.query("day")).to_int()) }

pub fn names(day: Day) -> Bool {
  linked_beach() == day.beach and linked_number() == day.number
}

pub fn warning(shown: Day) -> Text? {
  (part, stand_in) = match (@is_beach_unread, @is_day_unread) {
    (false, false) => return none
    (true, false) => ("beach", "{shown.beach.title}")
    (false, true) => ("day", "day {shown.number}")
    (true, true) => ("beach and day", "{shown.beach.title}, day {shown.number}")
  }

  "The link's {part} couldn't be read, so this is {stand_in}."
}

pub fn drop_warning() { (@is_beach_unread, @is_day_unread) = (false, false) }

fn query_for(day: Day) -> Href { "?beach={day.beach.name}&day={day.number}" }

pub fn address_of(day: Day) -> Text {
  "{window.location.origin}{window.location.pathname}{query_for(day)}"
}

// Has the address name this day, without adding a step to Back.
pub fn point_at(day: Day) {
  router.replace(query_for(day))
  drop_warning()
}

fn any_number() -> DayNumber { 1 + Random.below(last_day_number) }

pub fn another_number(current: DayNumber) -> DayNumber {
  claim result != current

  drawn = 1 + Random.below(last_day_number - 1)
  if drawn < current { drawn } else { drawn + 1 }
}
