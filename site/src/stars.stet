// The three stars that a day can earn, and the best that's been done on a beach.
import json { Json }
import ./boardwalk { player }
import ./summary { HourSummary }

const percent_needed = 85
const perfect_hours_needed = 4

pub const most = 3

pub data Goal { key title: Text, progress: Text, is_met: Bool }

// The three goals, in words and numbers of their own.
spec fn outsold_every_rival(totals: [Int]) -> Bool {
  every rival in 1..totals.size { totals[player] > totals[rival] }
}

spec fn sold_enough(hours: [HourSummary]) -> Bool {
  100 * hours.sum(hour => hour.sales[player]) >= 85 * hours.sum(hour => hour.best.cones)
}

spec fn parked_well(hours: [HourSummary]) -> Bool {
  hours.count(hour => hour.sales[player] == hour.best.cones) >= 4
}

pub fn goals(hours: [HourSummary], totals: [Int]) -> List<Goal> {
  claim result.size == most
  claim result[0].is_met == outsold_every_rival(totals)
  claim result[1].is_met == sold_enough(hours)
  claim result[2].is_met == parked_well(hours)

  is_won = summary.outcome(totals) is :won(_)
  (percent, perfect) = (summary.percent_of_best(hours), summary.perfect_hours(hours))
  [
    Goal {
      title: "Outsell every rival",
      progress: "{totals[player]} to {totals[summary.top_rival(totals)]}",
      is_met: is_won,
    },
    Goal {
      title: "Sell {percent_needed}% of what you could have",
      progress: "{percent}%",
      is_met: percent >= percent_needed,
    },
    Goal {
      title: "Park perfectly {perfect_hours_needed} times",
      progress: "{perfect} of {hours.size}",
      is_met: perfect >= perfect_hours_needed,
    },
  ]
}

// The two may come from different days.
pub data Record { stars: Int = 0, cones: Int = 0 }
Record is Json

// A Record is whatever was saved, so that one damaged beach doesn't hide the rest. This is one that
// counts.
pub type ValidRecord = Record where 0 <= it.stars <= most and it.cones >= 0

// What a finished day is worth.
pub fn earned(hours: [HourSummary], totals: [Int]) -> Record {
  claim result.cones == totals[player]
  claim result.stars
    == [outsold_every_rival(totals), sold_enough(hours), parked_well(hours)].count(is_met => is_met)

  Record { stars: goals(hours, totals).count(goal => goal.is_met), cones: totals[player] }
}

pub fn Record.improve(edit self, other: Record) {
  // A bad day never costs the player a record.
  claim @stars >= old @stars and @cones >= old @cones
  claim @stars >= other.stars and @cones >= other.cones

  // Nor does a record ever hold more than one day has earned.
  claim @stars == old @stars or @stars == other.stars
  claim @cones == old @cones or @cones == other.cones

  @stars = max(@stars, other.stars)
  @cones = max(@cones, other.cones)
}
