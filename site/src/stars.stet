// The three stars that a day can earn, and the best that's been done on a beach.
import json { Json }
import ./boardwalk { player }
import ./summary { HourSummary }

const percent_needed = 85
const perfect_hours_needed = 4

pub const most = 3

pub data Goal { key title: Text, progress: Text, is_met: Bool }

pub fn goals(hours: [HourSummary], totals: [Int]) -> List<Goal> {
  is_won = summary.outcome(totals) is :won(_)
  (percent, perfect) = (summary.percent_of_best(hours), summary.perfect_hours(hours))
  [
    Goal {
      title: "Outsell every rival",
      progress: "{totals[player]} to {totals[summary.top_rival(totals)]}",
      is_met: is_won,
    },
    Goal {
      title: "Sell {percent_needed}% of what you could have",
      progress: "{percent}%",
      is_met: percent >= percent_needed,
    },
    Goal {
      title: "Park perfectly {perfect_hours_needed} times",
      progress: "{perfect} of {hours.size}",
      is_met: perfect >= perfect_hours_needed,
    },
  ]
}

// The two may come from different days.
pub data Record { stars: Int = 0, cones: Int = 0 }
Record is Json

pub fn Record.improve(edit self, other: Record) {
  // A bad day never costs the player a record.
  claim @stars >= old @stars and @cones >= old @cones
  claim @stars >= other.stars and @cones >= other.cones

  @stars = max(@stars, other.stars)
  @cones = max(@cones, other.cones)
}
