// The tide, the sun and the shade. Both the sunbathers and the picture go by these, so the shadows
// that are drawn are the ones that people sit in.
import ./beaches { Landmark, Layout }
import ./market { Lane, lane_count }

pub const hour_count = 8
pub const row_count = 10

const opening_hour = 10

// These have a value for each hour that the carts are open.
const heats: List<F64> = [0.0, 1.5, 3.0, 4.0, 4.0, 3.0, 1.5, 0.0]
const shadow_lengths: List<F64> = [1.0, 0.85, 0.75, 0.7, 0.75, 0.85, 1.0, 1.2]

// The tide goes from low to high and back in twelve hours.
const tides: List<F64> = [0.0, 0.07, 0.25, 0.5, 0.75, 0.93, 1.0, 0.93, 0.75, 0.5, 0.25, 0.07, 0.0]
pub const tide_hours = 12

// Row 0 is beside the boardwalk.
pub data Spot { lane: Lane, row: Int }

// `time` is in hours since opening, and has a fraction while the picture moves on to the next hour.
// `tide_start` is how long before opening the tide was low.
pub data Weather { layout: Layout, tide_start: Int, time: F64 }

pub fn clock(hour: Int) -> Text {
  of_day = opening_hour + hour
  if of_day < 12 { "{of_day} am" } else if of_day == 12 { "noon" } else { "{of_day - 12} pm" }
}

// Reads between the values of a table, and eases from each one to the next.
fn between(values: [F64], at: F64) -> F64 {
  index = at.floor().to_int_clamped(0, values.size - 2)
  part = (at - F64(index)).clamp(0.0, 1.0)
  values[index] + (values[index + 1] - values[index]) * part * part * (3.0 - 2.0 * part)
}

pub fn Weather.heat(self) -> F64 { between(heats, @time) }

fn Weather.hours_since_low_tide(self) -> F64 {
  hours = F64(@tide_start) + @time
  if hours < F64(tide_hours) { hours } else { hours - F64(tide_hours) }
}

// This is 0 at low tide and 1 at high tide.
pub fn Weather.tide(self) -> F64 { between(tides, @hours_since_low_tide()) }

// How many rows of sand are dry in a lane.
pub fn Weather.shoreline(self, lane: F64) -> F64 {
  along = lane / F64(lane_count - 1) * F64(@layout.low_shoreline.size - 1)
  low = between(@layout.low_shoreline, along)
  low + (between(@layout.high_shoreline, along) - low) * @tide()
}

pub fn Weather.is_dry(self, spot: Spot) -> Bool { F64(spot.row + 1) <= @shoreline(F64(spot.lane)) }

// How many lanes a shadow leans to the right with each row. The sun rises on the left.
pub fn Weather.shadow_slant(self) -> F64 { (3.0 - @time) * 0.45 }

pub fn Weather.shadow_rows(self, landmark: Landmark) -> F64 {
  landmark.height * between(shadow_lengths, @time)
}

pub fn Weather.is_shaded(self, spot: Spot) -> Bool {
  middle = F64(spot.row) + 0.5
  behind = F64(spot.lane) - @shadow_slant() * middle
  @layout.landmarks.any(it => middle <= @shadow_rows(it) and it.left <= behind <= it.right)
}

pub fn Weather.describe(self) -> Text {
  heat = describe_heat(@heat().round().to_int_clamped(0, 4))
  tide = describe_tide(@hours_since_low_tide().round().to_int_clamped(0, tide_hours))
  "{heat}, {tide}"
}

table describe_heat(heat: Int) -> Str {
  0     => "Mild"
  1..=2 => "Warm"
  3     => "Hot"
  else  => "Scorching"
}

table describe_tide(hours_since_low: Int) -> Str {
  2..=4  => "tide coming in"
  5..=7  => "high tide"
  8..=10 => "tide going out"
  else   => "low tide"
}
