// The player's cart as it rolls up and down the boardwalk.
import ./boardwalk { Place, Side, place_count }

// The cart turns round half a place beyond each end, so that the end places are no harder to hit.
const left_end = -0.5
const right_end = F64(place_count) - 0.5

// `position` is in places.
pub data Roll { position: F64, heading: Side }

// Sets off toward the longer stretch of the boardwalk.
pub fn Roll.from(place: Place) -> Roll {
  Roll { position: F64(place), heading: if place < place_count / 2 { :right } else { :left } }
}

pub fn Roll.advance(edit self, places: F64) {
  @position += if @heading == :right { places } else { -places }
  if @position > right_end { (@position, @heading) = (2.0 * right_end - @position, :left) }
  if @position < left_end { (@position, @heading) = (2.0 * left_end - @position, :right) }
}

// A cart can't stop dead, so it brakes for the next place ahead.
pub fn Roll.aim(self) -> Place {
  ahead = if @heading == :right { @position.ceil() } else { @position.floor() }
  ahead.to_int_clamped(0, place_count - 1)
}
