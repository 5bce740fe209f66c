// Where things are in the picture. It looks inland from the sea, so the sky is at the top, and
// then come the boardwalk, the sand and the water.
import ./boardwalk { Place, place_count }
import ./weather { row_count }

pub const width = 1200
pub const lane_width = 24
pub const place_width = 2 * lane_width

const margin = 48
const least_height = 580
const least_row_height = 30

// An upright phone can't make the places any wider, but it has height to spare. So the tall frame
// draws what's on the boardwalk `zoom` times as large, and what won't fit in one row takes two.
pub table Frame | zoom: Int | boardwalk_top: Int | rolling_y: Int | curb_top: Int | sand_top: Int {
  wide          | 1         | 152                | 228            | 232           | 250
  tall          | 2         | 230                | 440            | 460           | 510
}

pub var height = least_height

// The sand has its rows, and then one more that's always sea.
fn row_height_in(frame: Frame) -> Int { (@height - frame.sand_top) / (row_count + 1) }

pub live frame = if row_height_in(:tall) >= least_row_height { Frame.tall } else { Frame.wide }
pub live zoom = @frame.zoom
pub live boardwalk_top = @frame.boardwalk_top
pub live parked_y = @boardwalk_top + 36 * @zoom
pub live sand_top = @frame.sand_top
pub live row_height = row_height_in(@frame)

// The sunbathers grow with their rows, but more slowly, since their lanes are no wider.
pub live crowd_zoom = min(1.0 + F64(@row_height - least_row_height) / 70.0, 1.9)

// Gives the picture the shape of the box that it's drawn in, unless that's too low for it.
pub fn fit(box_width: F64, box_height: F64) {
  // A box that's hidden has no width, and so no shape.
  fitted = (F64(width) * box_height / box_width).round().to_int() else return
  @height = max(fitted, least_height)
}

pub fn lane_x(lane: Int) -> Int { margin + lane * lane_width }

pub fn place_x(place: Int) -> Int { lane_x(2 * place) }

// The place that's nearest a point this far across the picture, where 1.0 is its right edge.
pub fn place_near(across: F64) -> Place {
  places = (across * F64(width) - F64(margin)) / F64(place_width)
  places.round().to_int_clamped(0, place_count - 1)
}

// These two are for things that can be between lanes or rows.
pub fn x_at(lane: F64) -> F64 { F64(margin) + lane * F64(lane_width) }

pub fn y_at(rows: F64) -> F64 { F64(@sand_top) + rows * F64(@row_height) }
