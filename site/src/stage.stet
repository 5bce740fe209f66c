// Where things are in the picture. It looks inland from the sea, so the sky is at the top, and
// then come the boardwalk, the sand and the water.

pub const width = 1200
pub const height = 580

pub const boardwalk_top = 152
pub const parked_y = 188
pub const rolling_y = 228
pub const sand_top = 250

pub const lane_width = 24
pub const place_width = 2 * lane_width
pub const row_height = 30

const margin = 48

pub fn lane_x(lane: Int) -> Int { margin + lane * lane_width }

pub fn place_x(place: Int) -> Int { lane_x(2 * place) }

// These two are for things that can be between lanes or rows.
pub fn x_at(lane: F64) -> F64 { F64(margin) + lane * F64(lane_width) }

pub fn y_at(rows: F64) -> F64 { F64(sand_top) + rows * F64(row_height) }
