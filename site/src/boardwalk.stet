// The parking places along the boardwalk, and the carts that stand in them.

pub const place_count = 24

// The player's cart is always the first one. The rivals follow, in the order of their turns.
pub const player = 0

// Places count from 0 at the left end, though the page numbers them from 1.
pub type Place = Int where 0 <= it < place_count

pub type Side = left | right

// Where each cart is parked. No other file can write `places`, so nothing can break these claims.
pub type Carts { pub readonly places: List<Place> }
  claim @places.size >= 2
  // Two carts never share a parking place.
  claim every a in 0..@places.size {
    every b in 0..@places.size { a == b or @places[a] != @places[b] }
  }

// Returns none if there are fewer than two carts, or if two of them would share a place.
pub fn Carts.at(places: [Place]) -> Carts? {
  claim if result is some(carts) { carts.places == places }
  claim if result is none {
    places.size < 2 or any later in 0..places.size { places[..later].has(places[later]) }
  }

  if places.size < 2 { return none }
  for later in 0..places.size {
    if places[..later].has(places[later]) { return none }
  }

  Carts { places }
}

pub fn Carts.count(self) -> Size { @places.size }

// A cart's own place counts as free for it, since it may always stay where it is.
pub fn Carts.is_free_for(self, cart: Int, place: Int) -> Bool {
  claim result == every other in 0..@places.size { other == cart or @places[other] != place }

  for other, taken in @places {
    if other != cart and taken == place { return false }
  }

  true
}

pub fn Carts.moved(self, cart: Int, place: Place) -> Carts {
  proved require 0 <= cart < @places.size and @is_free_for(cart, place)
  claim result.places.size == @places.size and result.places[cart] == place
  claim every other in 0..@places.size { other == cart or result.places[other] == @places[other] }

  var places = copy @places
  places[cart] = place
  Carts { places }
}

// The braking rule, in words of its own: `stop` is free, no free place is nearer to `aim`, and if
// one is just as near, then `stop` is the one ahead.
pub spec fn is_right_stop(carts: Carts, aim: Place, heading: Side, stop: Place) -> Bool {
  carts.is_free_for(player, stop) and every place in 0..place_count {
    (here, there) = ((stop - aim).abs(), (place - aim).abs())
    is_ahead = if heading == :right { stop >= place } else { stop <= place }
    if carts.is_free_for(player, place) { here < there or (here == there and is_ahead) }
  }
}

// Where the player's cart comes to rest if it brakes for `aim`.
pub fn Carts.stopping_place(self, aim: Place, heading: Side) -> Place {
  claim is_right_stop(self, aim, heading, result)
  claim if @is_free_for(player, aim) { result == aim }

  var best = @places[player]
  for place in 0..place_count {
    if @is_free_for(player, place) and is_nearer(place - aim, best - aim, heading) { best = place }
  }

  best
}

pub fn Carts.after_braking(self, aim: Place, heading: Side) -> Carts {
  claim is_right_stop(self, aim, heading, result.places[player])

  // Braking never shoves a rival aside.
  claim result.places.size == @places.size
  claim every rival in 1..@places.size { result.places[rival] == @places[rival] }

  @moved(player, @stopping_place(aim, heading))
}

// The next place on that side of `from` that's free for the player, if there is one.
pub fn Carts.next_free(self, from: Place, side: Side) -> Place? {
  spec step = if side == :right { 1 } else { -1 }
  claim if result is some(next) { (next - from) * step > 0 and @is_free_for(player, next) }

  // No free place is passed over.
  claim every place in 0..place_count {
    if (place - from) * step > 0 and @is_free_for(player, place) {
      result is some(next) and (place - next) * step >= 0
    }
  }

  for distance in 1..place_count {
    place = try Place.of(if side == :right { from + distance } else { from - distance })
    if @is_free_for(player, place) { return place }
  }

  none
}

// Compares two offsets from the same point. If they're the same size, the one on `side` wins.
pub fn is_nearer(offset: Int, other: Int, side: Side) -> Bool {
  if offset.abs() != other.abs() { return offset.abs() < other.abs() }

  match side {
    :left => offset < other
    :right => offset > other
  }
}
