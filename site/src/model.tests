// A second telling of the rules, which shares no code with the first. The player is cart 0, and
// places and lanes count from 0.

// The cart that each person buys from. For a tie, it looks at how many people have already come
// from the same lane.
pub fn plain_choices(lanes: [Int], places: [Int]) -> List<Int> {
  var come = List.filled(47, 0), choices = List<Int>()
  for lane in lanes {
    shortest = places.map(place => (2 * place - lane).abs()).min() else panic("no carts")
    nearest = places.filter(place => (2 * place - lane).abs() == shortest).sorted()
    choices.push(places.find(nearest[come[lane] % nearest.size]) else panic("no such cart"))
    come[lane] += 1
  }

  choices
}

pub fn plain_sales(lanes: [Int], places: [Int]) -> List<Int> {
  choices = plain_choices(lanes, places)
  List.filled_by(places.size, cart => choices.count(choice => choice == cart))
}

pub fn with_cart_at(places: [Int], cart: Int, place: Int) -> List<Int> {
  var moved = places.list()
  moved[cart] = place
  moved
}

// Each place that a rival could take, from left to right, and what it would sell there.
pub fn plain_options(lanes: [Int], places: [Int], rival: Int, reach: Int) -> List<(Int, Int)> {
  var options = List<(Int, Int)>()
  for place in places[rival] - reach..=places[rival] + reach {
    tried = with_cart_at(places, rival, place)
    if 0 <= place < 24 and tried.count(other => other == place) == 1 {
      options.push((place, plain_sales(lanes, tried)[rival]))
    }
  }

  options
}

pub fn plain_reply(lanes: [Int], places: [Int], rival: Int, reach: Int) -> Int {
  plain_options(lanes, places, rival, reach)
    .map(((place, cones)) => (-cones, (place - places[rival]).abs(), place))
    .sorted()[0].2
}

// Where the carts are once every rival has replied.
pub fn plain_replies(lanes: [Int], places: [Int], reaches: [Int]) -> List<Int> {
  var now = places.list()
  for index, reach in reaches { now[index + 1] = plain_reply(lanes, now, index + 1, reach) }

  now
}

// Each place that the player could take, and what they'd sell there after the replies.
pub fn plain_hindsight(lanes: [Int], places: [Int], reaches: [Int]) -> List<(Int, Int)> {
  var options = List<(Int, Int)>()
  for place in 0..24 {
    if places[1..].has(place) { continue }
    parked = plain_replies(lanes, with_cart_at(places, 0, place), reaches)
    options.push((place, plain_sales(lanes, parked)[0]))
  }

  options
}

// Where the carts are after an hour in which the player makes for `wanted`. If a rival is there,
// they look further and further out, to the left first.
pub fn plain_hour_near(lanes: [Int], places: [Int], reaches: [Int], wanted: Int) -> List<Int> {
  place = [0, -1, 1, -2, 2, -3, 3]
      .map(offset => wanted + offset)
      .first_where(it => 0 <= it < 24 and not places[1..].has(it))
    else panic("too many rivals")
  plain_replies(lanes, with_cart_at(places, 0, place), reaches)
}

// How far each person walks, in meters.
pub fn plain_walks(lanes: [Int], places: [Int]) -> List<Int> {
  choices = plain_choices(lanes, places)
  List.filled_by(lanes.size, i => (20 * places[choices[i]] - 10 * lanes[i]).abs())
}

// The least that the crowd could walk in all, found by trying every set of places.
pub fn plain_least_walking(lanes: [Int], cart_count: Int) -> Int {
  least_from(0, cart_count, lanes, List.filled(lanes.size, 9999))
}

// `walks` are to the carts that have been parked so far, which are all left of `first`.
fn least_from(first: Int, carts_left: Int, lanes: [Int], walks: [Int]) -> Int {
  if carts_left == 0 { return walks.sum() }

  var least = Int.max_value()
  for place in first..24 {
    shorter = List.filled_by(lanes.size, i => min(walks[i], (20 * place - 10 * lanes[i]).abs()))
    least = min(least, least_from(place + 1, carts_left - 1, lanes, shorter))
  }

  least
}
