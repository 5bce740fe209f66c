import ./boardwalk { carts_at }
import ./market { Lane, line_up }
import ./model { plain_hindsight, plain_replies, plain_sales }

fn standoff(lanes: [Lane], places: [Place], reaches: [Size]) -> Standoff {
  Standoff { customers: line_up(lanes), carts: carts_at(places), reaches }
}

test "each rival sees the moves that were made before its turn" {
  // Everyone is at the left end, so each rival in turn hops to the front.
  hour = standoff([0, 0, 0], [20, 7, 8], [3, 4]).play(6)
  expect hour.stages.map(stage => stage.places) == [[6, 7, 8], [6, 5, 8], [6, 5, 4]]
  expect hour.prospects(2).map(it => it.place) == [4, 7, 8, 9, 10, 11, 12]
  expect hour.sales == [0, 0, 3]
  expect hour.purchases.map(purchase => purchase.meters) == [80, 80, 80]
}

test "hindsight counts the rivals' replies, and leaves out their places" {
  found = standoff([0, 1, 2, 40], [20, 10], [3]).hindsight()
  expect found.size == 23
  expect found[7..=10].map(it => (it.place, it.cones)) == [(7, 3), (8, 1), (9, 1), (11, 1)]
}

test "the best place is the player's own, unless another sells more" {
  start = standoff([0, 1, 2, 40], [20, 10], [3])
  expect start.play(7).best() == Prospect { place: 7, cones: 3 }
  expect start.play(8).best() == Prospect { place: 0, cones: 3 }
}

type Reach = Int where 0 <= it <= 6

test "an hour goes as a plain model says" (
  lanes: List<Lane>,
  first: Place,
  others: List<(Place, Reach)>,
) {
  var places: List<Place> = [first], reaches = List<Size>()
  for (place, reach) in others {
    if places.size < 5 and not places.has(place) {
      places.push(place)
      reaches.push(reach)
    }
  }

  if reaches.is_empty() { return }
  (plain_lanes, plain_places) = (lanes.map(lane => Int(lane)), places.map(place => Int(place)))
  plain_reaches = reaches.map(reach => Int(reach))
  expected = plain_replies(plain_lanes, plain_places, plain_reaches)

  hour = standoff(lanes, places, reaches).play(first)
  expect hour.carts().places.map(place => Int(place)) == expected
  expect hour.sales == plain_sales(plain_lanes, expected)
  expect hour.start.hindsight().map(it => (Int(it.place), it.cones))
    == plain_hindsight(plain_lanes, plain_places, plain_reaches)
}
