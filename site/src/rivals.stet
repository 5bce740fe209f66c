// How a rival chooses its place. It's given the crowd and the carts as they are now, and nothing
// else, so it can't know what the next hour will bring.
import ./boardwalk { Carts, Place, is_nearer, place_count }
import ./market { Customer, customers_won }

// A place that a cart could take, and the cones that it would sell there.
pub data Prospect { place: Place, cones: Int }

// A rival may pass other carts on its way, but can't stop where one is parked.
fn can_reach(carts: Carts, rival: Int, reach: Size, place: Place) -> Bool {
  proved require 0 <= rival < carts.places.size

  (place - carts.places[rival]).abs() <= reach and carts.is_free_for(rival, place)
}

// What a rival would sell at `place` if no other cart moved.
pub fn cones_at(customers: [Customer], carts: Carts, rival: Int, place: Place) -> Int {
  proved require 0 <= rival < carts.places.size and carts.is_free_for(rival, place)
  claim result == market.sales(customers, carts.moved(rival, place))[rival]

  customers_won(customers, carts.moved(rival, place), rival)
}

// Every place that a rival weighs up, from left to right.
pub fn prospects(customers: [Customer], carts: Carts, rival: Int, reach: Size) -> List<Prospect> {
  proved require 0 <= rival < carts.places.size
  claim every place in 0..place_count {
    is_open = (place - carts.places[rival]).abs() <= reach and carts.is_free_for(rival, place)
    result.count(it => it.place == place) == if is_open { 1 } else { 0 }
  }

  claim every prospect in result {
    (prospect.place - carts.places[rival]).abs() <= reach
      and carts.is_free_for(rival, prospect.place)
      and prospect.cones == cones_at(customers, carts, rival, prospect.place)
  }

  var found = List<Prospect>()
  for place in 0..place_count {
    if can_reach(carts, rival, reach, place) {
      found.push(Prospect { place, cones: cones_at(customers, carts, rival, place) })
    }
  }

  found
}

// The reachable place that sells the most. Of several that are as good, the rival takes the
// nearest, and then the one on the left.
pub fn best_reply(customers: [Customer], carts: Carts, rival: Int, reach: Size) -> Place {
  proved require 0 <= rival < carts.places.size
  spec start = carts.places[rival]
  claim (result - start).abs() <= reach and carts.is_free_for(rival, result)
  claim every place in 0..place_count {
    if (place - start).abs() <= reach and carts.is_free_for(rival, place) {
      cones_at(customers, carts, rival, place) <= cones_at(customers, carts, rival, result)
    }
  }

  // Any other place that's as good is further away, or else as far and to the right.
  claim every place in 0..place_count {
    if (place - start).abs() <= reach
        and carts.is_free_for(rival, place)
        and cones_at(customers, carts, rival, place) == cones_at(customers, carts, rival, result) {
      (taken, passed_up) = ((result - start).abs(), (place - start).abs())
      taken < passed_up or (taken == passed_up and result <= place)
    }
  }

  // A rival never goes to the trouble of moving unless it gains by it.
  claim result == start
    or cones_at(customers, carts, rival, result) > cones_at(customers, carts, rival, start)

  here = carts.places[rival]
  var best = here, most = cones_at(customers, carts, rival, here)
  for place in 0..place_count {
    if not can_reach(carts, rival, reach, place) { continue }
    cones = cones_at(customers, carts, rival, place)
    if cones > most or (cones == most and is_nearer(place - here, best - here, :left)) {
      (best, most) = (place, cones)
    }
  }

  best
}
