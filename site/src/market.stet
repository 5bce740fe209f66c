// Who buys from which cart, and how far they walk for it.
import ./boardwalk { Carts, Place, Side, is_nearer, place_count }

// The sand is ruled into lanes that run down to the sea. There's one in front of each parking
// place, and one between each two, so there's always a lane exactly halfway between two carts.
pub const lane_count = 2 * place_count - 1
pub const lane_meters = 10

pub type Lane = Int where 0 <= it < lane_count

// `tie_side` is the way that they turn if two carts are equally near.
pub data Customer { lane: Lane, tie_side: Side }

// `meters` is the walk to the cart, along the beach and one way.
pub data Purchase { cart: Size, meters: Int }

// How many lanes to the right of `lane` a place is. It's negative for a place on the left.
pub fn offset(lane: Lane, place: Place) -> Int { 2 * place - lane }

pub fn walk(lane: Lane, place: Place) -> Int {
  claim result == (20 * place - 10 * lane).abs()

  offset(lane, place).abs() * lane_meters
}

// In each lane, half of the people would turn each way, and anyone who's left over would go left.
pub spec fn splits_evenly(customers: [Customer]) -> Bool {
  every lane in 0..lane_count {
    to_left = customers.count(it => it.lane == lane and it.tie_side == :left)
    to_right = customers.count(it => it.lane == lane and it.tie_side == :right)
    0 <= to_left - to_right <= 1
  }
}

// The tie rule: the people in a lane take turns to go left and right, starting with left.
pub fn line_up(lanes: [Lane]) -> List<Customer> {
  claim result.size == lanes.size
  claim every i in 0..lanes.size { result[i].lane == lanes[i] }

  claim splits_evenly(result)

  var customers = List<Customer>()
  for lane in lanes {
    is_even = turning(customers, lane, :left) == turning(customers, lane, :right)
    customers.push(Customer { lane, tie_side: if is_even { :left } else { :right } })
  }

  customers
}

fn turning(customers: [Customer], lane: Int, side: Side) -> Int {
  customers.count(customer => customer.lane == lane and customer.tie_side == side)
}

// The brief's rule, in words of its own: no other cart is nearer, and if one is just as near, then
// this is the one on the customer's side.
pub spec fn is_right_cart(customer: Customer, places: [Place], cart: Int) -> Bool {
  0 <= cart < places.size and every other in 0..places.size {
    here = (2 * places[cart] - customer.lane).abs()
    there = (2 * places[other] - customer.lane).abs()
    is_on_their_side = (places[cart] < places[other]) == (customer.tie_side == :left)
    other == cart or here < there or (here == there and is_on_their_side)
  }
}

pub fn Customer.cart(self, carts: Carts) -> Size {
  claim is_right_cart(self, carts.places, result)

  var nearest = 0
  for cart, place in carts.places {
    if is_nearer(offset(@lane, place), offset(@lane, carts.places[nearest]), @tie_side) {
      nearest = cart
    }
  }

  nearest
}

// One hour's trade. Each customer makes exactly one purchase.
pub fn serve(customers: [Customer], carts: Carts) -> List<Purchase> {
  claim result.size == customers.size
  claim every i in 0..customers.size { is_right_cart(customers[i], carts.places, result[i].cart) }
  claim every i in 0..customers.size {
    result[i].meters == walk(customers[i].lane, carts.places[result[i].cart])
  }

  // Nobody is sent further than they need to go.
  claim every i in 0..customers.size {
    every place in carts.places { result[i].meters <= walk(customers[i].lane, place) }
  }

  customers.map(customer => {
    cart = customer.cart(carts)
    Purchase { cart, meters: walk(customer.lane, carts.places[cart]) }
  })
}

pub fn customers_won(customers: [Customer], carts: Carts, cart: Int) -> Int {
  claim result == customers.count(customer => is_right_cart(customer, carts.places, cart))

  customers.count(customer => customer.cart(carts) == cart)
}

// The cones that each cart sells.
pub fn sales(customers: [Customer], carts: Carts) -> List<Int> {
  claim result.size == carts.places.size
  claim every cart in 0..result.size { result[cart] == customers_won(customers, carts, cart) }

  // No sale is lost, and none is counted twice.
  claim result.sum() == customers.size

  var sold = List.filled(carts.count(), 0)
  for customer in customers { sold[customer.cart(carts)] += 1 }

  sold
}

// The tie rule as the sellers see it. If a lane is halfway between two carts and no other is as
// near, then everyone in it buys from those two, and the left one sells as many or one more.
pub proof fn ties_are_shared(
  customers: [Customer],
  carts: Carts,
  lane: Lane,
  left: Int,
  right: Int,
) {
  require splits_evenly(customers)
  require 0 <= left < carts.places.size and 0 <= right < carts.places.size
  require carts.places[left] < carts.places[right]
  require carts.places[left] + carts.places[right] == lane
  require every place in carts.places {
    place <= carts.places[left] or place >= carts.places[right]
  }

  spec to_left = customers.count(it => it.lane == lane and it.cart(carts) == left)
  spec to_right = customers.count(it => it.lane == lane and it.cart(carts) == right)
  claim to_left + to_right == customers.count(it => it.lane == lane)
  claim 0 <= to_left - to_right <= 1

  prove every it in customers {
    if it.lane == lane {
      it.cart(carts) == if it.tie_side == :left { left } else { right }
    }
  }

  prove to_left == customers.count(it => it.lane == lane and it.tie_side == :left)
  prove to_right == customers.count(it => it.lane == lane and it.tie_side == :right)
}
