// One hour of the standoff: the player parks, each rival replies in turn, and then everyone buys.
import ./boardwalk { Carts, Place, place_count, player }
import ./market { Customer, Purchase }
import ./rivals { Prospect, best_reply }

// What an hour begins with. `reaches` says how many places each rival can move, in turn order.
pub data Standoff { customers: List<Customer>, carts: Carts, reaches: List<Size> }
  where reaches.size == carts.places.size - 1

// `stages[n]` is the boardwalk just after cart n has had its turn.
pub type Hour {
  pub readonly start: Standoff,
  pub readonly stages: List<Carts>,
  pub readonly purchases: List<Purchase>,
  pub readonly sales: List<Int>,
}
  claim @stages.size == @start.carts.places.size and @sales.size == @stages.size
  claim every stage in @stages { stage.places.size == @stages.size }
  // The player's turn moves no rival.
  claim every rival in 1..@stages.size { @stages[0].places[rival] == @start.carts.places[rival] }
  // Each rival makes its best reply to the boardwalk that the turn before has left.
  claim every rival in 1..@stages.size {
    @stages[rival]
      == after_reply(@start.customers, @stages[rival - 1], rival, @start.reaches[rival - 1])
  }
  // Nobody buys until every cart has parked.
  claim @purchases == market.serve(@start.customers, @stages[@stages.size - 1])
  claim @sales == market.sales(@start.customers, @stages[@stages.size - 1])
  // A cart is credited with the purchases that were made from it, and no others.
  claim every cart in 0..@sales.size { @sales[cart] == @purchases.count(it => it.cart == cart) }

fn after_reply(customers: [Customer], carts: Carts, rival: Int, reach: Size) -> Carts {
  proved require 0 <= rival < carts.places.size
  claim result.places.size == carts.places.size
  claim result.places[rival] == best_reply(customers, carts, rival, reach)
  claim every other in 0..carts.places.size {
    other == rival or result.places[other] == carts.places[other]
  }

  carts.moved(rival, best_reply(customers, carts, rival, reach))
}

pub fn Standoff.play(self, place: Place) -> Hour {
  proved require @carts.is_free_for(player, place)
  claim result.start == self and result.stages[0] == @carts.moved(player, place)

  // No rival can push the player off the place that they chose.
  claim every stage in result.stages { stage.places[player] == place }

  var carts = @carts.moved(player, place)
  var stages: List<Carts> = [carts]
  for index, reach in @reaches {
    invariant stages.size == index + 1 and stages[index] == carts
    invariant every stage in stages {
      stage.places.size == @carts.places.size and stage.places[player] == place
    }

    carts = after_reply(@customers, carts, index + 1, reach)
    stages.push(carts)
  }

  Hour {
    start: self,
    stages,
    purchases: market.serve(@customers, carts),
    sales: market.sales(@customers, carts),
  }
}

// What the player would sell at each free place, once the rivals had replied.
pub fn Standoff.hindsight(self) -> List<Prospect> {
  claim every place in 0..place_count {
    result.count(it => it.place == place) == if @carts.is_free_for(player, place) { 1 } else { 0 }
  }

  claim every prospect in result {
    @carts.is_free_for(player, prospect.place)
      and prospect.cones == @play(prospect.place).sales[player]
  }

  var found = List<Prospect>()
  for place in 0..place_count {
    if @carts.is_free_for(player, place) {
      found.push(Prospect { place, cones: @play(place).sales[player] })
    }
  }

  found
}

// The place where the player would have sold the most. It's their own if no other was better.
pub fn Hour.best(self) -> Prospect {
  claim result.cones >= @sales[player]
  claim if result.cones == @sales[player] { result.place == @carts().places[player] }
  claim every place in 0..place_count {
    if @start.carts.is_free_for(player, place) { @start.play(place).sales[player] <= result.cones }
  }

  claim result == Prospect { place: @carts().places[player], cones: @sales[player] }
    or (@start.carts.is_free_for(player, result.place)
      and result.cones == @start.play(result.place).sales[player])

  var best = Prospect { place: @carts().places[player], cones: @sales[player] }
  for place in 0..place_count {
    if not @start.carts.is_free_for(player, place) { continue }
    cones = @start.play(place).sales[player]
    if cones > best.cones { best = Prospect { place, cones } }
  }

  best
}

// The places that a rival weighed up on its turn.
pub fn Hour.prospects(self, rival: Int) -> List<Prospect> {
  require 1 <= rival < @stages.size
  spec taken = @stages[rival].places[rival]
  spec won = market.customers_won(@start.customers, @stages[rival], rival)

  // The place that the rival took is among them, with what it won there, and none is better.
  claim result.count(it => it.place == taken) == 1
  claim every it in result {
    if it.place == taken { it.cones == won } else { it.cones <= won }
  }

  // They're all the places that were open to it then, once each, with what it would have sold.
  spec seen = @stages[rival - 1]
  claim every place in 0..place_count {
    is_in_reach = (place - seen.places[rival]).abs() <= @start.reaches[rival - 1]
    is_open = is_in_reach and seen.is_free_for(rival, place)
    result.count(it => it.place == place) == if is_open { 1 } else { 0 }
  }

  claim every it in result {
    seen.is_free_for(rival, it.place)
      and it.cones == rivals.cones_at(@start.customers, seen, rival, it.place)
  }

  rivals.prospects(@start.customers, @stages[rival - 1], rival, @start.reaches[rival - 1])
}

// Where the carts stood while they were selling.
pub fn Hour.carts(self) -> Carts {
  claim @purchases == market.serve(@start.customers, result)

  @stages[@stages.size - 1]
}
