import ./boardwalk { carts_at }

test "everyone buys once from the nearest cart, and walks 10 m for each lane" {
  // The carts are in front of lanes 20 and 4.
  expect serve(line_up([0, 11, 13, 20, 46]), carts_at([10, 2])) == [
    Purchase { cart: 1, meters: 40 },
    Purchase { cart: 1, meters: 70 },
    Purchase { cart: 0, meters: 70 },
    Purchase { cart: 0, meters: 0 },
    Purchase { cart: 0, meters: 260 },
  ]
}

test "people who are halfway between two carts take turns, starting with the left" {
  customers = line_up([12, 30, 12, 12])
  expect serve(customers, carts_at([10, 2])).map(purchase => purchase.cart) == [1, 0, 0, 1]
}

test "a tie favors the left cart by one cone at most, whoever owns it" {
  expect sales(line_up([9, 9, 9]), carts_at([4, 5])) == [2, 1]
  expect sales(line_up([9, 9, 9]), carts_at([5, 4])) == [1, 2]
  expect sales(line_up([9, 9, 9, 9]), carts_at([5, 4])) == [2, 2]
}

test "a cart between two neighbors keeps its own lane and its share of the ties" {
  expect sales(line_up([0, 9, 9, 10, 11, 11, 40, 41]), carts_at([5, 4, 6])) == [3, 2, 3]
}

test "nobody sells anything on an empty beach" { expect sales([], carts_at([0, 23])) == [0, 0] }
