import ./boardwalk { carts_at }
import ./market { line_up }

test "a rival edges toward the crowd, and no further than it can reach" {
  // Each step to the left wins one more of these.
  customers = line_up([18, 19, 20, 21, 22, 23, 24])
  expect prospects(customers, carts_at([2, 20]), 1, 2).map(it => (it.place, it.cones))
    == [(18, 4), (19, 3), (20, 2), (21, 1), (22, 0)]
  expect best_reply(customers, carts_at([2, 20]), 1, 2) == 18
}

test "a rival hops over the player if it can reach the busier side" {
  customers = line_up([0, 1, 2, 40])
  expect best_reply(customers, carts_at([8, 10]), 1, 3) == 7
  expect best_reply(customers, carts_at([7, 10]), 1, 3) == 10
}

test "a rival doesn't consider a taken place, or one beyond the end" {
  expect prospects([], carts_at([1, 0, 3]), 1, 4).map(it => it.place) == [0, 2, 4]
}

test "of equally good places, a rival takes the nearest and then the left one" {
  expect best_reply([], carts_at([3, 12]), 1, 5) == 12

  // The rival is hemmed in, and there's one customer on each side.
  expect best_reply(line_up([0, 46]), carts_at([11, 12, 13]), 1, 5) == 10
}
