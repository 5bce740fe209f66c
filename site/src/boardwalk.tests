pub fn carts_at(places: [Place]) -> Carts {
  Carts.at(places) else panic("the carts can't park there")
}

test "carts can't start in the same place, and one cart is no standoff" {
  expect Carts.at([3, 7, 3]) is none
  expect Carts.at([3]) is none
  expect Carts.at([3, 7, 4])?.places == some([3, 7, 4])
}

test "a cart stops at the place that it brakes for, even the one that it has just left" {
  expect carts_at([3, 10]).stopping_place(9, :right) == 9
  expect carts_at([3, 10]).stopping_place(3, :left) == 3
}

test "a cart that brakes for a rival's place rolls on past it" {
  expect carts_at([3, 10]).stopping_place(10, :right) == 11
  expect carts_at([3, 10]).stopping_place(10, :left) == 9
}

test "it stops short if that's nearer, or if the boardwalk ends" {
  expect carts_at([3, 10, 11]).stopping_place(10, :right) == 9
  expect carts_at([3, 22, 23]).stopping_place(23, :right) == 21
  expect carts_at([3, 0]).stopping_place(0, :left) == 1
}

test "braking moves the player's cart alone, and past a taken place whichever way it's heading" {
  carts = carts_at([3, 10, 20])
  expect carts.after_braking(10, :right).places == [11, 10, 20]
  expect carts.after_braking(10, :left).places == [9, 10, 20]
}

test "the next free place passes over rivals, but not the player's own place or an end" {
  carts = carts_at([3, 10, 11, 23])
  expect carts.next_free(9, :right) == 12 and carts.next_free(12, :left) == 9
  expect carts.next_free(2, :right) == 3 and carts.next_free(1, :left) == 0
  expect carts.next_free(0, :left) is none and carts.next_free(22, :right) is none
}
