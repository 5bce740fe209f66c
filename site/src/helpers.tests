import ./boardwalk { Carts, Place }

pub fn carts_at(places: [Place]) -> Carts {
  Carts.at(places) else panic("the carts can't park there")
}
