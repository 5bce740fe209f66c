test "the cart brakes for the next place ahead" {
  expect Roll { position: 4.2, heading: :right }.aim() == 5
  expect Roll { position: 4.8, heading: :left }.aim() == 4
}

test "on a round trip, the cart aims at every place for the same time" {
  var roll = Roll { position: 0.125, heading: :right }
  var steps = List.filled(place_count, 0)
  for _ in 0..2 * place_count * 4 {
    steps[roll.aim()] += 1
    roll.advance(0.25)
  }

  expect steps == List.filled(place_count, 8)
  expect roll == Roll { position: 0.125, heading: :right }
}
