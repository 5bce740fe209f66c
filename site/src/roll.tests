test "the cart brakes for the next place ahead" {
  expect Roll { position: 4.2, heading: :right }.aim() == 5
  expect Roll { position: 4.8, heading: :left }.aim() == 4
}

test "on a round trip, the cart aims at every place for the same time" {
  var roll = Roll { position: 0.125, heading: :right }
  var steps = List.filled(place_count, 0)
  for _ in 0..2 * place_count * 4 {
    steps[roll.aim()] += 1
    roll.advance(0.25)
  }

  expect steps == List.filled(place_count, 8)
  expect roll == Roll { position: 0.125, heading: :right }
}

test "between the ends, the aim is never a place that's been passed, nor a whole place away" {
  for eighths in 0..=8 * (place_count - 1) {
    position = F64(eighths) / 8.0
    expect 0 <= 8 * Roll { position, heading: :right }.aim() - eighths < 8
    expect 0 <= eighths - 8 * Roll { position, heading: :left }.aim() < 8
  }
}

test "the cart sets off from its place, toward the longer stretch" {
  expect Roll.from(11) == Roll { position: 11.0, heading: :right }
  expect Roll.from(12) == Roll { position: 12.0, heading: :left }
}
