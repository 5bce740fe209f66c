import ./beaches { Beach }

fn cove(tide_start: Int, time: F64) -> Weather {
  Weather { layout: Beach.cove.layout(), tide_start, time }
}

test "the carts open at 10 am and close at 6 pm" {
  expect [0, 1, 2, 3, hour_count].map(clock) == ["10 am", "11 am", "noon", "1 pm", "6 pm"]
}

test "high tide floods the flats, but not the steep end of the cove" {
  flats = Spot { lane: 5, row: 4 }
  expect cove(0, 0.0).is_dry(flats) and not cove(0, 6.0).is_dry(flats)
  expect cove(0, 6.0).is_dry(Spot { lane: 44, row: 4 })
}

test "the tide turns every six hours" {
  expect [cove(11, 1.0), cove(11, 4.0), cove(11, 7.0)].map(it => it.tide()) == [0.0, 0.5, 1.0]
  expect cove(11, 1.0).describe() == "Warm, low tide"
  expect cove(11, 4.0).describe() == "Scorching, tide coming in"
  expect cove(11, 7.0).describe() == "Mild, high tide"
  expect cove(7, 2.0).describe() == "Hot, tide going out"
}

test "the hotel's shadow swings from right to left, and is short at 1 pm" {
  (left, right) = (Spot { lane: 28, row: 4 }, Spot { lane: 45, row: 4 })
  expect cove(0, 0.0).is_shaded(right) and not cove(0, 0.0).is_shaded(left)
  expect cove(0, 7.0).is_shaded(left) and not cove(0, 7.0).is_shaded(right)
  expect cove(0, 3.0).is_shaded(Spot { lane: 37, row: 5 })
  expect not cove(0, 3.0).is_shaded(Spot { lane: 37, row: 6 })
}
