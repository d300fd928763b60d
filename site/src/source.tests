const origin = Position { ra: 0, dec: 0 }
const mark = Source { name: "M", side: :mark, position: origin, sigma: 400 }
const reference = Source { name: "R", side: :reference, position: origin, sigma: 300 }

test "a partner is plausible out to five combined standard errors" {
  expect is_plausible(mark, reference, 2500)
  expect not is_plausible(mark, reference, 2501)
}

test "a mark anywhere inside a galaxy is plausibly of that galaxy" {
  large = Source { ..reference, radius: 9000 }
  expect is_plausible(mark, large, 9000)
  expect not is_plausible(mark, large, 9001)
}
