import ./fixtures { at, mark, reference, surveyed }

test "a center leans toward the more certain position" {
  survey = surveyed([mark("M", -10.0), reference("R", 15.0)])
  (position, sigma) = center(survey, [0, 1])
  expect position == at(6.0, 0.0) and sigma.is_near(480.0, 1e-6)
  expect survey.sigmas(0, 1) == 25.0
}

test "the offset's error doesn't average out of a midpoint" {
  survey = surveyed(List.filled(4, mark("M", 0.0, sigma: 600)), error: 400)
  expect midpoint(survey, [0, 1, 2, 3]).1 == 500.0
}
