import ./fixtures { at, mark_by, reference, surveyed }

test "a catalog galaxy joins marks in a group, but not in a consensus" {
  survey = surveyed([mark_by("a", "A", -3.8), mark_by("b", "B", 3.8), reference("R", 0.0)])
  expect survey.groups == [[0, 1, 2]] and not survey.is_consensus([0, 1])
}

test "a mean leans toward the better mark, and takes in the offset's error once" {
  marks = [mark_by("a", "A", -1.0, sigma: 1500), mark_by("b", "B", 1.5, sigma: 2000)]
  mean = surveyed(marks, offset: plane.Point { north: 2.0 }, error: 500).mean([0, 1])
  expect mean.position == at(-0.1, -2.0) and mean.sigma == 1300
}
