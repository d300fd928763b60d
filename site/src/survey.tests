import ./finder { could_be_one }
import ./fixtures { Sketch, at, drawn, mark, reference, surveyed }

test "the offset is taken off the marks alone" {
  survey =
    surveyed([mark("M", 6.0, -8.0), reference("R", -1.0)], offset: Point { east: 7.0, north: -8.0 })
  expect survey.aligned.map(it => it.position) == [at(-1.0, 0.0), at(-1.0, 0.0)]
  expect survey.groups == [[0, 1]]
}

test "a chain of plausible pairs makes one group, across the wrap" {
  sources = [
    mark("A", -4.0), mark("B", 4.0), mark("C", 40.0), reference("R", 0.0), reference("S", 8.0),
  ]
  expect surveyed(sources).groups == [[0, 1, 3, 4], [2]]
}

test "two marks on one spot are a group, but two references that nobody marked aren't" {
  sources = [mark("A", 0.0), mark("B", 1.0), reference("R", 60.0), reference("S", 61.0)]
  expect surveyed(sources).groups == [[0, 1], [2], [3]]
}

test "a wrong offset doesn't part a mark from the galaxy that it was put on" {
  survey = surveyed([mark("M", 0.0), reference("R", 0.0)], offset: Point { east: 30.0 })
  expect survey.partners[0] == [1] and survey.groups == [[0, 1]]
}

test "the galaxy that a mark was put on doesn't count if the offset gives it another" {
  sources = [mark("M", 0.0), reference("under it", 0.0), reference("R", -30.0)]
  survey = surveyed(sources, offset: Point { east: 30.0 })
  expect survey.partners[0] == [2] and survey.groups == [[0, 2], [1]]
}

test "a mark is in the group of each source that it could be one with" (sketches: List<Sketch>) {
  survey = surveyed(drawn(sketches))
  for group in survey.groups {
    for id in survey.marks_in(group) {
      for other_id, other in survey.sources {
        if could_be_one(survey.sources[id], survey.aligned[id].position, other) {
          expect group.has(other_id)
        }
      }
    }
  }
}

test "the offset's error comes between a mark and a reference, but not between two marks" {
  sources = [
    mark("A", 0.0, sigma: 300),
    mark("B", 1.0, sigma: 400),
    reference("R", 13.0, sigma: 1200),
  ]
  survey = surveyed(sources, error: 400)
  expect survey.sigmas(0, 1) == 2.0 and survey.sigmas(0, 2) == 10.0
}
