import ./fixtures { mark, reference, surveyed }
import ./plane { Point }

test "the closer of two references is offered first" {
  survey = surveyed([mark("M", 0.0), reference("R", -4.0), reference("S", 0.5)])
  expect offered(survey, [0, 1, 2], :crowded) == [[0, 1, 0], [0, 0, 1], [0, 0, 0], [0, 1, 2]]
}

test "a blend is offered as one galaxy first" {
  survey = surveyed([mark("A", -4.0), mark("B", 3.0), reference("R", 0.0)])
  expect offered(survey, [0, 1, 2], :marked_twice) == [[0, 0, 0], [0, 1, 1], [0, 1, 0], [0, 1, 2]]
}

test "two fair pairs beat one closer pair that strands the others" {
  survey = surveyed([mark("A", 0.0), mark("B", 3.0), reference("R", 2.0), reference("S", 5.5)])
  expect offered(survey, [0, 1, 2, 3], :crowded)[0] == [0, 1, 0, 1]
}

test "a pair that fits only unshifted is offered, but not first" {
  survey = surveyed([mark("M", 0.0), reference("R", 0.0)], offset: Point { east: 9.0 })
  expect offered(survey, [0, 1], :unshifted) == [[0, 1], [0, 0]]
}

test "renumbering keeps who is with whom" (labels: List<u8>) {
  reading = renumbered(labels.map(label => Int(label)))
  for a in 0..labels.size {
    for b in 0..a {
      expect (reading[a] == reading[b]) == (labels[a] == labels[b])
    }
  }
}
