import ./fixtures { mark, mark_by, reference, round, surveyed, usual }
import ./plane { Point }
import ./source { Source }

fn doubt_of(sources: [Source], offset: Point = Point {}) -> Doubt? {
  survey = surveyed(sources, offset: offset)
  expect survey.groups.size == 1
  of(survey, survey.groups[0], usual())
}

test "a distance is weighed against both uncertainties" {
  expect doubt_of([mark("M", 0.0), reference("R", 3.0)]) is none
  expect doubt_of([mark("M", 0.0), reference("R", 3.1)]) == :far
  expect doubt_of([mark("M", 0.0, sigma: 3000), reference("R", 9.0)]) is none
  expect doubt_of([mark("M", 0.0), reference("R", 9.0, sigma: 3000)]) is none
}

test "one galaxy that's recorded as two is spotted on either side" {
  expect doubt_of([mark("A", -4.0), mark("B", 4.0), reference("R", 0.0)]) == :marked_twice
  expect doubt_of([mark("A", 1.0), mark("B", 2.0), reference("R", 0.0)]) == :marked_twice
  expect doubt_of([mark("A", 0.0), mark("B", 1.0)]) == :marked_twice
  expect doubt_of([mark("M", 0.0), reference("R", -4.0), reference("S", 4.0)]) == :listed_twice
}

test "a good pair with a neighbor is crowded, and not a blend" {
  expect doubt_of([mark("A", 0.2), mark("B", 4.5), reference("R", 0.0)]) == :crowded
  expect doubt_of([mark("M", 0.2), reference("R", 0.0), reference("S", 4.5)]) == :crowded
  expect doubt_of([mark("A", 0.0), mark("B", 5.0)]) == :crowded
}

test "a pair that the offset pulls apart is doubted for that" {
  expect doubt_of([mark("M", 0.0), reference("R", 0.0)], offset: Point { north: 9.0 }) == :unshifted
}

test "a blend is spotted when one of its halves is much better measured" {
  halves = [reference("R", -3.0, sigma: 100), reference("S", 3.0, sigma: 400)]
  expect doubt_of([mark("M", 0.0), halves[0], halves[1]]) == :listed_twice
}

test "a pair that only the offset's error makes plausible is a loose fit" {
  survey = surveyed([mark("M", 0.0), reference("R", 6.0)], error: 1000)
  expect survey.groups == [[0, 1]] and of(survey, [0, 1], usual()) == :far
}

test "a consensus is doubted as one mark at its mean would be" {
  expect doubt_of(round("M", 2.0) + [reference("R", 0.0)]) is none
  expect doubt_of(round("M", 2.5) + [reference("R", 0.0)]) == :far
  expect doubt_of(round("M", 0.0) + [reference("R", -4.0), reference("S", 4.0)]) == :listed_twice
  expect doubt_of(round("M", 0.0) + [reference("R", 0.0), reference("S", 4.0)]) == :crowded
}

test "volunteers who disagree aren't said to have marked a galaxy twice" {
  listed = List.filled(each(0, 1), reference("R", 0.0))
  expect doubt_of(round("M", 0.0) + [mark_by("f", "F", 5.0)] + listed) == :scattered
  expect doubt_of(round("M", 0.0) + [mark_by("a", "A", 1.0)] + listed) == :marked_twice
}

test "a galaxy that only a repeat could be is a loose fit" {
  expect doubt_of([mark_by("a", "A", 0.0), mark_by("a", "Again", 0.4), reference("R", 6.0)]) == :far
}
