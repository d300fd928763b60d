import ./counting
import ./fixtures { at, mark_by, reference, round, surveyed, unsigned }

fn counted_as(sources: [Source]) -> Text {
  survey = surveyed(sources)
  sightings(sources, survey.chains, counting.members(survey, source.mark_ids(sources)))
    .map(marks => marks.map(id => sources[id].name).join("+"))
    .join(" ")
}

test "a chain of marks by different volunteers counts once, across the wrap" {
  expect counted_as(round("", 0.0) + [mark_by("a", "S", 50.0)]) == "a+b+c+d+e S"
  expect counted_as(unsigned(round("", 0.0))) == "a b c d e"
  expect counted_as([]) == ""
}

test "one volunteer's second mark breaks up the whole chain, unless it's a repeat" {
  expect counted_as(round("", 0.0) + [mark_by("a", "again", 0.0)]) == "a+b+c+d+e"
  expect counted_as(round("", 0.0) + [mark_by("a", "again", 0.6)]) == "a b c d e again"
}

test "each mark has to be within 4 of its own sigmas of the weighted mean" {
  (east, expected) = each((4.0, "A+B+C"), (4.002, "A B C"))
  expect counted_as([mark_by("a", "A", -east), mark_by("b", "B", 0.0), mark_by("c", "C", east)])
    == expected

  // The mean is a hundredth of the way to the rough mark.
  fine = mark_by("a", "Fine", 0.0, sigma: 100)
  expect counted_as([fine, mark_by("b", "Rough", 4.0)]) == "Fine+Rough"
  expect counted_as([fine, mark_by("b", "Rough", 4.1)]) == "Fine Rough"
}

test "a catalog galaxy joins marks in a group, but not in a consensus" {
  survey = surveyed([mark_by("a", "A", -3.8), mark_by("b", "B", 3.8), reference("R", 0.0)])
  expect survey.groups == [[0, 1, 2]] and not survey.is_consensus([0, 1])
}

test "a mean leans toward the better mark, and takes in the offset's error once" {
  marks = [mark_by("a", "A", -1.0, sigma: 1500), mark_by("b", "B", 1.5, sigma: 2000)]
  mean = surveyed(marks, offset: plane.Point { north: 2.0 }, error: 500).mean([0, 1])
  expect mean.position == at(-0.1, -2.0) and mean.sigma == 1300
}
