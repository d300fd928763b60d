import ./counting
import ./fixtures { mark_by, round, surveyed, unsigned }

fn counted_as(sources: [Source]) -> Text {
  survey = surveyed(sources)
  by_consensus(sources, survey.chains, counting.members(survey, source.mark_ids(sources)))
    .map(marks => marks.map(id => sources[id].name).join("+"))
    .join(" ")
}

test "a chain of marks by different volunteers counts once, across the wrap" {
  expect counted_as(round("", 0.0) + [mark_by("a", "S", 50.0)]) == "a+b+c+d+e S"
  expect counted_as(unsigned(round("", 0.0))) == "a b c d e"
  expect counted_as([]) == ""
}

test "one volunteer's second mark breaks up the whole chain, unless it's a repeat" {
  expect counted_as(round("", 0.0) + [mark_by("a", "again", 0.0)]) == "a+b+c+d+e"
  expect counted_as(round("", 0.0) + [mark_by("a", "again", 0.6)]) == "a b c d e again"
}

test "each mark has to be within 4 of its own sigmas of the weighted mean" {
  (east, expected) = each((4.0, "A+B+C"), (4.002, "A B C"))
  expect counted_as([mark_by("a", "A", -east), mark_by("b", "B", 0.0), mark_by("c", "C", east)])
    == expected

  // The mean is a hundredth of the way to the rough mark.
  fine = mark_by("a", "Fine", 0.0, sigma: 100)
  expect counted_as([fine, mark_by("b", "Rough", 4.0)]) == "Fine+Rough"
  expect counted_as([fine, mark_by("b", "Rough", 4.1)]) == "Fine Rough"
}
