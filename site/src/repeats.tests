import ./fixtures { mark_by, reference, unsigned }

fn named(sources: [Source]) -> Text {
  find(sources).map((id, earlier) => "{sources[id].name} of {sources[earlier].name}").join(", ")
}

test "a repeat is within half the smaller sigma, whichever mark has that, and across the wrap" {
  (first, second) = each((1000, 4000), (4000, 1000))
  (east, expected) = each((0.25, "B of A"), (0.251, ""))
  expect named([mark_by("a", "A", -0.25, sigma: first), mark_by("a", "B", east, sigma: second)])
    == expected
}

test "only a named volunteer's own mark can be repeated" {
  twice = [mark_by("a", "A", 0.0), mark_by("a", "B", 0.0)]
  expect named(twice) == "B of A" and named(unsigned(twice)) == "" and named([]) == ""
  expect named([mark_by("a", "A", 0.0), mark_by("b", "B", 0.0), reference("R", 0.0)]) == ""
}

fn clicks_at(norths: [F64]) -> List<Source> {
  List.filled_by(norths.size, id => mark_by("a", "{id}", 0.0, north: norths[id]))
}

test "a repeat can't be repeated, so the order of the file matters" {
  expect named(clicks_at([0.0, 0.4, -0.4])) == "1 of 0, 2 of 0"
  expect named(clicks_at([0.0, 0.4, 0.8])) == "1 of 0"
  expect named(clicks_at([0.4, 0.0, 0.8])) == "1 of 0, 2 of 0"
}

test "of two marks that it could repeat, the first stands for it" {
  expect named(clicks_at(each([0.0, 0.8, 0.45], [0.8, 0.0, 0.45]))) == "2 of 0"
}
