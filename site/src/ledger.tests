import ./fixtures { Sketch, drawn, far_corners, mark, mark_by, reference, round, surveyed, usual }
import ./plane { Point }
import ./sky

fn described(survey: Survey, decisions: Decisions = Map(), needed: Needed = 2) -> List<Text> {
  entries(survey, decisions, usual(needed: needed)).map(each => {
    names = each.members.map(id => survey.sources[id].name).join("+")
    "{names} {each.kind.name} {each.outcome.name}"
  })
}

fn decided(members: Part, chosen: Reading) -> Decisions {
  var decisions: Decisions = Map()
  decisions[members] = chosen
  decisions
}

test "clear groups need no decision" {
  survey = surveyed([
    mark("A", -1.0), mark("B", 30.0), reference("R", 1.0),
    reference("S", 60.0, north: 20.0), reference("T", 60.0, north: -20.0),
  ])
  expect described(survey)
    == ["A+R matched known", "B unmatched new", "S unmatched unmarked", "T unmatched unmarked"]
  expect described(surveyed([])).is_empty()
}

test "a mark that loses its partner to a closer one isn't called new until someone says so" {
  survey = surveyed([mark("A", 0.0), mark("B", 4.9), reference("R", 0.0)])
  expect described(survey) == ["A+R matched undecided", "B unmatched undecided"]
  expect described(survey, decisions: decided([0, 1, 2], [0, 1, 0]))
    == ["A+R matched known", "B unmatched new"]
}

test "a new galaxy that was marked twice counts once" {
  survey = surveyed([mark("A", 0.0), mark("B", 1.0)])
  expect described(survey) == ["A+B blend undecided"]
  expect described(survey, decisions: decided([0, 1], [0, 0])) == ["A+B blend new"]
}

test "a clear match can be overruled" {
  survey = surveyed([mark("A", 0.0), reference("R", 0.0)])
  expect described(survey, decisions: decided([0, 1], [0, 1]))
    == ["A unmatched new", "R unmatched unmarked"]
}

test "a decision about other members, or of the wrong size, doesn't count" {
  survey = surveyed([mark("A", -2.0), mark("B", 2.0), reference("R", 0.0)])
  expect described(survey, decisions: decided([0, 2], [0, 1])) == ["A+B+R blend undecided"]
  expect described(survey, decisions: decided([0, 1, 2], [0, 1])) == ["A+B+R blend undecided"]
}

test "a mark in the outline is called new by itself just when nothing is near it" (
  sketches: List<Sketch>,
) {
  survey = surveyed(drawn(sketches) + far_corners)
  all = entries(survey, Map(), usual())
  for id, each in survey.sources {
    near = survey.sources.count(other => {
      distance = F64(sky.separation(each.position, other.position))
      distance
        <= max(5.0 * F64(each.sigma).hypot(F64(other.sigma)), F64(max(each.radius, other.radius)))
    })

    is_new = all.any(it => it.members.has(id) and it.outcome == :new)
    expect is_new == (each.is_mark() and near == 1)
  }
}

test "the entries are the same wherever the field is round the sky" (
  sketches: List<Sketch>,
  turn: sky.Longitude,
) {
  sources = drawn(sketches)
  turned = fixtures.further_east(sources, turn)
  chart = plane.Plane { center: sky.Position { ra: turn, dec: 0 } }
  offset = Point { east: 2.0, north: -1.0 }
  expect described(Survey(turned, chart, offset, 0, :firm))
    == described(surveyed(sources, offset: offset))
}

test "a consensus is known with any number of volunteers, and new only with enough" {
  survey = surveyed(round("", 0.0) + [mark_by("a", "M", 60.0), reference("R", 60.0)] + far_corners)
  (needed, outcome) = each((5, "new"), (6, "unconfirmed"))
  expect described(survey, needed: needed)[..2]
    == ["a+b+c+d+e unmatched {outcome}", "M+R matched known"]
}

test "one volunteer can't confirm a galaxy by marking it again, even if that's accepted" {
  survey = surveyed([mark_by("a", "A", 0.0), mark_by("a", "B", 1.0)])
  expect described(survey) == ["A+B blend undecided"]
  expect described(survey, decisions: decided([0, 1], [0, 0])) == ["A+B blend unconfirmed"]
}

test "a consensus isn't new or unconfirmed by itself if just one of its marks has a partner" {
  survey = surveyed(round("", 6.5) + [reference("R", 0.0)] + far_corners)
  expect survey.partners.count(it => not it.is_empty()) == 1
  expect entries(survey, Map(), usual(sure_sigmas: 5.0, needed: each(1, 100)))
    .all(it => it.group > 0 or it.outcome == :undecided)
}

// The outline's southern edge is 1,000 arcseconds south.
test "it's the mean that has to be inside the outline" {
  (north, outcome) = each((-999.5, "new"), (-1000.5, "undecided"))
  marks = [mark_by("a", "A", 0.0, north: north - 1.0), mark_by("b", "B", 0.0, north: north + 1.0)]
  expect described(surveyed(marks + far_corners))[0] == "A+B unmatched {outcome}"
}

test "a repeat is in its earlier mark's entry, and makes it neither a doubt nor a blend" {
  twice = [mark_by("a", "A", 0.0), mark_by("a", "Again", 0.4)]
  expect described(surveyed(twice)) == ["A+Again unmatched unconfirmed"]
  expect described(surveyed(twice + [reference("R", 0.0)])) == ["A+Again+R matched known"]
}

// Two marks could be one up to 7.07 arcseconds apart, and a mark and a reference up to 5.83.
test "a repeat doesn't join its earlier mark to another mark, or to a second catalog galaxy" {
  twice = [mark_by("a", "A", 0.0), mark_by("a", "Again", 0.4)]
  expect described(surveyed(twice + [mark_by("b", "B", 7.3)]))
    == ["A+Again unmatched unconfirmed", "B unmatched unconfirmed"]
  expect described(surveyed(twice + [reference("R", 0.0), reference("S", 6.0)]))
    == ["A+Again+R matched known", "S unmatched unmarked"]
}

test "a repeat that has a partner isn't new or unconfirmed by itself, though its earlier mark has none" {
  survey = surveyed(
    [mark_by("a", "A", 0.0), mark_by("a", "Again", 0.4), reference("R", 6.0)] + far_corners
  )
  expect described(survey, needed: each(1, 2))[..2]
    == ["A+Again unmatched undecided", "R unmatched undecided"]
}

test "repeats that are parted from their earlier marks stay there, and confirm nothing" {
  survey = surveyed(round("", 0.0) + [mark_by("a", "A", 0.0), mark_by("c", "C", 0.0, north: -1.0)])
  expect described(
    survey,
    decisions: decided([0, 1, 2, 3, 4, 5, 6], [0, 0, 0, 0, 0, 1, 1]),
    needed: each(1, 2),
  ) == ["a+b+c+d+e unmatched new", "A+C unmatched unconfirmed"]
}
