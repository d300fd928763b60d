import ./fixtures { chart, far_corners, mark, reference, surveyed, usual }

const close_up = Camera { center: Point {}, scale: 2.0, width: 400.0, height: 200.0 }

test "a new galaxy and a doubtful group are flagged once each, and a match isn't" {
  survey = surveyed(
    [
      mark("new", 50.0), mark("A", -20.0), mark("B", -24.5), reference("R", -20.0),
      mark("C", 0.0), reference("S", 0.0), mark("off the screen", 500.0),
    ] + far_corners
  )
  points = survey.aligned.map(each => chart.point(each.position))
  found = flags(ledger.entries(survey, Map(), usual()), survey.groups, points, close_up)
  expect found.map(flag => (flag.emphasis, flag.at.x.round())) == [(:new, 100.0), (:pending, 243.0)]
  expect glows(survey.sources, points, close_up).map(glow => glow.at.x.round())
    == [100.0, 240.0, 249.0, 240.0, 200.0, 200.0]
}
