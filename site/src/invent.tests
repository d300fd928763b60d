import ./fixtures { usual }
import ./ledger
import ./offset
import ./survey { Survey }
import ./tally

test "the offset that was put in a field is found again" {
  invented = invent(each(Scene.all), each(0..6))
  answers = invented.answers else panic("an invented field has its answers")
  chart = invented.chart()
  found =
    offset.poll(invented.sources, chart).estimate else panic("most galaxies are in both lists")
  expect found.step.minus(answers.offset).length() < 4.0 * found.error
}

test "the galaxies that were left out of the catalog are new, or waiting for review" {
  invented = invent(each(Scene.all), each(0..6))
  answers = invented.answers else panic("an invented field has its answers")
  survey = Survey(invented.sources, invented.chart(), answers.offset, 0, :firm)
  entries = ledger.entries(survey, Map(), usual())
  new = entries.count(entry => entry.outcome == :new)
  waiting = entries
    .filter(entry => entry.outcome == :undecided)
    .sum(entry => survey.marks_in(entry.members).size)
  expect 0 < new < answers.new_galaxies <= new + waiting
}

test "the first scene has sources on both sides of the wrap" {
  sources = invent(:wrap, 1).sources
  expect sources.count(it => it.position.ra < sky.degree) > 50
  expect sources.count(it => it.position.ra > 359 * sky.degree) > 50
}

test "a field gives the same offset and entries on the wrap as away from it" {
  on_the_wrap = invent(:wrap, each(0..3))
  turn = each(90 * sky.degree, sky.half_turn)
  sources = on_the_wrap.sources.map(it => {
    Source { ..it, position: Position { ..it.position, ra: sky.wrapped(it.position.ra + turn) } }
  })

  (here, there) = (matched(on_the_wrap), matched(Field { ..on_the_wrap, sources }))
  expect here.0.minus(there.0).length() < 0.001 and here.1 == there.1
}

fn matched(open: Field) -> (Point, List<ledger.Entry>) {
  found =
    offset.poll(open.sources, open.chart()).estimate else panic("most galaxies are in both lists")
  (
    found.step,
    ledger.entries(Survey(open.sources, open.chart(), found.step, 0, :firm), Map(), usual()),
  )
}

test "five volunteers' stray clicks are mostly unconfirmed, and their first readings are about right" {
  invented = invent(:team, each(0..6))
  answers = invented.answers else panic("an invented field has its answers")
  expect Set.of(invented.side(:mark).map(it => it.volunteer)).size == 5
  survey = Survey(invented.sources, invented.chart(), answers.offset, 0, :firm)
  accepted = Map.of(survey.groups, it => (it, ledger.reading_in_force(survey, it, Map(), usual())))
  found = tally.Tally.of(ledger.entries(survey, accepted, usual()))
  expect found.unconfirmed >= 15 and (found.new - answers.new_galaxies).abs() <= 2
}
