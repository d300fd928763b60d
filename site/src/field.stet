// A patch of sky with its marks and its catalog.
import json { Json }
import ./finder { Finder }
import ./plane { Plane, Point }
import ./repeats
import ./source { Side, Source }

const most_candidates = 50

// This many volunteers may all mark one galaxy, and it's still just one candidate.
const volunteers_a_candidate = 100

// What an invented field really holds, to check the page's answers against.
pub data AnswerKey { offset: Point, new_galaxies: Size }
AnswerKey is Json

// The marks come before the references.
pub data Field { title: Text, sources: List<Source>, answers: AnswerKey? = none }

pub fn Field.side(self, side: Side) -> List<Source> { @sources.filter(it => it.side == side) }

// The field as if nobody had clicked twice, for measuring the offset and any distortion. Those pick
// their voters by place in the file, so skipping a repeat isn't enough, and it mustn't take a
// place. The sources then have other ids, so whatever has to do with groups uses counting.stet
// instead.
pub fn Field.without_repeats(self) -> Field {
  repeated = repeats.find(@sources)
  var sources = List<Source>()
  for id, each in @sources {
    if not repeated.has(id) { sources.push(each) }
  }

  Field { ..self, sources }
}

// The chart is centered on the marks, since a catalog often covers much more sky than they do.
pub fn Field.chart(self) -> Plane { Plane.around(@side(:mark).map(it => it.position)) }

// Whether the average mark could be any of dozens of others. Such a field would be one vast group,
// which would take minutes to find, and the cause is nearly always a column in the wrong units.
pub fn Field.is_hopelessly_crowded(self) -> Bool {
  marks = @side(:mark)
  var numbers = Map<Text?, Size>(), makers = List<Size>()
  for each in @sources {
    next = numbers.size
    makers.push(numbers.get_or_insert(each.volunteer, next))
  }

  var candidates = 0

  // The references go first. With wrong units they reach the limit far sooner than heaps of marks
  // do.
  for side in [Side.reference, :mark] {
    finder = Finder(@sources, side)
    for mark in marks {
      candidates += fewest_objects(finder.plausible(mark, mark.position).map(id => makers[id]))
      if candidates > most_candidates * marks.size { return true }
    }
  }

  false
}

// How many objects some sources stand for, given a number for who made each. Those that name no
// volunteer all have one number, so each of them counts.
fn fewest_objects(makers: [Size]) -> Int {
  var made = Map<Size, Int>()
  for maker in makers { made.get_or_insert(maker, 0) += 1 }
  max(made.values().max() else 0, makers.size.ceil_div(volunteers_a_candidate))
}
