import random
import ./fixtures { heaps_on_121, mark, mark_by, reference, rounds_on_121, unsigned }

// A mark counts as one of its own candidates.
test "a field is refused once a typical mark has over 50 candidates" {
  references = each(49, 50)
  sources = [mark("M", 0.0)] + List.filled(references, reference("R", 1.0))
  expect Field { title: "", sources }.is_hopelessly_crowded() == (references == 50)
}

// 3,000 galaxies that are 30 arcseconds apart, with a mark on each.
fn roomy_field() -> List<Source> {
  List.filled_by(6000, id => {
    (east, north) = (30.0 * F64(id % 60), 30.0 * F64(id % 3000 / 60))
    if id < 3000 { mark("M", east, north: north) } else { reference("R", east, north: north) }
  })
}

test "one vague mark doesn't get a roomy field refused, whichever row it's in" {
  var sources = roomy_field()
  sources[each(1, 0)].sigma = 999_000
  expect not Field { title: "", sources }.is_hopelessly_crowded()
}

// Each of the n marks in the heap has n candidates, and the rest have 2. That makes more than 50
// for each of the 3,000 once n is over 380.
test "a field is refused by the average over all its marks, in any order" {
  heaped = each(380, 381)
  var sources = roomy_field()
  for id in 0..heaped { sources[id] = mark("M", -100.0) }
  var rng = random.new(each(0..5))
  rng.shuffle(edit sources)
  expect Field { title: "", sources }.is_hopelessly_crowded() == (heaped == 381)
}

fn is_refused(sources: [Source]) -> Bool { Field { title: "", sources }.is_hopelessly_crowded() }

test "volunteers who agree aren't a crowd, unless their sigmas are in the wrong units" {
  expect not is_refused(heaps_on_121(60)) and is_refused(unsigned(heaps_on_121(60)))
  expect is_refused(rounds_on_121()
    .map(it => if it.is_mark() { Source { ..it, sigma: 1_000_000 } } else { it }))
}

test "volunteers' marks count as the most that one of them made" {
  repeats = each(50, 51)
  heap = List.filled(repeats, mark_by("a", "A", 0.0)) + List.filled(40, mark_by("b", "B", 0.0))
  expect is_refused(heap) == (repeats == 51)
}

test "a hundred marks count as one, even if each has its own volunteer" {
  count = each(200, 201)
  marks = List.filled_by(count, who => mark_by("v{who}", "M", 0.0))
  expect is_refused(marks + List.filled(48, reference("R", 0.0))) == (count == 201)
}

// This takes a moment, unless each mark is measured against all the others.
test "wrong units are refused promptly, however many volunteers there are" {
  expect is_refused(heaps_on_121(165).map(it => Source { ..it, sigma: 1_000_000 }))
}
