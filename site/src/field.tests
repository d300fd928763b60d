import random
import ./fixtures { mark, reference }

// A mark counts as one of its own candidates.
test "a field is refused once a typical mark has over 50 candidates" {
  references = each(49, 50)
  sources = [mark("M", 0.0)] + List.filled(references, reference("R", 1.0))
  expect Field { title: "", sources }.is_hopelessly_crowded() == (references == 50)
}

// 3,000 galaxies that are 30 arcseconds apart, with a mark on each.
fn roomy_field() -> List<Source> {
  List.filled_by(6000, id => {
    (east, north) = (30.0 * F64(id % 60), 30.0 * F64(id % 3000 / 60))
    if id < 3000 { mark("M", east, north: north) } else { reference("R", east, north: north) }
  })
}

test "one vague mark doesn't get a roomy field refused, whichever row it's in" {
  var sources = roomy_field()
  sources[each(1, 0)].sigma = 999_000
  expect not Field { title: "", sources }.is_hopelessly_crowded()
}

// Each of the n marks in the heap has n candidates, and the rest have 2. That makes more than 50
// for each of the 3,000 once n is over 380.
test "a field is refused by the average over all its marks, in any order" {
  heaped = each(380, 381)
  var sources = roomy_field()
  for id in 0..heaped { sources[id] = mark("M", -100.0) }
  var rng = random.new(each(0..5))
  rng.shuffle(edit sources)
  expect Field { title: "", sources }.is_hopelessly_crowded() == (heaped == 381)
}
