import random
import ./fixtures { mark, mark_by, reference, round, surveyed, usual }
import ./plane { Point }
import ./source { Source }

test "the closer of two references is offered first" {
  survey = surveyed([mark("M", 0.0), reference("R", -4.0), reference("S", 0.5)])
  expect offered_for_piece(survey, [0, 1, 2], :crowded)
    == [[0, 1, 0], [0, 0, 1], [0, 0, 0], [0, 1, 2]]
}

test "a blend is offered as one galaxy first" {
  survey = surveyed([mark("A", -4.0), mark("B", 3.0), reference("R", 0.0)])
  expect offered_for_piece(survey, [0, 1, 2], :marked_twice)
    == [[0, 0, 0], [0, 1, 1], [0, 1, 0], [0, 1, 2]]
}

test "two fair pairs beat one closer pair that strands the others" {
  survey = surveyed([mark("A", 0.0), mark("B", 3.0), reference("R", 2.0), reference("S", 5.5)])
  expect offered_for_piece(survey, [0, 1, 2, 3], :crowded)[0] == [0, 1, 0, 1]
}

test "a pair that fits only unshifted is offered, but not first" {
  survey = surveyed([mark("M", 0.0), reference("R", 0.0)], offset: Point { east: 9.0 })
  expect offered_for_piece(survey, [0, 1], :unshifted) == [[0, 1], [0, 0]]
}

test "renumbering keeps who is with whom" (labels: List<u8>) {
  reading = renumbered(labels.map(label => Int(label)))
  for a in 0..labels.size {
    for b in 0..a {
      expect (reading[a] == reading[b]) == (labels[a] == labels[b])
    }
  }
}

// Each reading of a field that's one group, with a digit for each member's galaxy.
fn readings_in(sources: [Source]) -> List<Text> {
  survey = surveyed(sources)
  [group] = survey.groups else panic("they're all neighbors")
  offered(survey, group, usual()).map(it => it.map(n => "{n}").join(""))
}

test "each galaxy gathers its own marks, whether it's in the catalog or not" {
  catalog = [reference("R", 0.0), reference("S", 6.0)]
  (listed, expected) = each((0, "0000011111"), (1, "00000111110"), (2, "000001111101"))
  expect readings_in(round("", 0.0) + round("", 6.0) + catalog[..listed])[0] == expected
}

test "a consensus stays whole, and is offered to each galaxy and as a new one" {
  expect readings_in(round("", 0.0) + [reference("R", 0.0), reference("S", 3.0)])
    == ["0000001", "0000010", "0000000", "0000012", "0123456"]
}

test "a volunteer's slip is left by itself, and doesn't split the galaxy even if it comes first" {
  slip = mark_by("a", "Slip", 7.5)
  expect readings_in([slip] + round("", 0.0))[0] == "011111"
  expect readings_in([slip] + round("", 0.0) + [reference("R", 0.0)])[0] == "0111111"
}

test "with honest scatter, two galaxies that everyone marked get nearly all of their own marks" {
  var rng = random.new(each(0..10))
  marks = List.filled_by(200, id => {
    mark_by("v{id / 2}", "M", 6.0 * F64(id % 2) + rng.normal(), north: rng.normal())
  })

  first = readings_in(marks + [reference("R", 0.0), reference("S", 6.0)][..each(0, 1, 2)])[0]
  expect first.bytes.all(digit => digit is '0' | '1')
  expect first.bytes[..200].chunks(2).list().count(pair => pair == "01".bytes) >= 95
}

test "repeats change no reading, and go with their earlier marks even if they're nearer" {
  marks = round("", 0.0) + round("", 6.0)
  again = [mark_by("b", "Again", 0.0, north: 0.6), mark_by("d", "Again", 6.6)]
  listed = [reference("R", 0.0), reference("S", 6.0)][..each(0, 1, 2)]
  expect readings_in(marks + listed + again)
    == readings_in(marks + listed).map(it => "{it}{Char(it[1])}{Char(it[8])}")
}

test "a galaxy that's only a repeat's partner is left out of the first reading" {
  twice = [mark_by("a", "A", 0.0), mark_by("a", "B", -1.0)]
  expect readings_in(twice)[0] == "00"
  expect readings_in(twice + [mark_by("a", "Again", 0.4), reference("R", 6.0)])[0] == "0001"
}

test "groups that only a repeat joins keep their own readings, and can be read as one" {
  (upper, lower) = (
    [mark_by("a", "A", 5.4), mark_by("b", "B", 5.6)],
    [mark_by("a", "C", -4.5), mark_by("b", "D", -4.6), reference("R", 0.0, sigma: 300)],
  )
  expect readings_in(upper) == ["00", "01"] and readings_in(lower) == ["000", "001", "012"]
  expect readings_in(upper[..] + lower + [mark_by("a", "Again", 5.1)])
    == ["001110", "012220", "001120", "001230", "000000"]
}
