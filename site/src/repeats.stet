// Finds the repeats, which are the marks that a double click adds.
import ./finder { Finder }
import ./sky
import ./source { Source }

// The id of each repeat, in order, with that of the earlier mark that stands for it.
pub type Repeats = Map<Size, Size>

pub fn find(sources: [Source]) -> Repeats {
  claim are_the_repeats(result, sources)

  var found: Repeats = Map()
  if not source.names_volunteers(sources) { return found }
  marks = Finder(sources, :mark)
  for id, each in sources {
    invariant are_the_repeats_below(id, found, sources)

    if first_to_repeat(id, each, marks, found) is some(earlier) { found[id] = earlier }
  }

  found
}

fn first_to_repeat(id: Size, mark: Source, marks: Finder, found: Repeats) -> Size? {
  claim every other in marks.south_to_north {
    if other.id < id and not found.has(other.id) and is_same_click(mark, other.source) {
      result is some(first) and first <= other.id
    }
  }

  claim if result is some(first) {
    first < id and not found.has(first) and any other in marks.south_to_north {
      other.id == first and is_same_click(mark, other.source)
    }
  }

  (first, end) = marks.strip(mark.position, mark.sigma / 2)
  var earliest = id
  for at in first..end {
    invariant earliest <= id and every done in 0..at {
      each = marks.south_to_north[done]
      if not found.has(each.id) and is_same_click(mark, each.source) { earliest <= each.id }
    }

    invariant earliest == id
      or (not found.has(earliest) and any each in marks.south_to_north {
        each.id == earliest and is_same_click(mark, each.source)
      })

    other = marks.south_to_north[at]
    if other.id < earliest and is_same_click(mark, other.source) and not found.has(other.id) {
      earliest = other.id
    }
  }

  if earliest < id { earliest } else { none }
}

fn is_same_click(mark: Source, earlier: Source) -> Bool {
  if not mark.is_mark() or mark.volunteer is none or mark.volunteer != earlier.volunteer {
    return false
  }

  // Most pairs are ruled out without any trigonometry.
  limit = min(mark.sigma, earlier.sigma) / 2
  sky.least_separation(mark.position, earlier.position) <= limit
    and sky.separation(mark.position, earlier.position) <= limit
}

// A mark is a repeat just if it has a mark to repeat, and the first such stands for it.
pub spec fn are_the_repeats(found: Repeats, sources: [Source]) -> Bool {
  are_the_repeats_below(sources.size, found, sources)
}

spec fn are_the_repeats_below(end: Int, found: Repeats, sources: [Source]) -> Bool {
  are_sound = every id, earlier in found { id < end and could_repeat(found, sources, id, earlier) }
  are_sound and every id in 0..end {
    every other in 0..id {
      if could_repeat(found, sources, id, other) { found.get(id) is some(first) and first <= other }
    }
  }
}

// Whether the other is an earlier mark by the same volunteer, not itself a repeat, within half the
// smaller of their sigmas.
spec fn could_repeat(found: Repeats, sources: [Source], id: Size, other: Size) -> Bool {
  if not 0 <= other < id < sources.size or found.has(other) { return false }
  (mark, earlier) = (sources[id], sources[other])
  mark.is_mark()
    and earlier.is_mark()
    and mark.volunteer is not none
    and mark.volunteer == earlier.volunteer
    and 2 * sky.separation(mark.position, earlier.position) <= min(mark.sigma, earlier.sigma)
}
