// Splits sources into parts, without losing or doubling any.

// The ids of some sources.
pub type Part = List<Size>

// How many times a source appears in all of these parts.
pub spec fn appearances(parts: [Part], id: Size) -> Int { parts.sum(part => part.count_of(id)) }

pub spec fn is_ascending(ids: [Size]) -> Bool {
  every later in 0..ids.size {
    every earlier in 0..later { ids[earlier] < ids[later] }
  }
}

// Whether a part has all the ids that bear one label, and no others.
pub spec fn follows_labels(part: [Size], ids: [Size], labels: [Size]) -> Bool {
  labels.size == ids.size and every a in 0..ids.size {
    every b in 0..ids.size {
      if part.has(ids[a]) { part.has(ids[b]) == (labels[a] == labels[b]) }
    }
  }
}

// Puts the ids that have the same label in one part. Both parts and ids stay in order.
pub fn by_label(ids: [Size], labels: [Size]) -> List<Part> {
  require labels.size == ids.size
  claim every id: Size { appearances(result, id) == ids.count_of(id) }
  claim every part in result {
    not part.is_empty() and every id in part { ids.has(id) }
  }

  claim if is_ascending(ids) {
    every part in result { is_ascending(part) and follows_labels(part, ids, labels) }
  }

  var parts = List<Part>(), part_of_label = Map<Size, Size>()
  for at, id in ids {
    invariant every _, place in part_of_label { place < parts.size }
    invariant every a, one in part_of_label {
      every b, other in part_of_label { (a == b) == (one == other) }
    }

    invariant every done in 0..at { part_of_label.has(labels[done]) }
    invariant if is_ascending(ids) {
      every place, part in parts {
        every i in 0..ids.size {
          part.has(ids[i]) == (i < at and part_of_label.get(labels[i]) == place)
        }
      }
    }

    invariant if is_ascending(ids) {
      every part in parts {
        is_ascending(part) and every member in part {
          every i in at..ids.size { member < ids[i] }
        }
      }
    }

    if part_of_label.get(labels[at]) is some(place) {
      parts[place].push(id)
    } else {
      part_of_label[labels[at]] = parts.size
      parts.push([id])
    }
  }

  parts
}
