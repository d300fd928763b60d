// Splits sources into parts, without losing or repeating any.

// The ids of some sources.
pub type Part = List<Size>

// How many times a source appears in all of these parts.
pub spec fn appearances(parts: [Part], id: Size) -> Int { parts.sum(part => part.count_of(id)) }

// Puts the ids that have the same label in one part. Both parts and ids stay in order.
pub fn by_label(ids: [Size], labels: [Size]) -> List<Part> {
  require labels.size == ids.size
  claim every id: Size { appearances(result, id) == ids.count_of(id) }
  claim every part in result {
    not part.is_empty() and every id in part { ids.has(id) }
  }

  var parts = List<Part>(), part_of_label = Map<Size, Size>()
  for at, id in ids {
    if part_of_label.get(labels[at]) is some(place) {
      parts[place].push(id)
    } else {
      part_of_label[labels[at]] = parts.size
      parts.push([id])
    }
  }

  parts
}
