import test_tabs { css }
import ./fixtures { Sketch, chart, drawn, mark, mark_by, reference, round, surveyed, unsigned }
import ./page_steps { open_field }

const lens = Camera { center: Point {}, scale: 10.0, width: 380.0, height: 220.0 }

// The sources are taken for one galaxy.
fn labels_of(sources: [Source]) -> List<Label> {
  spots = List.filled_by(
    sources.size,
    id => spot(id, sources[id], chart.point(sources[id].position), lens),
  )
  labels(spots, [spots.map(it => it.id)], surveyed(sources), lens)
}

fn leader_length(label: Label) -> F64 {
  (label.leader.to.x - label.leader.from.x).hypot(label.leader.to.y - label.leader.from.y)
}

test "a mark just below its reference is named below, and the reference above" {
  found = labels_of([mark("M1", 0.0, sigma: 1000), reference("R1", 0.0, north: 4.0, sigma: 1000)])
  expect found.map(label => "{label.text} {label.at.y.to_fixed(0)}") == ["R1 50", "M1 130"]
}

test "the names of seven objects on one spot go round it, and stay close" {
  found = labels_of(
    List.filled(6, mark("M001", 0.0, sigma: 2000)) + [reference("R001", 0.0, sigma: 2000)]
  )
  expect found.size == 7 and found.all(label => leader_length(label) < 1.5 * line_height)
}

type Few = List<Sketch> where it.size <= most_labels

test "every one of a dozen objects is named, inside the picture and clear of the other names" (
  sketches: Few,
) {
  found = labels_of(drawn(sketches.map(it => Sketch { ..it, north: it.north / 2 })))
  expect found.size == sketches.size
  for at, label in found {
    expect half_width(label.text) <= label.at.x <= lens.width - half_width(label.text)
    expect line_height <= label.at.y <= lens.height - line_height
    expect not found[..at].any(other => overlap(label, other))
  }
}

test "a galaxy's volunteers share a label, and so do too many marks" {
  heap = List.filled_by(100, who => mark_by("v{who}", "M", 0.0)) + [reference("R", 0.0)]
  expect labels_of(heap).map(it => it.text) == ["R", "100 volunteers"]
  expect labels_of(unsigned(heap)).map(it => it.text) == ["R", "100 marks"]
}

test "in the browser, none of seven names is cut off or lies on another, however long"
    with test_tabs {
  prefix = each("M00", "123765487912345678", "observation-".repeat(8))
  sources = round(prefix, 0.0) + [mark("{prefix}f", 0.0, north: 2.0), reference("{prefix}R", 0.0)]
  tab = open_field(sources: unsigned(sources))
  tab.click("Start")
  (frame, boxes) = (tab.bounding_box(css(".close-up")), tab.bounding_boxes(css(".close-up .name")))
  expect boxes.size == 7
  for at, box in boxes {
    expect frame.x <= box.x and box.x + box.width <= frame.x + frame.width
    expect frame.y <= box.y and box.y + box.height <= frame.y + frame.height
    expect not boxes[..at].any(other => other.overlaps(box))
  }
}
