import ./fixtures { mark, reference }

// A mark counts as one of its own candidates.
test "a field is refused once a typical mark has over 50 candidates" {
  references = each(49, 50)
  sources = [mark("M", 0.0)] + List.filled(references, reference("R", 1.0))
  expect Field { title: "", sources }.is_hopelessly_crowded() == (references == 50)
}
