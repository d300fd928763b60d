import ./source { Source }

// Decisions go by the places of sources, so a field that came back changed would misapply them.
test "a saved field comes back exactly, whatever its names" (
  first: Source,
  others: List<Source>,
  has_volunteers: Bool,
) {
  all = [Source { ..first, side: :mark }, Source { ..first, side: :reference }] + others
  named = List.filled_by(all.size, id => {
    is_signed = has_volunteers and all[id].is_mark()
    Source {
      ..all[id],
      name: "#{id}:{all[id].name.replace(source_file.name_separator, "")}.",
      volunteer: if is_signed { "={all[id].volunteer else ""}." } else { none },
    }
  })

  mixed = Field { title: "Mine", sources: named }
  open = Field { ..mixed, sources: mixed.side(:mark) + mixed.side(:reference) }
  expect SavedField.of(1, open).field() == open
}
