test "ids that share a label share a part" {
  expect by_label([10, 11, 12, 13], [7, 2, 7, 0]) == [[10, 12], [11], [13]]
  expect by_label([], []).is_empty()
}
