test "two classes were parted by the first cut between their ancestors" {
  var ancestry = Ancestry()
  for parent in [u32(0), 0, 1, 2] { ancestry.add_class(parent) }

  (left, right, wanted) = each((u32(3), u32(1), u32(3)), (0, 4, 2), (3, 4, 1), (1, 2, 1))
  expect ancestry.parting_cut(ancestry.origin(left), ancestry.origin(right)) == wanted
  expect ancestry.parting_cut(ancestry.origin(right), ancestry.origin(left)) == wanted
}
