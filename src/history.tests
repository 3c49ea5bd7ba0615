fn History.parting_of(self, left: Int, right: Int) -> Parting {
  @parting(Pair { left: @ancestry.origin(u32(left)), right: @ancestry.origin(u32(right)) })
}

test "two classes were parted by the first cut between their ancestors" {
  var history = History()
  first = history.add_path(StoredPath { name: 7, rest: empty_path })
  second = history.add_path(StoredPath { name: 8, rest: first })
  history.add_class(0, Contrast { path: first, end: 11, other_end: 10 })
  history.add_class(0, Contrast { path: first, end: 12, other_end: 10 })
  history.add_class(0, Contrast { path: second, end: 21, other_end: 20 })
  history.add_class(1, Contrast { path: second, end: 21, other_end: 20 })

  (left, right, wanted) = each(
    (4, 1, Contrast { path: second, end: 21, other_end: 20 }),
    (4, 0, Contrast { path: first, end: 11, other_end: 10 }),
    (4, 2, Contrast { path: first, end: 11, other_end: 12 }),
    (4, 3, Contrast { path: first, end: 11, other_end: 10 }),
    (3, 0, Contrast { path: second, end: 21, other_end: 20 }),
  )

  expect history.parting_of(left, right) == :contrast(wanted)
  expect history.parting_of(right, left) == :contrast(wanted.flipped())

  stored = history.stored_path(second)
  expect history.length(second) == 2
    and [stored.name, history.stored_path(stored.rest).name] == [8, 7]
}

test "each class keeps its own contrast, however many in a row share one" (runs: List<u8>) {
  var history = History(), given = List<Contrast>()
  for end, size in runs {
    contrast = Contrast { path: empty_path, end: u32(end), other_end: missing }
    for _ in 0..size { history.add_class(0, contrast) }
    given.grow_by(size, contrast)
  }

  expect List.filled_by(given.size, at => history.contrast_of(at + 1)) == given
}

test "a cut that has only a link's name is found in the same way" {
  var history = History()
  for (parent, name) in [(u32(0), u32(10)), (0, 20), (1, 30), (2, 40)] {
    history.add_class_by_link(parent, name)
  }

  (left, right, wanted) = each((3, 1, 30), (0, 4, 20), (3, 4, 10), (4, 3, 10))
  expect history.parting_of(left, right) == :link(u32(wanted))
}
