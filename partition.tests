fn Partition.split_off(edit self, marked: [Item]) -> List<(Class, Class)> {
  for item in marked { @mark(item) }
  var splits = List<(Class, Class)>()
  @split((kept, made) => splits.push((kept, made)))
  splits
}

expect Partition(0).class_count() == 0
expect Partition(3).members(0) == [0, 1, 2]

test "marked members are swapped to the front, and cut off there" {
  var partition = Partition(5)
  expect partition.split_off([4, 2]) == [(0, 1)]
  expect partition.items == [4, 2, 1, 3, 0]
  expect partition.stretch(1) == Stretch { start: 0, end: 2 }
}

test "the unmarked members become the new class when they're fewer" {
  var partition = Partition(4)
  expect partition.split_off([0, 2, 3]) == [(0, 1)]
  expect partition.members(1) == [1]
}

test "a class that's wholly marked stays whole, and loses its marks" {
  var partition = Partition(2)
  expect partition.split_off([1, 0]).is_empty()
  expect partition.split_off([0, 0]) == [(0, 1)]
  expect partition.members(1) == [0]
}

test "one split may cut two classes, and a split with no marks cuts none" {
  var partition = Partition(6)
  expect partition.split_off([0, 1]) == [(0, 1)]
  expect partition.members(0).sorted() == [2, 3, 4, 5] and partition.members(1).sorted() == [0, 1]

  cuts = partition.split_off([0, 2, 3, 4])
  expect cuts.map(((kept, made)) => (kept, partition.members(made).sorted())).sorted()
    == [(0, [5]), (1, [0])]
  expect partition.class_count() == 4

  before = copy partition
  expect partition.split_off([]).is_empty() and partition == before
}

const item_count = 9

type SmallItem = u32 where it < item_count

test "items stay together until one is marked without the other" (rounds: List<List<SmallItem>>) {
  var partition = Partition(item_count)
  all = List.filled_by(item_count, item => u32(item))
  for done, marked in rounds {
    before = copy partition
    splits = partition.split_off(marked.map(item => u32(item)))
    expect partition.class_count() == before.class_count() + splits.size
    for (kept, made) in splits {
      expect 0 < partition.members(made).size <= partition.members(kept).size
      expect partition.members(made).all(item => before.class_of(item) == kept)
    }

    for item in all {
      alike = all.filter(other => rounds[..=done].all(round => round.has(item) == round.has(other)))
      expect partition.members(partition.class_of(item)).sorted() == alike

      Stretch { start, end } = before.stretch(before.class_of(item))
      expect partition.items[start..end].has(item)
    }
  }
}
