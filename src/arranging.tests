type SmallClass = u32 where it < 3

test "the classes come in order, however the items are shared out" (pattern: List<SmallClass>) {
  classes = pattern.repeat(5)
  made = arrange(
    u32(classes.size),
    3,
    item => classes[item],
    proof_only(classes),
    each(1, 17, default_share_size),
  )

  all = List.filled_by(classes.size, item => u32(item))
  expect made.items == [0, 1, 2].flat_map(class => all.filter(item => classes[item] == class))
  for class, stretch in made.stretches {
    expect made.items[stretch.start..stretch.end] == all.filter(item => classes[item] == class)
  }

  for position, item in made.items {
    expect made.places[item] == Place { class: classes[item], position: u32(position) }
  }
}
