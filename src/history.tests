test "two classes were parted by the first split between their ancestors" {
  var history = History(1)
  history.record(0, 1, 10)
  history.record(0, 2, 20)
  history.record(1, 3, 30)
  history.record(2, 4, 40)
  expect history.parting_link(3, 1) == 30
  expect history.parting_link(0, 4) == 20
  expect history.parting_link(3, 4) == 10 and history.parting_link(4, 3) == 10
}
