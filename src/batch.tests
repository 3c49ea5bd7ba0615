type SmallLabel = u32 where it < 4

test "each drain sorts what was added since the last, in order" (loads: List<List<SmallLabel>>) {
  var batch = Batch(4), sorted = List<Arrival>()
  for load in loads {
    arrivals =
      List.filled_by(load.size, at => Arrival { from: u32(at), label: load[at], splitter: 0 })
    for arrival in arrivals { batch.add(arrival) }
    expect batch.count() == load.size
    batch.drain_by_label(edit sorted)
    expect sorted == arrivals.group_by(arrival => arrival.label).values().flatten()
  }
}
