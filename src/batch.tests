type SmallName = u32 where it < 4

test "each drain groups what was added since the last, in order" (loads: List<List<SmallName>>) {
  var batch = Batch(4), grouped = List<Arrival>()
  for load in loads {
    arrivals =
      List.filled_by(load.size, at => Arrival { from: u32(at), name: load[at], splitter: 0 })
    for arrival in arrivals { batch.add(arrival) }
    expect batch.count() == load.size
    batch.drain_by_name(edit grouped)
    expect grouped == arrivals.group_by(arrival => arrival.name).values().flatten()
  }
}
