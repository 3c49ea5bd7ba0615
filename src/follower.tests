import random
import ../tests/model { PlainObject }
import ../tests/worlds
import ./live { LiveLinks }
import ./start

// An object is only followed up when its class has at least halved since the last time.
fn check_follow_ups(world: [PlainObject]) {
  graph = model.to_graph(world)
  (cutter, kind_count) = start.by_shape(graph)
  var partition = copy cutter.partition, history = copy cutter.history
  var follower = Follower(Incoming(LiveLinks(graph)), graph.link_name_count(), 7)
  var first = kind_count, end = partition.class_count()
  var largest_allowed = List.filled(world.size, world.size)
  while first < end {
    follower.run_round(
      edit partition,
      edit history,
      first,
      end,
      proof_only(RoundStart.after(0, follower.incoming.live, partition, history.account)),
    )
    for members in follower.members.chunks_by(member => member.splitter) {
      for member in members {
        expect members.size <= largest_allowed[member.object]
        largest_allowed[member.object] = members.size / 2
      }
    }

    (first, end) = (end, partition.class_count())
  }
}

test "only smaller halves are followed up" (seed: u32) {
  var rng = random.new(seed)
  check_follow_ups(worlds.random_world(edit rng, 200))
  check_follow_ups(worlds.interwoven_world(seed))
}

test "only smaller halves are followed up, in a ring with a few odd objects" (odd: List<u8>) {
  check_follow_ups(List.filled_by(256, at => PlainObject {
    kind: "{odd.has(u8(at))}",
    links: Map.of_pairs([("next", (at + 1) % 256)]),
  }))
}
