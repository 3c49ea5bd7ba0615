// A slow and plain version of the spec. Apart from `to_graph`, it uses nothing of the package's.
import refinery { Builder, Graph }

pub data PlainObject { kind: Text, links: Map<Text, Int> = Map() }

pub fn to_graph(world: [PlainObject]) -> Graph {
  var builder = Builder()
  for object in world { _ = builder.add(object.kind) }
  for from, object in world {
    for name, to in object.links { builder.link(u32(from), name, u32(to)) }
  }

  builder.build()
}

pub fn kind_at(world: [PlainObject], from: Int, path: [Text]) -> Text? {
  var object = from
  for name in path { object = try world[object].links.get(name) }
  world[object].kind
}

// The length of the shortest path that tells two objects apart, or none if no path does. It tries
// every sequence of names on both at once, shortest first, until it reaches no new pair of objects.
pub fn distance_to_difference(world: [PlainObject], left: Int, right: Int) -> Int? {
  var seen = Set<(Int, Int)>(), queue = Deque<(Int, Int, Int)>()
  queue.push_back((left, right, 0))
  var nearest: Int? = none
  while queue.pop_front() is some((a, b, distance)) {
    if nearest is some(found) and found <= distance { break }
    if world[a].kind != world[b].kind { return distance }
    for name in world[a].links.keys() + world[b].links.keys() {
      if world[a].links.get(name) is some(next_a) and world[b].links.get(name) is some(next_b) {
        if seen.add((next_a, next_b)) { queue.push_back((next_a, next_b, distance + 1)) }
      } else {
        nearest = distance + 1
      }
    }
  }

  nearest
}

// For each k from 0, a label for each object. Two objects have the same one exactly when no path of
// up to k links tells them apart. The last list is the first that a longer path wouldn't change.
pub fn labels_by_distance(world: [PlainObject]) -> List<List<Int>> {
  var levels: List<List<Int>> = [numbered(world.map(object => copy object.kind))]
  loop {
    labels = levels[levels.size - 1]
    next = numbered(world.map(object => {
      (copy object.kind, object.links.map((name, to) => (copy name, labels[to])).sorted())
    }))

    if next == labels { return levels }
    levels.push(next)
  }
}

fn numbered<K: Key + Copy + Owned>(keys: [K]) -> List<Int> {
  var seen = Map<K, ()>()
  keys.map(key => seen.position_or_insert(key, ()))
}
