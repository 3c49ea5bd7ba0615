// A slow and plain version of the spec. Apart from making graphs, it uses nothing of the package's.
import random
import refinery { Builder, Graph }
import refinery/grouped

// A group may be empty, and may list a member twice.
pub data PlainObject {
  kind: Text,
  links: Map<Text, Int> = Map(),
  groups: Map<Text, List<Int>> = Map(),
}

pub fn PlainObject.members(self, name: Str) -> List<Int> {
  Set.of(@groups.get(name) else []).keys()
}

pub fn to_graph(world: [PlainObject]) -> Graph {
  var builder = Builder()
  for object in world { _ = builder.add(object.kind) }
  for from, object in world {
    for name, to in object.links { builder.link(u32(from), name, u32(to)) }
  }

  builder.build()
}

// The seed decides the order in which the members are put in.
pub fn to_grouped_graph(world: [PlainObject], seed: u32 = 0) -> grouped.Graph {
  var builder = grouped.Builder(), puts = List<(Int, Text, Int)>(), rng = random.new(seed)
  for object in world { _ = builder.add(object.kind) }
  for from, object in world {
    for name, to in object.links { builder.link(u32(from), name, u32(to)) }
    for name, members in object.groups { puts += members.map(member => (from, copy name, member)) }
  }

  rng.shuffle(edit puts)
  for (owner, name, member) in puts { builder.put(u32(owner), name, u32(member)) }
  builder.build()
}

pub fn kind_at(world: [PlainObject], from: Int, path: [Text]) -> Text? {
  var object = from
  for name in path { object = try world[object].links.get(name) }
  world[object].kind
}

// The length of the shortest path that tells two objects apart, or none if no path does. It tries
// every sequence of names on both at once, shortest first, until it reaches no new pair of objects.
pub fn distance_to_difference(world: [PlainObject], left: Int, right: Int) -> Int? {
  var seen = Set<(Int, Int)>(), queue = Deque<(Int, Int, Int)>()
  queue.push_back((left, right, 0))
  var nearest: Int? = none
  while queue.pop_front() is some((a, b, distance)) {
    if nearest is some(found) and found <= distance { break }
    if world[a].kind != world[b].kind { return distance }
    for name in world[a].links.keys() + world[b].links.keys() {
      if world[a].links.get(name) is some(next_a) and world[b].links.get(name) is some(next_b) {
        if seen.add((next_a, next_b)) { queue.push_back((next_a, next_b, distance + 1)) }
      } else {
        nearest = distance + 1
      }
    }
  }

  nearest
}

// For each k from 0, a label for each object. Two objects have the same one exactly when they're
// alike to depth k. The last list is the first that a greater depth wouldn't change.
pub fn labels_by_distance(world: [PlainObject]) -> List<List<Int>> {
  var levels: List<List<Int>> = [numbered(world.map(object => copy object.kind))]
  loop {
    labels = levels[levels.size - 1]
    next = numbered(world.map(object => {
      links = object.links.map((name, to) => (copy name, labels[to]))
      members = object.groups.keys()
        .flat_map(name => object.members(name).map(member => (copy name, labels[member])))
      (copy object.kind, links.sorted(), members.sorted())
    }))

    if next == labels { return levels }
    levels.push(next)
  }
}

fn numbered<K: Key + Copy + Owned>(keys: [K]) -> List<Int> {
  var seen = Map<K, ()>()
  keys.map(key => seen.position_or_insert(key, ()))
}

// The definition of "alike to a depth", word for word. It takes exponential time, so it's only for
// checking `labels_by_distance` on tiny worlds.
pub fn are_alike(world: [PlainObject], depth: Int, left: Int, right: Int) -> Bool {
  (a, b) = (world[left], world[right])
  if a.kind != b.kind { return false }
  if depth == 0 { return true }
  (a.links.keys() + b.links.keys()).all(name => {
    a.links.get(name) is some(x)
      and b.links.get(name) is some(y)
      and are_alike(world, depth - 1, x, y)
  })
    and (a.groups.keys() + b.groups.keys()).all(
      name => can_pair_off(world, depth - 1, a.members(name), b.members(name))
    )
}

fn can_pair_off(world: [PlainObject], depth: Int, left: [Int], right: [Int]) -> Bool {
  first = left.first() else return right.is_empty()
  right.any(partner => {
    are_alike(world, depth, first, partner)
      and can_pair_off(world, depth, left[1..], right.filter(other => other != partner))
  })
}
