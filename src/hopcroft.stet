// Splits objects into classes until the members of each are interchangeable, by Hopcroft's method.
//
// The objects start in one class for each kind. A class is then used as a *splitter*: for each link
// name, the objects whose link leads into the splitter are parted from those whose link doesn't.
// Every class is a splitter once, and a split only makes a new class of its smaller half. The
// larger half can be skipped, since a link that leads into the whole and not into the smaller half
// must lead there. So each of n objects is in at most log2(n) + 1 splitters.
//
// The textbook method skips one of the first classes too. Here that place is taken by "missing",
// which is where an absent link leads, so every kind has to be a splitter.
import /partition { Partition, Stretch }
import ./history { History }
import ./objects { Graph, Link }
import ./rows

pub fn refine(graph: Graph) -> (Partition, History) {
  var partition = by_kind(graph)
  var history = History(partition.class_count())
  incoming = graph.incoming()
  var splitters = List<Stretch>(), links = List<Link>(), used = 0

  // A round's splitters are the classes that the last round made, as they were when it ended. That
  // way, round k parts just the objects whose nearest difference is k links away.
  while used < partition.class_count() {
    splitters.clear()
    for class in used..partition.class_count() { splitters.push(partition.stretch(u32(class))) }
    used = partition.class_count()

    for splitter in splitters {
      links.clear()
      for object in partition.items[splitter.start..splitter.end] {
        links.extend(incoming.row(object))
      }

      links.sort_by_int(link => link.name)
      for at, link in links {
        partition.mark(link.from)
        if links.get(at + 1)?.name != link.name {
          partition.split((kept, made) => history.record(kept, made, link.name))
        }
      }
    }
  }

  (partition, history)
}

fn by_kind(graph: Graph) -> Partition {
  var partition = Partition(u32(graph.object_count()))
  members = rows.group(graph.kinds, graph.kind_count(), kind => kind, (object, _) => u32(object))
  for kind in 0..graph.kind_count() {
    for object in members.row(kind) { partition.mark(object) }
    partition.split((_, _) => {})
  }

  partition
}
