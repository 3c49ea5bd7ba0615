# refinery

A Stet package that finds which of millions of objects are really interchangeable. An object has a kind and named links to other objects, possibly in cycles. Two objects share a class exactly when every sequence of link names leads to matching kinds, or is missing from both. For any other two, the package gives a shortest link path that tells them apart.

## Using it
Add it to your project with `stet add DIR acme/refinery`, where DIR is this folder and `acme` is a scope of your choice.

```stet
import acme/refinery { Builder }

fn main() {
  var builder = Builder()
  alder = builder.add("server")
  birch = builder.add("server")
  cedar = builder.add("server")
  builder.link(alder, "backup", builder.add("disk"))
  builder.link(birch, "backup", builder.add("disk"))
  builder.link(cedar, "backup", builder.add("tape"))

  classes = refinery.refine(builder.build())
  Console.print("{classes.are_interchangeable(alder, birch)}")  // true
  if classes.difference(alder, cedar) is some(difference) {
    Console.print("{difference}")  // backup: disk vs tape
  }
}
```

| Call | What it does |
|-|-|
| `builder.add(kind)` | Adds an object and returns its number, counting from 0. |
| `builder.link(from, name, to)` | Links two objects that have been added. |
| `builder.build()` | Returns the Graph. It fails with `AmbiguousLink` if one name leads from an object to two others. |
| `refine(graph)` | Returns the Classes, in O(n + m log n) time for n objects and m links. |
| `classes.count()`, `.members(class)` | List the classes, which are numbered from 0. |
| `classes.class_of(object)`, `.are_interchangeable(a, b)` | Answer in constant time. |
| `classes.difference(a, b)` | Returns a `path`, and the `left_kind` and `right_kind` that it leads to, where none means missing. It returns none for interchangeable objects. |
| `classes.graph.kind(object)`, `.follow(object, name)`, `.kind_at(object, path)` | Read the graph. |

A graph holds up to 2^32 - 1 objects, and as many links and different kinds together. After that, `add` and `link` fail with `Full` and change nothing. Passing the number of an object or a class that doesn't exist is a panic.

demo/main.stet is a longer example, with cycles and a missing link. Build and run it with `stet run demo/main.stet`.

The partition can also be used alone, for a refinement of your own:

```stet
import acme/refinery/partition { Partition }

fn main() {
  var groups = Partition(5)
  groups.mark(1)
  groups.mark(3)
  groups.split((kept, made) => Console.print("{made} was cut from {kept}"))  // 1 was cut from 0
  Console.print("{groups.members(1)}")  // [1, 3]
}
```

## How it works
- partition.stet keeps each class in one stretch of a permutation array. A mark swaps an item to the front of its stretch, and a split cuts there and makes the smaller half a new class.
- src/layouts.stet and src/packing.stet store the graph, so that objects which repeat a pattern share their links and take four bytes each.
- src/hopcroft.stet follows up each new class to find more splits. It goes in rounds, so nearer differences are found first.
  - src/start.stet makes the splits by kind and by one link. Objects that look the same that far are marked and counted as one item.
  - src/scanner.stet finds the next rounds' marks by reading all the links in order, on all cores.
  - src/follower.stet takes over after a dozen rounds, or if a scan needs too many marks. It indexes the links, and follows them back from each new class.
- src/history.stet keeps each split's parent class and path, and src/difference.stet spells that out when it's asked for. The follower's splits only keep a path's first link, and the rest is found by walking the graph.

`link`, `build` and `refine` use several cores on a large graph. The answers are the same on any number of them.

## Speed
test/sites.stet adds 10 million objects and 35 million links in 10,000 sites, refines them, lists the 4 million classes and asks for a million paths. These are its best times on a shared Xeon server, where a busy spell can double them. Its memory peaks at 250 MB.

| Cores | Building | Refining | Listing | Paths | In all |
|-|-:|-:|-:|-:|-:|
| Four | 0.40 s | 0.29 s | 0.03 s | 0.24 s | 0.96 s |
| One | 0.60 s | 0.61 s | 0.03 s | 0.26 s | 1.5 s |

To time it, run `stet build test/sites.stet -o tmp/sites` and then `tmp/sites`.

A graph that repeats no pattern takes more time and memory. These are the times of test/scale.stet for five million objects, on four cores. Its memory peaks at 1.0 GB, for the hubs.

| Graph | Links | Building | Refining |
|-|-:|-:|-:|
| 5,000 sites, a tenth of them changed | 20 million | 0.3 s | 0.6 s |
| Twins with random links | 20 million | 0.8 s | 3.4 s |
| One chain | 5 million | 0.1 s | 0.4 s |
| A ring that spells the Fibonacci word, the method's worst case | 5 million | 0.1 s | 2.7 s |
| Two hubs with 2.5 million link names | 10 million | 2.7 s | 1.3 s |

A graph of a dozen objects takes about 4 microseconds in all.

## What's proved
These hold of every call that returns.
- `difference` returns none exactly when the two objects are in one class.

So do these, for a Partition that you make yourself. For the one inside `refine`, they hold provided that its starting array is laid out correctly, which is only tested.
- The array holds each item exactly once, and a class's stretch holds all of its members and nothing else.
- Marking an item marks no other, and changes nobody's class.
- After a split, two items share a class exactly when they did before and both or neither were marked. No marks are left.
- A split's new class is never the larger half, and a split moves no more items to new classes than were marked.

## What's only tested
- That the classes are exactly the interchangeable objects, that a path is always found, that it's a shortest one, and that it leads to the reported kinds, which differ. These are compared with a plain model, for every pair of objects, in generated worlds and in every world of up to three objects, two kinds and two link names. Worlds of thousands of objects are compared with a plain refinement, and the two scripts check their classes and some of their paths.
- The loop that runs a scan's splits. It takes the same proved step for each class as `split` does.
- That a Graph has just the kinds and links that its Builder was given, that `follow` finds the right link, and that an ambiguous link is refused.
- Running times. The large graphs, and five million splits of one item from a huge class, would take hours if a split's work grew with its class or the larger half were followed up.

Indexes and arithmetic that aren't proved safe are checked at run time.
