# refinery

A Stet package that finds which of millions of objects are really interchangeable. An object has a kind and named links to other objects, possibly in cycles. Two objects share a class exactly when every sequence of link names leads to matching kinds, or is missing from both. For any other two, the package gives a shortest link path that tells them apart.

## Using it
Add it to your project with `stet add DIR acme/refinery`, where DIR is this folder and `acme` is a scope of your choice.

```stet
import acme/refinery { Builder }

fn main() {
  var builder = Builder()
  alder = builder.add("server")
  birch = builder.add("server")
  cedar = builder.add("server")
  builder.link(alder, "backup", builder.add("disk"))
  builder.link(birch, "backup", builder.add("disk"))
  builder.link(cedar, "backup", builder.add("tape"))

  classes = refinery.refine(builder.build())
  Console.print("{classes.are_interchangeable(alder, birch)}")  // true
  if classes.difference(alder, cedar) is some(difference) {
    Console.print("{difference}")  // backup: disk vs tape
  }
}
```

| Call | What it does |
|-|-|
| `builder.add(kind)` | Adds an object and returns its number, counting from 0. |
| `builder.link(from, name, to)` | Links two objects that have been added. |
| `builder.build()` | Returns the Graph. It fails with `AmbiguousLink` if one name leads from an object to two others. |
| `refine(graph)` | Returns the Classes, in O(n + m log n) time for n objects and m links. |
| `classes.count()`, `.members(class)` | List the classes, which are numbered from 0. |
| `classes.class_of(object)`, `.are_interchangeable(a, b)` | Answer in constant time. |
| `classes.difference(a, b)` | Returns a `path`, and the `left_kind` and `right_kind` that it leads to, where none means missing. It returns none for interchangeable objects. |
| `classes.graph.kind(object)`, `.follow(object, name)`, `.kind_at(object, path)` | Read the graph. |

A graph holds up to 2^32 - 1 objects, and as many links and different kinds together. After that, `add` and `link` fail with `Full` and change nothing. Passing the number of an object or a class that doesn't exist is a panic.

demo/main.stet is a longer example, with cycles and a missing link. Build and run it with `stet run demo/main.stet`.

The partition can also be used alone, for a refinement of your own:

```stet
import acme/refinery/partition { Partition }

fn main() {
  var groups = Partition(5)
  groups.mark(1)
  groups.mark(3)
  groups.split((kept, made) => Console.print("{made} was cut from {kept}"))  // 1 was cut from 0
  Console.print("{groups.members(1)}")  // [1, 3]
}
```

## How it works
- partition.stet keeps each class in one stretch of a permutation array. A mark swaps an item to the front of its stretch, and a split cuts there and makes the smaller half a new class.
- src/layouts.stet and src/packing.stet store the graph, so that objects which repeat a pattern share their links and take four bytes each.
- src/hopcroft.stet follows up each new class to find more splits. It goes in rounds, so nearer differences are found first.
  - src/start.stet makes the splits by kind and by one link. Objects that look the same that far are marked and counted as one item.
  - src/scanner.stet finds the next rounds' marks by reading all the links in order, on all cores.
  - src/follower.stet takes over after a dozen rounds, or if a scan needs too many marks. It indexes the links, and follows them back from each new class.
- src/history.stet keeps each split's parent class and path, and src/difference.stet spells that out when it's asked for. The follower's splits only keep a path's first link, and the rest is found by walking the graph.

`link`, `build` and `refine` use several cores on a large graph, except inside a server's request or a `tasks.isolated` call, where Stet gives them one. The answers are the same on any number of them.

## Speed
test/sites.stet adds 10 million objects and 35 million links in 10,000 sites, refines them, lists the 4 million classes and asks for a million paths. These are its best times on a shared Xeon server, where a busy spell can double them. Its memory peaks at 250 MB.

| Cores | Building | Refining | Listing | Paths | In all |
|-|-:|-:|-:|-:|-:|
| Four | 0.40 s | 0.29 s | 0.03 s | 0.24 s | 0.96 s |
| One | 0.60 s | 0.61 s | 0.03 s | 0.26 s | 1.5 s |

To time it, run `stet build test/sites.stet -o tmp/sites` and then `tmp/sites`.

A graph that repeats no pattern takes more time and memory. These are the times of test/scale.stet for five million objects, on four cores. Its memory peaks at 1.0 GB, for the hubs.

| Graph | Links | Building | Refining |
|-|-:|-:|-:|
| 5,000 sites, a tenth of them changed | 20 million | 0.3 s | 0.6 s |
| Twins with random links | 20 million | 0.8 s | 3.4 s |
| One chain | 5 million | 0.1 s | 0.4 s |
| A ring that spells the Fibonacci word, the method's worst case | 5 million | 0.1 s | 2.7 s |
| Two hubs with 2.5 million link names | 10 million | 2.7 s | 1.3 s |

A graph of a dozen objects takes about 4 microseconds in all.

## What's proved
These hold for every graph, of every call that returns. None of them rests on testing an answer at run time.

**The graph**
- A Graph has just the kinds and the links that its Builder was given, in whatever order they came, and `kind`, `follow` and `kind_at` read those.
- `build` fails exactly when some name leads from an object to two others, and it reports such an object and name.
- `add` and `link` fail exactly when the Builder is at its limit, and then change nothing. The layouts' numbers can't run out before that.

**The classes and the paths**
- If two objects share a class, every sequence of link names leads them to matching kinds, or is missing from both.
- For any two that don't, `difference` returns a path, which really leads to the two kinds that it reports, and those differ. So interchangeable objects are never in different classes.
- `are_interchangeable` is true exactly when `difference` returns none.
- `difference` always ends, and never panics on objects that exist.
- Each object is listed once, in the class that `class_of` gives. No class is empty or lists anything else.
- The follower's rounds come to an end, and each lists for following up just the classes that the round before it made.
- No share of a scan holds more marks than the budget that it was given.

**Every Partition,** whether it's yours or the one inside `refine`
- The array holds each item exactly once, and a class's stretch holds all of its members and nothing else.
- Marking an item marks no other, and changes nobody's class.
- After a split, two items share a class exactly when they did before and both or neither were marked. No marks are left, and no item has left the stretch that its class had.
- A split's new class is never the larger half, and a split moves no more items to new classes than were marked.

The claims that say this are on the `pub` functions and types of refinery.stet, src/objects.stet and partition.stet, apart from those on the follower's rounds and a scan's budget. The other claims are steps toward them, and src/proofs/ has their terms and lemmas. In outline, each cut is added to an *account* that only the proofs keep, which has to show that the cut is true. Each round leaves nothing that an earlier class could split, so the last one leaves nothing at all. `stet doc FILE --code` prints a file without its proofs.

Proving it all takes about 70 s on four cores. A project that uses the package proves some of these claims again, which takes about as long the first time.

## What's only tested
- That `add`, `link`, `build` and `refine` do return. Their indexes and arithmetic are checked at run time where they aren't proved safe, so a bug there would be a panic.
- That a path is a shortest one. This, and all that's proved of the classes, is compared with a plain model for every pair of objects, in generated worlds and in every world of up to three objects, two kinds and two link names. Worlds of up to 80,000 objects, some with 40 links, are compared with a plain refinement. test/sites.stet and test/scale.stet check their classes and some of their paths.
- Running times. The proved bound on a split counts the items that it moves, and not its steps. A test checks that an object is only followed up again once its class has halved, and test/growth.stet fails if the time for each object grows with their number.
- That memory is in proportion to the objects and links. test/memory.stet allows 200 bytes for each, in graphs that range from one link for each object to nearly all the links on two.
- That a Partition's `split` calls its closure once for each cut, with the right two classes.
- That the same calls give the same class numbers, order and paths on any number of cores, by test/cores.sh.
- That `build` reports the lowest ambiguous object, and how a Difference and the failures are printed, including that no two Differences are printed as the same text.

No test builds a graph of 2^32 objects or links. They reach `Full` by lowering the limit.
