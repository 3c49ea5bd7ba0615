# refinery

This Stet package finds which of millions of objects are really interchangeable, such as the configuration objects of many client sites. An object has a kind and named links to other objects, possibly in cycles. Two objects share a *class* exactly when every sequence of link names leads to matching kinds, or is missing from both. For any other two, the package gives a shortest path that tells them apart.

## Finding the classes
Add the package to your project with `stet add DIR acme/refinery`, where DIR is this folder and `acme` is a scope of your choice. Save this as src/main.stet, and run it with `stet run src/main.stet`. The comments show what it prints.

```stet
import acme/refinery { Builder }

fn main() {
  var builder = Builder()
  alder = builder.add("server")
  birch = builder.add("server")
  cedar = builder.add("server")
  builder.link(alder, "backup", builder.add("disk"))
  builder.link(birch, "backup", builder.add("disk"))
  builder.link(cedar, "backup", builder.add("tape"))

  classes = refinery.refine(builder.build())
  Console.print("{classes.are_interchangeable(alder, birch)}")  // true
  if classes.difference(alder, cedar) is some(difference) {
    Console.print("{difference}")  // backup: disk vs tape
  }
}
```

For a longer example, with cycles and a missing link, run `stet run demo/main.stet` in this folder.

| Call | What it does |
|-|-|
| `builder.add(kind)` | Adds an object and returns its number, counting from 0. |
| `builder.link(from, name, to)` | Links two objects that have been added, in any order. |
| `builder.build()` | Returns the Graph. It fails with `AmbiguousLink` if one name leads from an object to two others, and reports the lowest such object. |
| `builder.object_count()`, `graph.object_count()` | Count the objects. |
| `graph.kind(object)`, `.follow(object, name)`, `.kind_at(object, path)` | Read the graph, which is `classes.graph` once it's refined. |
| `refine(graph)` | Returns the Classes, in O(n + m log n) time for n objects and m links. |
| `classes.count()`, `.members(class)` | List the classes, which are numbered from 0. |
| `classes.class_of(object)`, `.are_interchangeable(a, b)` | Answer in constant time. |
| `classes.difference(a, b)` | Returns a `path`, and the `left_kind` and `right_kind` that it leads to, where none means missing. It returns none for interchangeable objects. |

A graph holds up to 2^32 - 1 objects, and as many links and different kinds together. After that, `add` and `link` fail with `Full` and change nothing. Passing the number of an object or a class that doesn't exist is a panic.

## Groups
A pool's disks have no order, so put them in a named *group*. For that, import `refinery/grouped` in place of `refinery`.

```stet
import acme/refinery/grouped { Builder }

fn main() {
  var builder = Builder()
  alder = builder.add("pool")
  birch = builder.add("pool")
  cedar = builder.add("pool")
  for kind in ["ssd", "tape"] { builder.put(alder, "disks", builder.add(kind)) }
  for kind in ["tape", "ssd"] { builder.put(birch, "disks", builder.add(kind)) }
  for kind in ["ssd", "ssd"] { builder.put(cedar, "disks", builder.add(kind)) }

  classes = grouped.refine(builder.build())
  Console.print("{classes.are_interchangeable(alder, birch)}")  // true
  if classes.difference(alder, cedar) is some(difference) {
    Console.print("{difference}")  // disks (#4 vs #7): tape vs ssd
  }
}
```

Objects now share a class exactly when they're alike to every depth. They're *alike to depth 0* if their kinds match. They're *alike to depth k + 1* if their kinds match, each link name is missing from both or leads to objects alike to depth k, and for each group name their members can be paired off one to one, each pair alike to depth k. So two disks aren't three.

The module has all the calls above, with these additions and changes.

| Call | What it does |
|-|-|
| `builder.put(owner, name, member)` | Puts any object into a group of any object, in any order, cycles included. Twice is the same as once, but each call counts toward `Full` as a link does. |
| `builder.build()` | Also fails with `NameClash` if an object uses one name for both a link and a group. It reports the lowest object that has either fault. |
| `graph.members(owner, name)` | Lists a group's members in rising order. An empty group is the same as none. `follow` and `kind_at` never enter a group. |
| `graph.has_groups()` | Says whether any group has a member. If none has, the answers and the speed are those of `refinery`. |
| `classes.difference(a, b)` | Returns a `path` of steps, each `:link(name)` or `:group(name, left, right)` with a member of each side. It takes time for the members of the groups that it enters, and not for the rest of the graph. |

Two objects that first differ at depth k get a path of k steps, each of which leads to a pair that first differs one depth lower. A step from objects that first differ at depth d follows these rules.
- It only names a member that's *left over*, which means that its own group has more members alike to it to depth d - 1 than the other side's has.
- It never names an object that both groups hold.
- A side with the smaller group names none, which only happens in the last step. So a site with the resolvers #2 and #3 differs from one with #2, #3 and #4 at `resolvers (none vs #4): (missing) vs dns`.
- The left side names its lowest member that these rules allow. The right side then names its lowest that first differs from that one at depth d - 1, or just its lowest if the left names none. So swapping the two objects may name another pair.

A link never matches a group, even one of the same name with one member. So a server with a link `disk` and one with a group `disk` may differ at `disk: ssd vs (missing)`.

## Printed names
Kinds and names are compared byte for byte, and the fields of a difference or a failure hold them just as they were given. A printed difference puts one in quotes if it could be misread, as it could with a stray space or a *hidden character*. The message of an `AmbiguousLink` or a `NameClash` always quotes its name. These characters are hidden:
- control characters, and U+10FE80 to U+10FEFF, which Stet uses for a file name's stray bytes
- those that Unicode calls default ignorable, such as a byte-order mark, a zero-width space or a soft hyphen
- all white space except the ordinary space
- the separate accents, U+0300 to U+036F

Inside the quotes, each of those is escaped by its number, as in `café vs "cafe\u{301}"`, and a quote or a backslash gets a backslash before it. Other characters are printed as they are, so two different names can still look alike, as with a Latin and a Cyrillic `a`.

## Using the partition alone
A Partition keeps the numbers 0..size in classes, for a refinement of your own. Each class is one stretch of the array `items`.

```stet
import acme/refinery/partition { Partition }

fn main() {
  var classes = Partition(5)
  classes.mark(1)
  classes.mark(3)
  classes.split((kept, made) => Console.print("{made} was cut from {kept}"))  // 1 was cut from 0
  Console.print("{classes.members(1)}")  // [1, 3]
}
```

| Call | What it does |
|-|-|
| `mark(item)` | Marks an item, by swapping it to the front of its class's stretch. |
| `split(on_split)` | Parts the marked members of each class from its others, in time proportional to the marks. The smaller half becomes a new class, and `on_split` is called once for each cut. |
| `class_of(item)`, `class_count()`, `members(class)` | Read the classes. |
| `stretch(class)` | Returns the `start` and `end` of a class in `items`. Those positions go on holding the same items after later splits. |

## What's proved, and what's only tested
A proof here holds for every input, whenever the call returns. It covers both modules unless this says otherwise.

**The graph.** It's proved that a Graph has just the kinds, links and members that its Builder was given, and that the calls which read it answer as described above. `build` fails exactly when an object has one of the faults above, and it reports such an object and name. `add`, `link` and `put` fail exactly at the limit, and then change nothing. That `build` reports the *lowest* object is only tested. No test builds a graph of 2^32 of anything, so the tests reach `Full` by lowering the limit.

**The lists of classes.** It's proved that each object is listed once, in the class that `class_of` gives, and that no class is empty or lists anything else. `are_interchangeable` is true exactly when `difference` returns none.

**The classes and paths of `refinery`.** It's proved that no sequence of link names tells apart two objects of one class, and that the path for any other two really leads to the two different kinds that it reports. That the path is a shortest one is only tested.

**The classes and paths of `refinery/grouped`.** If some group has a member, it's proved that objects share a class exactly when they're alike to every depth, and that a path keeps the rules under [Groups](#groups) and ends at the two different kinds that it reports. The proof takes "can be paired off" to mean that, for any object, the two groups have equally many members alike to it. That each step has a member or a link to name is checked on every call, and `difference` would panic rather than give a wrong path. A graph without groups goes to the code of `refinery`, but its classes and paths here are only tested.

**What's printed.** It's proved that the text of a Difference, a Step or a failure never holds a raw hidden character. Which characters count as hidden is only tested, on every Unicode character. So are the wording, the quotes and the escapes, and that no two Differences are printed alike.

**A Partition.** It's proved that the array holds each item once, that a class's stretch holds just its members, and that a mark affects no other item's mark and nobody's class. After a split, two items share a class exactly when they did before and both or neither were marked. No marks are left, and no item has left the stretch that its class had. A new class is never the larger half, and no more items move to new classes than were marked. The calls of `on_split` are only tested.

**That calls return.** It's proved that the `difference` of `refinery` always ends, and never panics on objects that exist. That any other call returns is only tested. Indexes and arithmetic are checked at run time where they aren't proved safe, so a bug there would be a panic.

**Time and memory.** These are only tested, since the proved bound on a split counts the items that it moves and not its work. Three inner claims don't amount to a bound either: the Follower's rounds end and each takes up just the classes that the last one made, no part of a scan holds more marks than its budget, and a Builder can't run out of numbers for its layouts before it's `Full`. The size of that budget isn't proved. The tests check that an object is only followed up again once its class has halved, that the time for each object doesn't grow with their number, and that memory stays under 200 bytes for each object, link and membership.

**Cores.** That the same calls give the same class numbers, order of members and paths, on any number of cores, is only tested.

The tests also compare the classes and paths with a plain model. They try every pair of objects in all the worlds of up to three objects, two kinds and two names, and in many generated ones, and they sample pairs in worlds of up to 80,000 objects. A project that adds the package proves some of its claims again, which can take a few minutes the first time.

## Speed
`link`, `build` and `refine` use several cores on a large graph, except inside a server's request or a `tasks.isolated` call, where Stet gives them one. A graph that has any group is refined on one core, without the shortcuts for repeated patterns. A graph of a dozen objects takes a few microseconds.

Each time here is the median of seven runs, taken in one sitting on a shared server with four cores. A busy spell can double them.

| Graph | Objects | Links and memberships | Building | Refining |
|-|-:|-:|-:|-:|
| 10,000 sites made from ten templates | 10 million | 35 million | 0.6 s | 0.4 s |
| The same, on one core | 10 million | 35 million | 0.7 s | 0.8 s |
| The same, with one membership added | 10 million | 35 million | 0.5 s | 4.0 s |
| Twins with random links | 5 million | 20 million | 0.6 s | 2.4 s |
| A ring that spells the Fibonacci word, the method's worst case | 5 million | 5 million | 0.1 s | 2.7 s |
| Two hubs with 2.5 million link names | 5 million | 10 million | 1.8 s | 0.9 s |
| 10,000 shuffled copies of a site with groups | 9 million | 10 million | 0.6 s | 1.1 s |
| Twins with random members | 3 million | 12 million | 0.5 s | 2.3 s |

The first graph takes 250 MB, or 1.4 GB with the membership, and a million of its paths take 0.2 s. None of the others takes more than 1.0 GB. To time the first yourself, run `stet build test/sites.stet -o tmp/sites` and then `tmp/sites`. test/scale.stet and test/groups.stet have the other shapes, and more.

## Working on the package
Run `stet prove --thorough` and `stet test --thorough --scripts` to check a change. NOTES.md has the rules to keep, and AGENTS.md says where tests go. Each file begins by saying what it does, and `stet doc FILE --code` prints one without its proofs.

- src/objects.stet and src/groups.stet build the graph, and src/layouts.stet lets objects that repeat a pattern share their links.
- src/hopcroft.stet refines a graph without groups. It follows up each new class in rounds, so nearer differences are found first. src/start.stet makes the first splits, src/scanner.stet runs the next rounds on all cores, and src/follower.stet finishes a graph that needs many. src/difference.stet finds a path from the cuts in src/history.stet.
- src/counter.stet refines a graph with groups, and src/steps.stet finds a path from the cuts in src/lineage.stet. src/refining.stet chooses between the two methods.
- src/printing.stet prints differences and names.

The claims behind [what's proved](#whats-proved-and-whats-only-tested) are on the public functions and types, and on each type's `text`. src/proofs/ has the terms and lemmas for the inner workings. In outline, each cut is added to an *account* that only the proofs keep, which has to show that the cut is true. Each round leaves nothing that an earlier class could split, so the last one leaves nothing at all. With groups, the classes after round k are exact for depth k.
