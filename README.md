# refinery

A Stet package that finds which of millions of objects are really interchangeable. An object has a kind and named links to other objects, possibly in cycles. Two objects share a class exactly when every sequence of link names leads to matching kinds, or is missing from both. For any other two, the package gives a shortest link path that tells them apart. Objects may also have [groups](#groups), whose members have no order.

## Using it
Add it to your project with `stet add DIR acme/refinery`, where DIR is this folder and `acme` is a scope of your choice.

```stet
import acme/refinery { Builder }

fn main() {
  var builder = Builder()
  alder = builder.add("server")
  birch = builder.add("server")
  cedar = builder.add("server")
  builder.link(alder, "backup", builder.add("disk"))
  builder.link(birch, "backup", builder.add("disk"))
  builder.link(cedar, "backup", builder.add("tape"))

  classes = refinery.refine(builder.build())
  Console.print("{classes.are_interchangeable(alder, birch)}")  // true
  if classes.difference(alder, cedar) is some(difference) {
    Console.print("{difference}")  // backup: disk vs tape
  }
}
```

| Call | What it does |
|-|-|
| `builder.add(kind)` | Adds an object and returns its number, counting from 0. |
| `builder.link(from, name, to)` | Links two objects that have been added. |
| `builder.build()` | Returns the Graph. It fails with `AmbiguousLink` if one name leads from an object to two others. |
| `refine(graph)` | Returns the Classes, in O(n + m log n) time for n objects and m links. |
| `classes.count()`, `.members(class)` | List the classes, which are numbered from 0. |
| `classes.class_of(object)`, `.are_interchangeable(a, b)` | Answer in constant time. |
| `classes.difference(a, b)` | Returns a `path`, and the `left_kind` and `right_kind` that it leads to, where none means missing. It returns none for interchangeable objects. |
| `classes.graph.kind(object)`, `.follow(object, name)`, `.kind_at(object, path)` | Read the graph. |

A graph holds up to 2^32 - 1 objects, and as many links and different kinds together. After that, `add` and `link` fail with `Full` and change nothing. Passing the number of an object or a class that doesn't exist is a panic.

demo/main.stet is a longer example, with cycles and a missing link. Build and run it with `stet run demo/main.stet`.

The partition can also be used alone, for a refinement of your own:

```stet
import acme/refinery/partition { Partition }

fn main() {
  var classes = Partition(5)
  classes.mark(1)
  classes.mark(3)
  classes.split((kept, made) => Console.print("{made} was cut from {kept}"))  // 1 was cut from 0
  Console.print("{classes.members(1)}")  // [1, 3]
}
```

## Groups
A site's servers and a pool's disks have no order, so put them in a named *group*. For that, import `refinery/grouped` in place of `refinery`.

```stet
import acme/refinery/grouped { Builder }

fn main() {
  var builder = Builder()
  alder = builder.add("pool")
  birch = builder.add("pool")
  cedar = builder.add("pool")
  for kind in ["ssd", "tape"] { builder.put(alder, "disks", builder.add(kind)) }
  for kind in ["tape", "ssd"] { builder.put(birch, "disks", builder.add(kind)) }
  for kind in ["ssd", "ssd"] { builder.put(cedar, "disks", builder.add(kind)) }

  classes = grouped.refine(builder.build())
  Console.print("{classes.are_interchangeable(alder, birch)}")  // true
  if classes.difference(alder, cedar) is some(difference) {
    Console.print("{difference}")  // disks (#4 vs #7): tape vs ssd
    for step in difference.path {
      if step is :group(name, some(member), _) { Console.print("see {member} in {name}") }
    }
  }
}
```

Two objects are *alike to depth 0* if their kinds match. They're *alike to depth k + 1* if their kinds match, each link name is missing from both or leads to objects alike to depth k, and for each group name their members can be paired off one to one, each pair alike to depth k. So two disks aren't three. Objects share a class exactly when they're alike to every depth.

The module has all the calls above, with these additions and changes.

| Call | What it does |
|-|-|
| `builder.put(owner, name, member)` | Puts any object into a group of any object, in any order, cycles included. Twice is the same as once, but each call counts toward `Full` as a link does. |
| `builder.build()` | Also fails with `NameClash` if an object uses one name for both a link and a group. It reports the lowest object that has either fault. |
| `graph.members(owner, name)` | Lists a group's members in rising order. An empty group is the same as none. `follow` and `kind_at` never enter a group. |
| `graph.has_groups()` | Says whether any group has a member. If none has, the answers and the speed are those of `refinery`. |
| `classes.difference(a, b)` | Its `path` is a list of steps. Each is `:link(name)`, or `:group(name, left, right)` with a member of each side. It takes time for the members of the groups that it enters, and not for the rest of the graph. |

Two objects that first differ at depth k get a path of k steps, each of which leads to a pair that first differs one depth lower. It only names a member that's *left over*: at a step from objects that first differ at depth d, its own group has more members alike to it to depth d - 1 than the other side's has. In the last step, a side with the smaller group names none, as in `disks (none vs #4): (missing) vs tape`.

A step never names an object that both of its groups hold. So a site with the resolvers #2 and #3 differs from one with #2, #3 and #4 at `resolvers (none vs #4): (missing) vs dns`. If there's a choice among its own left-over members, the left side names its lowest. The right side then names its lowest that first differs from that one at depth d - 1, or just its lowest if the left names none.

A link never matches a group, even one of the same name with one member. So a missing link may be there as a group of that name, or the reverse: a server with a link `disk` and one with a group `disk` may differ at `disk: ssd vs (missing)`.

Groups have their own module so that programs which use `refinery` need no edits. A new field in its `Difference`, or a new failure of its `build`, would break any that name them all.

## Printed names
Names are compared byte for byte, and a difference's fields hold them just as they were given. When it's printed, a kind, a link name or a group name is put in quotes if it could be misread, as it could with a stray space or a *hidden character*. These are hidden:
- control characters, and U+10FE80 to U+10FEFF, which Stet uses for a file name's stray bytes
- those that Unicode calls default ignorable, such as a byte-order mark, a zero-width space or a soft hyphen
- all white space except the ordinary space
- the separate accents, U+0300 to U+036F

Inside the quotes, each of those is escaped by its number, and a quote or a backslash gets a backslash before it. So you see `ssd vs "\u{feff}ssd"`, or `café vs "cafe\u{301}"`.

The message of an `AmbiguousLink` or a `NameClash` always quotes its name, with the same escapes, as in `object 0 has links named "disk\u{d}" to different objects`. The failure's `name` is as it was given.

Other characters are printed as they are, so two different names can still look alike, as with a Latin and a Cyrillic `a`.

## How it works
- partition.stet keeps each class in one stretch of a permutation array. A mark swaps an item to the front of its stretch, and a split cuts there and makes the smaller half a new class.
- src/layouts.stet and src/packing.stet store the graph, so that objects which repeat a pattern share their links and take four bytes each.
- src/hopcroft.stet follows up each new class to find more splits. It goes in rounds, so nearer differences are found first.
  - src/start.stet makes the splits by kind and by one link. Objects that look the same that far are marked and counted as one item.
  - src/scanner.stet finds the next rounds' marks by reading all the links in order, on all cores.
  - src/follower.stet takes over after a dozen rounds, or if a scan needs too many marks. It indexes the links, and follows them back from each new class.
- src/history.stet keeps each split's parent class and path, and src/difference.stet spells that out when it's asked for. The follower's splits only keep a path's first link, and the rest is found by walking the graph.
- src/groups.stet keeps the memberships in one sorted list, beside a graph of the links.
  - src/counter.stet refines a graph that has any. It follows links and memberships back from each new class, and parts objects by how many members they have there. It runs on one core.
  - src/steps.stet finds a path. The history says which link or group to enter, and which class each member had at each depth.
- src/quoting.stet escapes a name, for a difference or a failure.

`link`, `build` and `refine` use several cores on a large graph, except inside a server's request or a `tasks.isolated` call, where Stet gives them one. The answers are the same on any number of them.

## Speed
test/sites.stet adds 10 million objects and 35 million links in 10,000 sites, refines them, lists the 4 million classes and asks for a million paths. These are its best times on a shared Xeon server, where a busy spell can double them. Its memory peaks at 250 MB.

| Cores | Building | Refining | Listing | Paths | In all |
|-|-:|-:|-:|-:|-:|
| Four | 0.40 s | 0.29 s | 0.03 s | 0.24 s | 0.96 s |
| One | 0.60 s | 0.61 s | 0.03 s | 0.26 s | 1.5 s |

To time it, run `stet build test/sites.stet -o tmp/sites` and then `tmp/sites`.

A graph that repeats no pattern takes more time and memory. These are the times of test/scale.stet for five million objects, on four cores. Its memory peaks at 1.0 GB, for the hubs.

| Graph | Links | Building | Refining |
|-|-:|-:|-:|
| 5,000 sites, a tenth of them changed | 20 million | 0.3 s | 0.6 s |
| Twins with random links | 20 million | 0.8 s | 3.4 s |
| One chain | 5 million | 0.1 s | 0.4 s |
| A ring that spells the Fibonacci word, the method's worst case | 5 million | 0.1 s | 2.7 s |
| Two hubs with 2.5 million link names | 10 million | 2.7 s | 1.3 s |

These are the times of test/groups.stet, on a day when that server took about twice as long as above. Its memory peaks at 650 MB.

| Graph with groups | Objects | Links and memberships | Building | Refining |
|-|-:|-:|-:|-:|
| 10,000 shuffled copies of a site | 9 million | 10 million | 1.0 s | 2.0 s |
| Two pools of disks | 4 million | 4 million | 0.4 s | 0.3 s |
| Two pools that share their disks | 2 million | 4 million | 0.4 s | 0.2 s |
| One member, put in 40 million times | 2 | 40 million | 0.5 s | 0 s |
| One chain of groups | 1 million | 1 million | 0.03 s | 0.15 s |
| Twins with random members | 3 million | 12 million | 0.9 s | 4.3 s |

A graph with any group does without the shortcuts for repeated patterns. Adding one to the graph of test/sites.stet took its refining from 0.7 s to 8 s that day, and its memory to 1.4 GB.

A graph of a dozen objects takes about 4 microseconds in all.

## What's proved
These hold for every graph, whenever a call returns. Except where it says so, it isn't proved that a call does return, or how long it takes.

**The graph,** in `refinery`
- A Graph has just the kinds and the links that its Builder was given, in whatever order they came, and `kind`, `follow` and `kind_at` read those.
- `build` fails exactly when some name leads from an object to two others, and it reports such an object and name.
- `add` and `link` fail exactly when the Builder is at its limit of 2^32 - 1, and then change nothing.

**The classes and the paths,** in `refinery`
- If two objects share a class, every sequence of link names leads them to matching kinds, or is missing from both.
- For any two that don't, `difference` returns a path, which really leads to the two kinds that it reports, and those differ. So interchangeable objects are never in different classes. That the path is a shortest one is only tested.
- `are_interchangeable` is true exactly when `difference` returns none.
- `difference` always ends, and never panics on objects that exist.
- Each object is listed once, in the class that `class_of` gives. No class is empty or lists anything else.

**The graph and its lists of classes,** in `refinery/grouped`
- A Graph has just the kinds, the links and the members that its Builder was given. `members` lists a group's members once each, in rising order, and `follow` reads only links.
- `has_groups` is true exactly when some group has a member.
- `build` fails exactly when a name leads two ways or is used for both a link and a group of one object, and it reports such an object and name.
- `add`, `link` and `put` fail exactly when the Builder is at its limit, which counts each `put` as a link, and then change nothing. The limit is 2^32 - 1, as it is in `refinery`.
- Each object is listed once, in the class that `class_of` gives.
- `are_interchangeable` is true exactly when `difference` returns none.

**Which objects are alike, and the paths,** in `refinery/grouped`

These are proved for a graph in which some group has a member. For any other graph, this module's classes and paths are only tested.
- Two objects share a class exactly when they're alike to every depth. The proof takes "can be paired off" to mean that, for any object, the two groups have equally many members alike to it.
- Two objects that first differ at depth k get a path of k steps. Each step leads one depth lower, and the path ends at the two different kinds that it reports.
- A step only names a member that's left over, and never one that both of its groups hold. It names the lowest that the rules under [Groups](#groups) allow.
- A side names none exactly when its group is the smaller.

That each step has a member or a link to name isn't proved. It's checked on every call, and `difference` would panic rather than give a wrong path.

**What's printed,** in both modules
- The text of a Difference, a Step or a failure never holds a raw [hidden character](#printed-names), whatever the names are. That just the listed characters count as hidden is only tested, on every Unicode character.

**Every Partition,** whether it's yours or the one inside `refine`
- The array holds each item exactly once, and a class's stretch holds all of its members and nothing else.
- Marking an item marks no other, and changes nobody's class.
- After a split, two items share a class exactly when they did before and both or neither were marked. No marks are left, and no item has left the stretch that its class had.
- A split's new class is never the larger half, and a split moves no more items to new classes than were marked.

The claims that say this are on the `pub` functions and types of refinery.stet, grouped.stet, src/objects.stet, src/groups.stet and partition.stet, and on each type's `text`. The other claims are about the [inner workings](#how-it-works), and src/proofs/ has their terms and lemmas. They include these three, which don't amount to a bound on the time or the memory of `refine`:
- The follower's rounds come to an end, and each takes up just the classes that the round before it made.
- No part of a scan holds more marks than the budget that it was given. The size of that budget isn't proved.
- A Builder can't run out of numbers for its layouts before it's `Full`.

In outline, each cut is added to an *account* that only the proofs keep, which has to show that the cut is true. Each round leaves nothing that an earlier class could split, so the last one leaves nothing at all. With groups, the classes after round k are exact for depth k. `stet doc FILE --code` prints a file without its proofs.

Proving it all takes about three minutes on four shared cores, and groups account for a quarter of that. A project that uses the package proves some of these claims again, which takes about as long the first time.

## What's only tested
- That `add`, `link`, `build` and `refine` do return. Their indexes and arithmetic are checked at run time where they aren't proved safe, so a bug there would be a panic.
- That a path from `refinery` is a shortest one. This, and all that's proved of the classes, is compared with a plain model for every pair of objects, in generated worlds and in every world of up to three objects, two kinds and two link names. Worlds of up to 80,000 objects, some with 40 links, are compared with a plain refinement. test/sites.stet and test/scale.stet check their classes and some of their paths.
- That `put`, and the other calls of `refinery/grouped`, do return. That includes its `difference`, which relies on the history to name the right link or group. Its classes and every step of its paths are compared with a plain model, for every pair of objects in generated worlds and in every world of up to three objects, two kinds, a link name and a group name, and for sampled pairs in worlds of thousands. The model is compared with pairing members off one by one.
- That `refinery/grouped` gives a graph without groups the same classes and paths as `refinery`. It passes such a graph to the same code.
- Running times. The proved bound on a split counts the items that it moves, and not its steps. A test checks that an object is only followed up again once its class has halved, and test/growth.stet fails if the time for each object grows with their number. test/groups.stet runs millions of memberships, and asks for paths through groups that share two million members, and beside huge groups that they don't enter.
- That memory is in proportion to the objects, links and memberships. test/memory.stet allows 200 bytes for each, in graphs that range from one link for each object to nearly all the links on two.
- That a Partition's `split` calls its closure once for each cut, with the right two classes.
- That the same calls give the same class numbers, order and paths on any number of cores, by test/cores.sh.
- That `build` reports the lowest object at fault, and the wording, quotes and escapes of a Difference and the failures, including that no two Differences are printed as the same text.

No test builds a graph of 2^32 objects, links or memberships. They reach `Full` by lowering the limit.
