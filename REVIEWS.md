# Reviews

## 2027-01-08, at d156f2a
**No bug found.**

### What was tried
All of it ran through a separate project that had added the package with `stet add`, apart from the timing of test/sites.stet.
- **Against a new model,** written from the spec and the tickets: 1,488 graphs of up to 20,000 objects, about half with groups and half large enough to be scanned. They were interwoven copies of a site with a few changes, given in four orders, with repeats. Every class matched. So did the answers for 310,000 pairs, in each path's length, steps, members and kinds. Without groups, the two modules gave identical answers. Another 218 graphs had ambiguous links or clashes, and each reported its lowest fault.
- **Thirteen large shapes,** each with links and with groups, of up to 3 million objects or 4 million links. They included a kind or a name for every object, long chains under hubs, a grid, a tree, a de Bruijn graph, a complete graph and paths of a million steps. Building, refining and paths each took under 1.5 s.
- **A Partition alone:** 3,000 random runs of marks and splits, with the closure's arguments checked. A million splits of one mark took 20 ms, in a class of 2 million items or of 20 million.
- **Edges:** empty graphs, a group that holds its owner, empty and odd names, the ticket's first three cases, the README's three examples, a development build and a release.

### For the owner to decide
These are as README.md or NOTES.md says, but could hurt a user.
1. **One group slows the whole graph.** Adding a single membership to the graph of test/sites.stet took refining from 0.6 s to 6.4 s, its paths from 0.4 s to 1.8 s, and memory from 245 MB to 1.4 GB.
2. **A character that can't be seen is printed as it is.** Take the kind `ssd`, and `ssd` with a byte-order mark, a zero-width space or a no-break space after it, as text from a file or a spreadsheet may have. They're rightly in different classes, but the difference looks like `ssd vs ssd`. The two Unicode spellings of `café` do the same. An ordinary trailing space is shown, as `ssd vs "ssd "`.
3. **A link and a group of one name can look like a missing disk.** Server 0 has a link `disk` to an ssd, and server 1 has a group `disk` of that same ssd. They differ at `disk: ssd vs (missing)`, with no hint of the group. The ticket on groups allows this.

The open question in NOTES.md was tried too. A pool with ssd #2 and tape #3, against one with ssd #4, gives `disks (#3 vs none): tape vs (missing)`. That's the useful answer, though #2 is lower.

### What's called proved
Two slips were made in a scratch copy, and `stet prove` passed with each. Neither is in the committed code.
- `has_groups` says no for a graph with just one membership. The claims about classes and paths with groups only apply when it says yes, and none says what it returns. The tests do catch this slip.
- The Builder of `refinery/grouped` starts with a limit of 0, so it refuses everything. No claim says what its limit is.

## 2027-01-08, at 2bd5a82
**No bug found.** This review looked where the one above didn't. The code is the same.

### What was tried
All of it ran from a separate project that had added the package.
- **The real limits,** which README.md says no test reaches. Each module took 2^32 - 1 links and kinds together, counting memberships in `refinery/grouped`, and then failed with `Full`. That took about a minute and under 350 MB. The graph without groups was then refined, with the right classes and paths. A Builder of `refinery` also took 2^32 - 1 objects, in 16 GB, and the links between its first and last read back correctly. Those other two graphs were built but not refined.
- **Shortest paths in larger graphs,** against a new model: 703 graphs of up to half a million objects, and 37 million pairs, with paths of up to 149 steps. Every count of classes and every length matched. The graphs had from one change to a third as many as their objects, and half used long names that only differ in the middle. Each Builder was also built partway and then given the rest. Another 97 graphs were too deep for the model, and were skipped.
- **The last ticket, against the code from before it** (bd89cd9). The classes were identical, and so were all 5.8 million paths whose groups share no member. Its cases 4 to 6 give the answers that it asks for.
- **Other places to run.** Two graphs of 600,000 objects, one with groups, gave the same classes and paths in `main`, in `tasks.isolated`, six at once on all cores, after a run that a CPU limit had stopped, in a caller's test, in JavaScript and in WebAssembly. A smaller one gave the same answers as a constant at build time. A server's request wasn't tried.
- **Ten more large shapes,** at two sizes each. They included 2,000 links on every object, links given a name at a time in reverse, a group of every size up to 4,000, and a path through 40,000 groups that share members. None grew much faster than its size, and the slowest took under 4 s.
- **Edges.** Every argument that takes an object, an item or a class panics on one that doesn't exist. A Partition's stretch keeps its members through later marks and splits. Each Unicode character, put inside a kind, gave a class and a printed difference of its own, and the control characters were escaped.

### For the owner to decide
The three points above still stand. This one is new, and breaks no written rule.
1. **`AmbiguousLink` and `NameClash` print a name without escapes,** though a Difference escapes it. Link one object to two others by the name `disk` with a carriage return after it, as a line from a Windows file may have. The message, `object 0 has links named "disk" to different objects`, has the raw carriage return before its closing quote, so a terminal writes over the object's number and the name. Quotes, newlines and terminal escape codes get through too. The failure's own fields are there for a caller to print.

The open question in NOTES.md was tried with the two objects swapped. Site 0 has the web server #2 and the database #3, both on ssd, and site 1 has the database #4 and the web server #5, both on tape. One way round, the path begins `servers (#2 vs #5)`, and the other way `servers (#4 vs #3)`. Both are true differences, and are as NOTES.md says.
