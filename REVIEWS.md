# Reviews

## 2027-01-08, at d156f2a
**No bug found.**

### What was tried
All of it ran through a separate project that had added the package with `stet add`, apart from the timing of test/sites.stet.
- **Against a new model,** written from the spec and the tickets: 1,488 graphs of up to 20,000 objects, about half with groups and half large enough to be scanned. They were interwoven copies of a site with a few changes, given in four orders, with repeats. Every class matched. So did the answers for 310,000 pairs, in each path's length, steps, members and kinds. Without groups, the two modules gave identical answers. Another 218 graphs had ambiguous links or clashes, and each reported its lowest fault.
- **Thirteen large shapes,** each with links and with groups, of up to 3 million objects or 4 million links. They included a kind or a name for every object, long chains under hubs, a grid, a tree, a de Bruijn graph, a complete graph and paths of a million steps. Building, refining and paths each took under 1.5 s.
- **A Partition alone:** 3,000 random runs of marks and splits, with the closure's arguments checked. A million splits of one mark took 20 ms, in a class of 2 million items or of 20 million.
- **Edges:** empty graphs, a group that holds its owner, empty and odd names, the ticket's first three cases, the README's three examples, a development build and a release.

### For the owner to decide
These are as README.md or NOTES.md says, but could hurt a user.
1. **One group slows the whole graph.** Adding a single membership to the graph of test/sites.stet took refining from 0.6 s to 6.4 s, its paths from 0.4 s to 1.8 s, and memory from 245 MB to 1.4 GB.
2. **A character that can't be seen is printed as it is.** Take the kind `ssd`, and `ssd` with a byte-order mark, a zero-width space or a no-break space after it, as text from a file or a spreadsheet may have. They're rightly in different classes, but the difference looks like `ssd vs ssd`. The two Unicode spellings of `café` do the same. An ordinary trailing space is shown, as `ssd vs "ssd "`.
3. **A link and a group of one name can look like a missing disk.** Server 0 has a link `disk` to an ssd, and server 1 has a group `disk` of that same ssd. They differ at `disk: ssd vs (missing)`, with no hint of the group. The ticket on groups allows this.

The open question in NOTES.md was tried too. A pool with ssd #2 and tape #3, against one with ssd #4, gives `disks (#3 vs none): tape vs (missing)`. That's the useful answer, though #2 is lower.

### What's called proved
Two slips were made in a scratch copy, and `stet prove` passed with each. Neither is in the committed code.
- `has_groups` says no for a graph with just one membership. The claims about classes and paths with groups only apply when it says yes, and none says what it returns. The tests do catch this slip.
- The Builder of `refinery/grouped` starts with a limit of 0, so it refuses everything. No claim says what its limit is.
