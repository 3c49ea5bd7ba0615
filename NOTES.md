# Notes

## Open questions about the spec
None.

## Rules that must always hold
Two objects are *alike to depth 0* if their kinds match. They're *alike to depth k + 1* if their kinds match, each link name is missing from both or leads to objects alike to depth k, and for each group name their members can be paired off one to one, each pair alike to depth k.

1. Objects in one class are alike to every depth. Without groups, that means that every sequence of link names leads to matching kinds, or is missing from both.
2. Objects that are alike to every depth are never put in different classes, whatever order their members were added or put in.
3. Any two objects in different classes get a path, and following it really shows a difference. If they first differ at depth k, it has k steps, and each leads to a pair that first differs one depth lower.
4. A path only names a member that's *left over*: at a step from objects that first differ at depth d, its own group has more members alike to it to depth d - 1 than the other side's has. Only the last step may name no member, and only for the side with the smaller group.
5. No object is lost or listed twice: each is in one class, and each class is one stretch of one array.
6. A split costs work in proportion to the marked members, however large their class is.
7. Refining takes no longer than following up the smaller half of each split would, apart from a fixed number of passes over all the links. So millions of objects take seconds, whatever shape their links and groups have.
8. A path may take time for the members of the groups that it enters, but not for the rest of the graph.
9. A Graph has just the kinds, the links and the members that its Builder was given.
10. Memory is in proportion to the objects, links and memberships, however many of them one object has.
11. Programs that use no groups work without edits, and a graph without groups gets the same answers from either module. Groups stay in `refinery/grouped`, and the two modules won't be joined.
12. A step never names a member that both of its groups hold, wherever it comes in a path. That means the very same object, in the two groups that the step compares. Being in some other group doesn't count.
13. No printed difference or failure holds a raw *hidden character*: a control character, one that Unicode calls default ignorable, white space other than the ordinary space, or a separate accent from U+0300 to U+036F.
14. A Builder's limit is 2^32 - 1, with groups or without.
15. A graph says that it has groups exactly when some group has a member.

## Other rules
- Giving the very same link or member twice is the same as giving it once, except that both count toward `Full`.
- If several objects have an ambiguous link, or use one name for both a link and a group, `build` reports the lowest. If that object has both faults, it reports the ambiguous link.
- A link and a group of one name, on different objects, have nothing to do with each other.
- Kinds and the names of links and groups are compared byte for byte, and may be empty.
- A printed Difference puts a name in quotes, with escapes, if it could be misread: if it's empty, or has a stray space, a quote, a hidden character, a word that ends in `:`, or one of the words `->`, `vs` and `(missing)`.
- Of the members that rules 3, 4 and 12 allow, a step names the left side's lowest, and then the right side's lowest that can go with it. So a pool with ssd #2 and tape #3, against one with ssd #4, names #3 and not #2, and swapping two objects may name another pair.
- The same calls always give the same class numbers, order of members and paths. The numbers, the order, and which of several equally right links or groups a path enters, may change with a new version.
