# Notes

## Open questions about the spec
None.

## Rules that must always hold
README.md defines *alike to a depth*, *left over* and *hidden character*.

1. Two objects share a class exactly when they're alike to every depth, whatever order their members were added or put in. Without groups, that means that every sequence of link names leads to matching kinds, or is missing from both.
2. Any two objects in different classes get a path, and following it really shows a difference. If they first differ at depth k, it has k steps, and each leads to a pair that first differs one depth lower.
3. A step only names a member that's left over, and never the very same object that both of its groups hold. Being in some other group doesn't count. Only the last step may name no member, and only for the side with the smaller group.
4. No object is lost or listed twice: each is in one class, and each class is one stretch of one array.
5. A Graph has just the kinds, the links and the members that its Builder was given, and says that it has groups exactly when some group has a member.
6. A Builder's limit is 2^32 - 1, with groups or without.
7. A split costs work in proportion to the marked members, however large their class is. Refining takes no longer than following up the smaller half of each split would, apart from a fixed number of passes over all the links. So millions of objects take seconds, whatever shape their links and groups have.
8. A path may take time for the members of the groups that it enters, but not for the rest of the graph.
9. Memory is in proportion to the objects, links and memberships, however many of them one object has.
10. Groups stay in `refinery/grouped`, which won't be joined with `refinery`, so a program that uses no groups needs no edits for them. A graph without groups gets the same answers from either module.
11. No printed difference or failure holds a raw hidden character.

## Other rules
- Giving the very same link twice is the same as giving it once, except that both count toward `Full`.
- If the lowest object at fault has both an ambiguous link and a name clash, `build` reports the ambiguous link.
- Kinds and the names of links and groups may be empty.
- A printed name also counts as one that could be misread if it's empty, or has a quote, a word that ends in `:`, or one of the words `->`, `vs` and `(missing)`.
- The class numbers, the order of members, and which of several equally right links or groups a path enters, may change with a new version.
