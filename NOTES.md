# Notes

## Open questions about the spec
- **Can an object have two links of one name?** The spec has a sequence of names lead to one kind or to nothing, so we take it that it can't. Two links of one name to different objects are refused, and neither is picked. Name the items of a list apart, as `disk.0` and `disk.1`.
- **Which path is "the" path that distinguishes two objects?** There are usually many. We return one of the shortest.
- **Does "always following up the smaller half" allow a few passes over all the links?** We take it as a bound on the time, which is O(n + m log n) either way. But the splits by kind and by one link count objects that look the same that far as one, so they can follow up the half with more objects. And up to a dozen rounds of a large graph find their marks by reading every link, however few those marks are. Keeping to the letter would mean giving up both, which are there for speed.

## Rules that must always hold
1. Objects in one class are interchangeable: every sequence of link names leads to matching kinds, or is missing from both.
2. Interchangeable objects are never put in different classes.
3. Any two objects in different classes get a path, and following it really shows a difference.
4. No object is lost or listed twice: each is in one class, and each class is one stretch of one array.
5. A split costs work in proportion to the marked members, however large their class is.
6. Only the smaller half of a split is followed up, apart from the two cases in the question above. So millions of objects take seconds, whatever shape their links have.
7. A Graph has just the kinds and the links that its Builder was given.
8. Memory is in proportion to the objects and links, however many of the links one object has.

## Other rules
- Giving the very same link twice is the same as giving it once, except that both count toward `Full`.
- If several objects have an ambiguous link, `build` reports the lowest.
- Kinds and link names are compared byte for byte, and may be empty.
- A printed Difference puts a name in quotes, with escapes, if it could be misread: if it's empty, or has a stray space, a quote, a control character, a word that ends in `:`, or one of the words `->`, `vs` and `(missing)`. Other characters are printed as they are, even those that look alike.
- The same calls always give the same class numbers, order of members and paths. Which those are, among equally right ones, may change with a new version.
