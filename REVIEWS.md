# Reviews

## 2027-01-08, at 28aaa56

**No bug was found.** All of this was tried from separate projects that import the package.

- 450,000 random keyed calls, beside a model that shares no code with the package. They covered every
  kind of edit, with many tied pins, pages of only pins, places up to 2^56, the extreme Ints as
  positions and priorities, stale ids, keys that look alike, and feeds that are empty or repeat keys.
  Every answer, failure, page, mark and report matched.
- A released program with odd items and keys: NaN, none, empty records, tuples and lists inside lists.
  It also sorted by comparisons that aren't valid orders, and refreshed a list from itself.
- A million Text items with 3,000 pins, in five patterns, including all on one place and all beyond
  the end. A refresh took under 0.7 s, and an edit at the end under 2 ms. A drag by one position took
  6 ms, where README.md measured up to 1 ms. Int keys that are multiples of 2^32 were no slower.

### For the owner to decide
README.md or NOTES.md allows each of these, but each could hurt a user.

1. **An id from another list, or from before an undo, can remove the wrong story without warning.**
   Pin AD in one list and LEAD in another. Given AD's id, the second list's `remove` removes LEAD.
   Likewise, save a copy, pin X, go back to the copy and pin Y: X's id removes Y.
2. **A drop at the bottom of the page fails while a pin is held there.** On a b X, with X pinned last,
   `drop(3, "n")` fails with `:position_held`, though the ticket allows that position. This is the open
   question in NOTES.md. It also happens if X is pinned tenth, and is only last because the page is
   short.
3. **Updating every story by its key takes quadratic time,** since `find` searches the free items.
   Calling it once for each key took 0.1 s for 10,000 items, 0.4 s for 20,000 and 11 s for 100,000.
   `refresh` or `at` does the same job for a million in under a second.
4. **A negative place panics in the caller,** as `:front(n - 1)` does when n is 0. A negative index or
   position is just a failure.
