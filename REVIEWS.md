# Reviews

The owner has since settled item 2 as built, had 5 and 6 fixed, and had README.md warn of 8 and 9.

## 2027-01-08, at 28aaa56

**No bug was found.** All of this was tried from separate projects that import the package.

- 450,000 random keyed calls, beside a model that shares no code with the package. They covered every
  kind of edit, with many tied pins, pages of only pins, places up to 2^56, the extreme Ints as
  positions and priorities, stale ids, keys that look alike, and feeds that are empty or repeat keys.
  Every answer, failure, page, mark and report matched.
- A released program with odd items and keys: NaN, none, empty records, tuples and lists inside lists.
  It also sorted by comparisons that aren't valid orders, and refreshed a list from itself.
- A million Text items with 3,000 pins, in five patterns, including all on one place and all beyond
  the end. A refresh took under 0.7 s, and an edit at the end under 2 ms. A drag by one position took
  6 ms, where README.md measured up to 1 ms. Int keys that are multiples of 2^32 were no slower.

### For the owner to decide
README.md or NOTES.md allows each of these, but each could hurt a user.

1. **An id from another list, or from before an undo, can remove the wrong story without warning.**
   Pin AD in one list and LEAD in another. Given AD's id, the second list's `remove` removes LEAD.
   Likewise, save a copy, pin X, go back to the copy and pin Y: X's id removes Y.
2. **A drop at the bottom of the page fails while a pin is held there.** On a b X, with X pinned last,
   `drop(3, "n")` fails with `:position_held`, though the ticket allows that position. This is the open
   question in NOTES.md. It also happens if X is pinned tenth, and is only last because the page is
   short.
3. **Updating every story by its key takes quadratic time,** since `find` searches the free items.
   Calling it once for each key took 0.1 s for 10,000 items, 0.4 s for 20,000 and 11 s for 100,000.
   `refresh` or `at` does the same job for a million in under a second.
4. **A negative place panics in the caller,** as `:front(n - 1)` does when n is 0. A negative index or
   position is just a failure.

## 2027-01-08, a second review, at bcb3f83

**No bug was found.** This one looked where the first didn't, again from separate projects.

- README.md's three examples, released as programs, and the demo. `stet prove deps` passes for a user.
- 30,000 random keyed calls, built natively, for JavaScript and for Python, with keys past 2^32 and
  places past 2^53. All three printed the same answers, failures, pages and reports.
- Arguments taken from the list that's being edited, closures that keep state, edits to a copy, lists
  inside a keyed list, ids as a Map's keys, and 20 tasks that share one list.
- Items that can't be copied and have a cleanup, through a refresh and refused edits. Each was cleaned
  up exactly once.
- Items of 1 MB, which were read and edited as fast as those of 10 bytes. Adding and removing three
  million keys, in a list of 100, didn't slow it down.

### For the owner to decide
The written rules allow each of these, but each could hurt a user. The four above still stand.

5. **A refused edit destroys the item that it was given.** Remove a story from one list, and drop it
   at the bottom of another whose last place is pinned. The drop fails, and the story is in neither.
   For a `unique` item the caller can't keep a copy, and no call says whether a drop would succeed.
   Likewise, a keyed `replace_free` that fails for one key destroys all the items that it was given.
6. **A short page reverses pins that never collided.** Pin PART1, PART2 and PART3 fourth, fifth and
   sixth, in that order, after a b c. Removing a gives b c PART3 PART1 PART2, and then removing b gives
   c PART3 PART2 PART1. Pinned tenth to twelfth, they show as a b c PART3 PART2 PART1, though none is
   then in its own place. Each move is reported.
7. **A strong pin that loses its place can land below much weaker ones.** Pin TOP and URGENT first,
   with priorities 10 and 9, and four ads second to fifth, with priority 0. URGENT is shown sixth.
8. **One empty feed removes every feed-bound pin for good.** Pin a first as feed-bound, refresh with
   nothing, as after a failed fetch, and then with b a. The page is b a, with no pin and no report.
   A story that an editor dropped in by hand also goes at the next refresh, unless the feed has it.
9. **A page that's rebuilt from `pins()` can swap its ids.** The package has no call to save a list,
   so that's how a caller would restore one. Pin AD, and then LEAD with a higher priority. Add both to
   a new list in the order of `pins()`. The page looks the same, but AD's old id finds LEAD. This is
   another way into item 1.
