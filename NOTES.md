# Notes

## Open questions
None.

## Rules that must always hold
1. Every item appears exactly once, and no place is empty.
2. Pinning, dropping or dragging an item never changes the order of the other free items.
3. A pin is in its place unless a stronger pin asked for that place, or the list is too short to
   have it. It's back as soon as neither is so.
4. A displaced pin is in the nearest open place, unless rule 5 has it trade positions within its
   series. It never has a free item nearer to its place than it is, and never takes another pin's own
   place, even a weaker one's.
5. Pins with the same priority whose places are beyond the same end, a *series*, are shown in the
   order of their places.
6. Every displaced pin is reported, with the true reason, and no other pin is said to be displaced.
7. Translating a displayed position to a free-flowing one, or back, leads to the same item. It never
   lays out the pins again, or looks through the free items.
8. A list never gives a pin's id to another pin.
9. A drop or a drag either shows the item at the position that was asked for, or fails and changes
   nothing.
10. Asking first gives exactly the answer that the edit then gives, and changes nothing.
11. No two items of a keyed list ever share a key, and a key always finds its own item.
12. After a refresh, every story in the feed is shown exactly once, and nothing else is, except kept
    pins.
13. Repeating a refresh at once changes nothing, and brings no new report.
14. No call panics, unless the caller's closure does, or the list has used up its 2^63 - 1 ids.

## Other rules
- A pin whose place or priority is changed keeps its id, but counts as the last to have asked.
  Repinning it with the same place and priority, or changing its mark, isn't asking again.
- An unpinned item stays between the same free items. Its position may still change, if a displaced
  pin moves into the room that it leaves.
- A pin that's removed or unpinned gets no last report.
- Sorting and filtering can't fail, so their closures have to handle their own failures.
- A keyed insertion that has both a bad index and a key that's taken fails for its index.
